# Cores for a Rebuild

A build time calculator that shows when more processor cores stop helping, because memory or a chain of waiting steps has become the limit. It's a web page with no server, written in Stet. Stet's pages are experimental, and this one has only been tried in Chromium.

    stet run --watch    # serves it at http://127.0.0.1:8080 (needs Node 22.15 or later)
    stet test           # runs the tests, some of them in Chromium
    stet prove          # proves the claims
    stet release        # writes the site to site/dist

## Using it

Describe a machine, any of its memory to set aside, a deadline and the stages of a build: how many jobs each has, the minutes and memory that one job takes, any cap on how many run at once, and which stages it waits for. **Start from** has three made-up examples and a blank plan. The page then shows:

- how many jobs to run at once, where cores stop helping, and what the limit is from there on
- safe settings: a count and caps that stay within memory, for a tool that doesn't hold jobs back
- finishing time against cores, with idle time shaded by its cause
- the jobs on their cores, for any count that you pick on that chart or its slider. Point at a core to see what it's doing, or tab there and use the arrows, Page Up, Page Down, Home and End
- what twice the cores, twice the memory or both would save
- a table of every count, which scrolls sideways where it would otherwise cut off a heading or a figure

The plan is saved in the browser, changes can be undone, and **Copy link** puts the whole plan in a link. An example or a link asks before it replaces a plan of your own, since Undo doesn't outlast a reload.

A button that's pressed straight after typing does what it would after Enter. **Put these caps in the plan**, **Try it** and **Give the machine** wait for the new answer and go by its figures. They do nothing if it doesn't offer them, or if the plan changes again first. They're disabled while a slow answer is being worked out.

A swipe that scrolls the page changes no slider, wherever it starts. A finger sets one by a tap, or by dragging sideways.

## Memory that's set aside

**Memory** is the machine's whole memory, and **Set aside** is the part of it that jobs may not use, such as the system's share. It takes the same numbers as Memory. It's 0 in the examples, in a blank plan, and in links and saves from before there was such a field.

- Every answer goes by what's left, and using exactly that much is allowed. A job is too large if it needs more.
- The same amount is set aside on all four machines, so twice 32 GB with 4 set aside leaves 60. That goes for the chart's dashed line and the table's last column too. Machines are labelled by their whole memory, and **Try it** leaves the amount alone.
- When something is set aside, the page says beside the field how much is left, and the timeline's memory line is at that amount. A sentence that quotes the memory says which figure it means.
- Setting aside all of the memory, or more, is accepted, and leaves 0 GB. Twice the memory then leaves only what it has beyond the amount set aside.
- For a job that's too large, the page offers a machine with room for both the job and the amount set aside, unless that's more than Memory takes.

## Caps

A stage may have a cap, the most of its jobs that run at once: a whole number from 1 to 50,000, or empty for none. Links and saves from before there were caps open with none.

- Every schedule keeps the caps. They don't change which stage is the most urgent, and a stage at its cap lets others go ahead. The memory for a plain `make -j` ignores them, as make does.
- A capped stage runs in rounds: its jobs divided by its cap, rounded up. The limit and a missed deadline count those rounds in the chain, and name the caps that lengthen it. Memory is only blamed for time beyond that chain, and a deadline is only called impossible if the chain misses it without caps too.
- Caps are kept on all four machines, and the better upgrade says so. Beneath that it gives the answer and the savings that the same plan gets with no caps at all, unless those read the same. Typed and suggested caps count alike.

## Safe settings

The page's other times assume a tool that holds jobs back for memory. Safe settings are for one that only takes a count and caps: no order of jobs that keeps them and the waits can exceed the memory that's left for jobs. They say that the memory holds in any order, and that their time is for the page's own.

**The rule that chooses the caps for a count:** start every stage at one job. Then keep giving one more to the stage that would take longest, as its rounds times its minutes, or on a tie to the one listed first. A stage drops out when one more would be unsafe, or when it reaches the count, its number of jobs or your own cap. Only those that dropped out as unsafe get a new cap. So your own caps are never raised, and no suggested cap could be one higher.

- Every count up to the machine's cores is tried. The page gives the smallest whose settings meet the deadline, or else the quickest, marked late, with the smaller count on a tie. A build that's refused has none.
- If they're late, and the machine has cores for a count that no caps make safe, the page names the fewest stages that don't fit side by side at one job each.
- Caps can make a build quicker. Where safe settings beat one of the page's other answers, that answer says "without more caps".
- One press puts the suggested caps in the plan, and one Undo takes them out.
- Each of the four machines also shows its quickest safe time, with your own caps kept. The better upgrade goes by their other times.

## The rules

These rules are proved for every plan, apart from the parts that are marked as only tested. Reading what's typed and showing the answers are only tested, for all of them.

Every time is for the page's own order of jobs. So "best" and "too slow" don't rule out a quicker build on the same machine, in another order or with other caps, and the page says so where it blames memory for a missed deadline. Only the longest chain is proved to be a limit for every order.

**The schedule** (stated in `site/src/rules.stet`, and proved in `schedule`, `build` and `idle`):

- **Every job runs exactly once,** for its stage's full time, and scheduling always ends.
- **No job starts before the stages that it waits for have finished.**
- **Running jobs never exceed the memory that's left for them,** or the count of cores, at any moment.
- **No stage ever runs more jobs at once than its cap.**
- **A core is never idle while a ready job would fit,** in memory and under its cap.
- **The stage with the longest chain ahead of it goes first,** not counting caps, and on a tie the one that's listed first. A job never starts in the place of a more urgent one that's ready and would fit.
- **Each idle core has its cause,** by the rule under "What the brief left open", at every moment, and each count's totals add those up. Memory is only blamed while a job is ready that its cap would let start, and no such job fits.

**The answers** (`forecast`, `sweep`, `chains`, `demand` and `build`):

- **The recommended count is the smallest tried that meets the deadline,** and there's none only if no count that was tried meets it. Every count is tried, from 1 to at least twice the machine's cores, and each one's time is when the last job of its schedule ends.
- **A job that's too large to run at all is named.** Every such stage is, and no other. The only other reason to refuse a build is stages that really do wait for each other in a circle.
- **The chain that's shown is a real one, and the longest.** No schedule that runs every job and keeps the waits ends sooner, on any machine and by any scheduler. The same goes for the chain with its rounds counted, and schedules that keep the caps.
- **A missed deadline is put down to the first of these that applies:**
  - the chain, if it's too long even without caps, so that no machine could make it
  - caps, if the chain is too long once their rounds are counted
  - memory, if a core for every job is still too slow
  - too few cores, if a core for every job would be in time
- **The memory that's given for a plain `make -j` is enough,** in whatever order the jobs start, so long as they keep their waits. That the page warns when it's more than what's left for jobs is only tested.
- **Cores stop helping at the first count that's within 5% of the best time found,** among the counts that were tried and a core for every job.
- **Each of the five answers on upgrades is given just when it's true.** It's cores or memory if doubling that one saves some time, and more than the other does. It's "Either one" if they save the same, "Only both together" if nothing else saves any, and "Neither" if nothing does. The larger machines have exactly twice the cores or the whole memory, with the same amount set aside, and each machine's time is its best at any count up to its cores.
- **The upgrade and the savings that are given for no caps are just those that the plan gets once its caps are emptied.** That the page shows them whenever they differ is only tested.

**Safe settings** (`demand`, `caps`, `survey` and `forecast`), for this machine and the three larger ones:

- **They never exceed the memory that's left for jobs, or the worst case that's given,** in whatever order the jobs start, so long as they keep the waits, the count and the caps. That the page lists those same caps, and that one press puts them in, is only tested.
- **Your own caps are never raised or removed.**
- **Their time is that of the page's schedule with that count and those caps,** and the count is within the machine's cores.
- **Of the settings that were found, the page gives the smallest count that meets the deadline,** or else the quickest, with the smaller count on a tie. Each compared machine shows the quickest that were found for it. Finding them is only tested: that the caps follow the rule under "Safe settings", that none could be one higher, and that a count is only skipped if no caps make it safe.

**Memory that's set aside** (`ram` and `outcome`), on all four machines:

- **Running jobs never use it,** in the page's schedule for any count, or with safe settings in any order.
- **Jobs may use all the rest,** so with nothing set aside they have the whole memory. That's proved for the page's schedules. That safe settings may use all of it too is only tested.

**From the plan to its answer** (`plan`, `outcome` and `offer`):

- **An answer is worked out from its own plan's stages, memory, amount set aside, cores and deadline,** even when it reuses an earlier plan's trials or is worked out in pieces.
- **An edit sets what it names, and nothing else.** Removing a stage hands on its waits, and adding one leaves the others alone. Putting suggested caps in only adds or lowers the caps that it lists.
- **An answer offers no change to any plan but its own.** A machine that's tried has that plan's cores and memory, or twice them, and the memory that's given for a job that's too large is more than it had, and fits every job. That the offers are made at all, and that the buttons take them for the plan as it's been typed, is only tested.
- **No two stages have the same name,** whether the plan was typed, saved or came in a link.
- **An example or a link only replaces the plan after a yes,** or if that plan was found to be an untouched example. Telling whether it is one is only tested. This claim is in `app`.

Where the proofs stop:

- They're about calls that return. They don't rule out a panic such as an overflow, which is checked at run time. A page test tries the largest figures that a field takes.
- The claims about replacing a plan, and about the task that works one out, assume Stet's experimental model of a page. The trials that a worker sends back are taken to arrive as they were made.

These are only tested too:

- That the answer on the screen is for the plan in the editor, unless the progress bar is showing. That's a `tested claim` in `results`, which is checked after every event of every page test.
- The placing of jobs on particular cores, and that the memory for a plain `make -j` is no more than the worst case. These are compared on generated builds with a slow model, as are the schedules, the idle causes and the upgrades. The model is given only the stages and the machine.
- That the safe settings' worst case is no more than could happen, and which stages don't fit side by side. These and the suggested caps are compared with the slow model too.
- That the page's other answers don't contradict the safe settings.
- That the safe settings promise no time, and memory rules out no deadline, for another order of jobs.
- That a plan with no caps has the schedules, times and recommended count that it had before there were caps.
- That links and saves from before memory could be set aside keep the answers that they had.
- That the page only says "No count meets the deadline" if the counts that weren't tried would miss it too.
- Whether the limit is called memory, a chain or a cap, which caps are named, and when an upgrade helps "barely".
- Which names look alike or show nothing, the number that a repeated one gets, and what a new stage starts with.
- Everything between the person and those rules: reading what's typed, the sentences, the "Too large" badge, rounding, the charts, swipes over sliders, saving, undo and links. Page tests read the figures and drawings back, and compare them with answers that were worked out separately.

Neither proved nor tested: that the page does the work itself if the worker's script can't be loaded.

## What the brief left open

- A job takes one core and all of its memory from start to end. A stage's jobs are all alike, and never slow each other down.
- A free core takes the first job that's ready and fits, from the stage with the longest chain ahead of it, or on a tie the one listed first. That's a good schedule but not always the best possible, and now and then more cores or memory make it slower. So machines are compared at whichever count suits each.
- The recommendation can need more cores than the machine has, and the page then says how many. Ending exactly at the deadline meets it.
- Make starts jobs in an order of its own, so its memory is the worst case: the largest jobs of any stages that don't wait for each other. The page's times are for its own order.
- Memory is blamed first, for one idle core for each ready job that its cap would let start. Caps are then blamed for one for each other ready job. Other idle cores are "waiting for a stage" while any job is, and otherwise have "no jobs left".
- Cores "stop helping" at the first count that's within 5% of the best time found with that memory.
- A cap is called the limit if caps add more than 5% to the longest chain. If they add less, the chain is, and its sentence names them.
- Removing a stage hands its waits on to the stages that waited for it.
- Names count as the same if they differ only in how much space is around their words, in invisible characters, or in how an accent is encoded. Case matters. The editor refuses a name that's taken. In a link or an earlier save, the first stage keeps the name and the others are numbered, so a second "A" becomes "A 2". The editor also refuses a name that shows nothing, and one from a link or a save is called "(no name)".
- Times are shown rounded up, so a late build never looks on time.

## Limits

- A plan has up to 12 stages of up to 50,000 jobs, and a machine up to 256 cores.
- **Counts are tried up to 64, 128, 256 or 512,** by the machine's cores, and no further. A higher one can be quicker, so the best time is only the best found. If none meets the deadline and a higher one might, the page says "No count up to 64".
- **More memory may cost time.** It can let a job start that gets in a more urgent one's way, and the page reports that slower time.
- **The largest plans may take minutes,** with a progress bar. A worker does the work, so the plan can be edited meanwhile, though drawing such an answer can hold the page for a second. In Chromium, 70,000 jobs took under a second. 600,000 took from 5 to 25 seconds with 64 counts, and up to two and a half minutes with 512. A plan with caps is also timed without them, which added from a seventh to just over half.
- **Safe settings aren't always the quickest possible,** since one rule chooses each count's caps. Their time is for the page's own order of jobs. A tool with another order may take longer, but stays within memory.
- **An unfinished entry isn't saved.** A field takes effect at Enter or when the focus leaves, so a reload in the middle of one loses it. A browser that's killed can lose its last minute of saves too.

## The code

All of it is in `site/src`.

| | |
|-|-|
| The rules, with no vars or views | `plan`, `ram`, `chains`, `build`, `rules`, `schedule`, `idle`, `lanes`, `sweep`, `demand`, `caps`, `survey`, `forecast`, `outcome`, `offer` |
| The longer proofs, which aren't compiled | `proofs/` |
| Words and shapes, as plain functions | `units`, `quantity`, `wording`, `axis`, `curve`, `timeline`, `examples` |
| State | `document`, `entry`, `results`, `sharing` |
| Views | `app`, `views/` |

It uses Stet's look, icons, data table, undo, MultiSelect, menus, dialog, toasts, tooltips and shortcuts. It leaves these parts out:

- The data table's grid, for editing stages. A stage's fields and chips don't fit in one row beside the charts.
- Sortable, since the order of the stages only settles ties.
- Zoomable, which would enlarge both axes and the labels where only time needs it. The timeline has a readout instead.
- Panes and tabs, since the inputs need one width and should be seen beside the results.
- Tooltips on the charts, since they belong to an element, and these readouts follow the pointer.
