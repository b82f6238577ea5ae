# Cores for a Rebuild

This page helps you choose a machine for rebuilding a large piece of software. You describe the build, and it tells you how many jobs to run at once to meet a deadline, where more cores stop helping, and whether more cores or more memory would save more time.

It runs in a browser with no server. It's written in Stet, whose pages are experimental, and it has only been tried in Chromium.

## Getting an answer

Run `stet run --watch`, which needs Node 22.15 or later, and open http://127.0.0.1:8080. The page opens on one of three made-up examples. It uses these terms:

- A **plan** is a machine, a deadline and the stages of a build.
- A **stage** is a set of jobs that are all alike. It can wait for other stages to finish.
- A **job** takes one core and all of its memory from start to end, and never slows another down.
- A **count** is the most jobs that run at once, as in `make -j6`.
- A **cap** is the most jobs of one stage that run at once. An empty cap means that there's none.
- A capped stage runs in **rounds**. It has as many as its jobs divided by its cap, rounded up.
- A **chain** is a row of stages that each wait for the one before. Its time is that of one job from each, or of all their rounds where caps are counted.
- A **schedule** says when each job runs. The page makes one for each count, and holds a job back until it fits in memory. A job is **ready** once the stages that it waits for have finished.
- **Safe settings** are a count and caps that stay within memory, for a tool that doesn't hold jobs back.
- **Set aside** is the part of the machine's memory that jobs may not use, such as the system's share. It starts at 0.

### An example

1. Choose **Start from**, and then **A blank plan**. It has 8 cores and 16 GB.
2. Enter 70 for **Deadline**.
3. Press **Add a stage**, name it Compile, and give it 120 jobs, 2 minutes each and 1 GB each.
4. Add another, name it Link, and give it 4 jobs, 15 minutes each and 7 GB each. A new stage waits for the last one, so Link already waits for Compile.

The page says **Run 6 jobs at once**, which takes 1 h 10 min. The compiles take 40 minutes, and the links take 30, since only two of them fit in memory.

It warns that a plain `make -j6` could need up to 28 GB, because make would start all four links. The safe settings are 6 jobs with Link capped at 2, and they need 14 GB at worst.

Cores stop helping at 14, and the limit is then memory. The better upgrade is **More memory**: twice the cores saves 14 min, and twice the memory saves 15 min.

Further down, a chart plots finishing time against cores, with idle time shaded by its cause and a dashed line for twice the memory. Pick a count there or on its slider, and a timeline shows its jobs on their cores. Point at a core to see what it's doing, or tab there and use the arrows, Page Up, Page Down, Home and End. Then come **the four machines**: yours, and those with twice the cores, twice the memory and twice both. After them is a table of every count.

The plan is saved in the browser, changes can be undone, and **Copy link** puts the whole plan in a link.

## What is proved, and what is only tested

A proved rule holds for every plan. A tested one was checked on examples, and often on generated builds against a slow model that's given only the stages and the machine. Reading what's typed and showing the answers are only tested, for all of these rules.

The proofs are about calls that return, so they don't rule out a panic such as an overflow, which is checked at run time. A test tries the largest figures that the fields take. The proofs about replacing a plan and working out its answer assume Stet's experimental model of a page, and that a worker's results arrive as they were made.

### The schedule

These are proved:

- Every job runs exactly once, for its stage's full time, after the stages that it waits for. Scheduling always ends.
- Running jobs never exceed the count, a stage's cap or the memory that's left for jobs. They may use all of that memory.
- A core is never idle while a ready job would fit, in memory and under its cap.
- The most urgent job that's ready and would fit goes first. That's from the stage with the longest chain ahead of it, not counting caps, or on a tie the one that's listed first.
- Each idle core has one cause, and each count's totals add those up. Memory is blamed for one core for each ready job that its cap would let start, and only while no such job fits. Caps are then blamed for one for each other ready job. The rest are "waiting for a stage" while any job is, and otherwise have "no jobs left".
- A build is refused just when a job needs more memory than is left, or stages wait in a circle. Every stage that's too large is named, and no other.

Which core each job is drawn on is only tested.

### The recommendation and the limit

These are proved:

- The recommended count is the smallest tried whose schedule ends by the deadline, and there's none only if none does. Every count is tried, from 1 to at least twice the machine's cores.
- The chain that's shown is real, and the longest. No schedule that keeps the waits ends sooner, on any machine or in any order. The same goes for the chain with its rounds counted, and schedules that keep the caps.
- A missed deadline is put down to the first of these that applies: the chain is too long even without caps, it's too long with them, memory makes even a core for every job too slow, or there are too few cores.
- The memory that's given for a plain `make -j` is enough in any order of jobs that keeps the waits. It ignores caps, as make does.
- Cores stop helping at the first count that's within 5% of the best time found, among the counts that were tried and a core for every job.

These are only tested:

- If the recommended count needs more cores than the machine has, the page says how many.
- It only says "No count meets the deadline" if the counts that weren't tried would miss it too. Otherwise it says how far it tried, as in "No count up to 64".
- Make's memory is no more than the worst case, which is the largest jobs of stages that don't wait for each other. The page warns when that's more than is left.
- The limit is the chain if the best time is within 5% of the chain's, rounds included. It's memory if the best time is more than twice that, and otherwise it's both.
- Caps that lengthen the longest chain are named, in the limit and for a missed deadline. They're called the limit in the chain's place if they add more than 5%.

### The better upgrade

These are proved:

- The larger machines have exactly twice the cores or twice the whole memory, with the same amount set aside. So twice 32 GB with 4 set aside leaves 60, and the dashed line goes by that too. Setting aside all of the memory, or more, leaves 0 GB.
- Each machine's time is its best at any count up to its cores, with your caps kept.
- The better upgrade is cores or memory just when doubling that one saves some time, and more than the other does. It's "Either one" if they save the same, "Only both together" if nothing else saves any, and "Neither" if nothing does.
- The upgrade and savings that are given for no caps are just those that the plan gets once its caps are emptied.

These are only tested:

- A plan with caps is told that they're kept, whether they were typed or suggested. The advice for no caps follows, unless it reads the same.
- An upgrade helps "barely" if, for cores and for memory alike, your machine is within 5% of the larger one's time.

### Safe settings

These are proved, for all four machines:

- Safe settings never exceed the worst case that's given, or the memory that's left, in any order of jobs that keeps the waits, the count and the caps.
- They never raise or remove a cap of your own, and their count is within the machine's cores.
- Their time is that of the page's schedule with that count and those caps.
- Of the settings that were found, the page gives the smallest count that meets the deadline, or else the quickest, with the smaller count on a tie. Each of the four machines shows the quickest that were found for it.

Finding them is only tested, as are these:

- For each count up to the machine's cores, every stage starts at one job. One more then keeps going to the stage whose rounds would take longest, or on a tie to the one listed first. A stage drops out when one more would be unsafe, or when it reaches the count, its number of jobs or your own cap. Only those that dropped out as unsafe get a new cap, so no suggested cap could be one higher.
- A count is only skipped if no caps make it safe, and a build that's refused has no settings. The worst case is no more than could happen, and may be all of the memory that's left.
- Settings that miss the deadline are marked late. If the machine then has cores for a count that was skipped, the page names the fewest stages that don't fit side by side at one job each.
- Caps can make a build quicker. Where safe settings beat one of the page's other answers, that answer says "without more caps".

### Changing a plan

These are proved:

- An answer is worked out from its own plan, even when it reuses an earlier plan's work.
- An edit sets what it names, and nothing else. Removing a stage hands its waits on to the stages that waited for it.
- An answer offers no change to any plan but its own. **Put these caps in the plan** only adds or lowers caps. **Try it** sets the cores and memory to the plan's own, or twice them. **Give the machine** raises the memory so that every job fits beside what's set aside.
- No two stages have the same name, whether the plan was typed, saved or came in a link.
- An example or a link only replaces the plan after a yes, or if that plan was found to be an untouched example. Telling whether it is one is only tested.

These are only tested:

- The answer on the screen is for the plan in the editor, unless the progress bar is showing.
- Those three buttons are offered, unless the machine would be larger than the page takes. They put in what they show and nothing else, and one Undo takes it out. They're disabled while a slow answer is being worked out.
- A button that's pressed straight after typing does what it would after Enter. Those three wait for the new answer and go by its figures. They do nothing if it doesn't offer them, or if the plan changes again first.
- A swipe that scrolls the page changes no slider. A finger sets one by a tap, or by dragging sideways.
- Names are the same if they differ only in the space around their words, in invisible characters, or in how an accent is encoded. Case matters. The editor refuses a name that's taken or shows nothing. In a link or a save, a second "A" becomes "A 2", and a name that shows nothing is called "(no name)".
- Older links and saves still open, with no caps and nothing set aside if they have none. A save that can't be read is reported, and the browser keeps a copy of it.

### What's shown

These are all only tested:

- Times are rounded up, to the second or past an hour to the minute, so a late build never looks on time.
- A saving is worked out from exact times, and rounded by itself. So the opening example goes from 1 h 44 min to 1 h 12 min, and "saves 32 min 30 s".
- Machines are labelled by their whole memory. When some is set aside, the page says beside that field how much is left, the timeline's memory line is at that amount, and a sentence says which figure it means.
- The table scrolls sideways where it would otherwise cut off a heading or a figure.

## Limits

- **A plan has up to 12 stages.** A stage has up to 50,000 jobs, and its cap is from 1 to 50,000. A machine has up to 256 cores, and Memory and Set aside each take up to 100,000 GB.
- **Counts are tried up to 64, 128, 256 or 512,** by the machine's cores. A higher one can be quicker, so the best time is only the best found.
- **Every time is for the page's own order of jobs,** and the page says so for safe settings and where it blames memory for a missed deadline. Another order or other caps can be much quicker or slower. Now and then more cores or more memory make the page's order slower, and it reports that slower time. The editor can't reorder stages.
- **Safe settings aren't always the quickest possible.** Take 4 cores, 16 GB and a deadline of 50 min, with 40 jobs of 1 GB beside 16 of 12 GB, all of 3 min. The page blames memory, and its safe settings take 1 h 18 min. Yet a cap of 3 on the small jobs takes 48 min.
- **The better upgrade doesn't go by the safe times.** It can be "Neither" when more memory would bring the safe settings in on time, so look at the four machines too.
- **A cap can be called the limit when memory is just as tight,** as it often is after you take the suggested caps.
- **A field takes effect at Enter, or when the focus leaves it.** A reload in the middle of an entry loses it. A browser that's killed can lose its last minute of saves too.
- **Ctrl+Z inside a field only undoes that field's text,** even after Enter. That counts as an unfinished entry, so the answers don't follow until you press Enter or leave the field. The Undo button works at once. Undo doesn't outlast a reload.
- **Touch has only been tried in emulation.**
- **The largest plans take minutes,** with a progress bar. A worker does the work, so you can edit meanwhile, but any change but one of cores or deadline starts it over, even renaming a stage. If the worker's script can't be loaded, the page does the work itself, which is neither proved nor tested.

These timings are from headless Chromium on a computer with four cores, and vary from run to run. The last column is how long the page stands still when you pick the highest count. A plan with caps takes longer, since it's timed without them too.

| Plan | Its machine | Answer | Drawing |
|-|-|-|-|
| The example above | 8 cores, 16 GB | under 0.1 s | under 0.1 s |
| 50,000 jobs of 0.3 min and 1.2 GB, beside 20,000 of 0.2 min and 1 GB | 128 cores, 32 GB | 0.8 s | under 0.1 s |
| Twelve stages in a chain, each of 50,000 jobs of 1 min and 9 GB | 32 cores, 16 GB | 32 s | 1.5 s |
| The same, with every stage capped at 1 | 32 cores, 16 GB | 43 s | 1.5 s |
| The same, with no caps | 256 cores, 16 GB | 4 to 5 min | 5 to 11 s |

## The code

    stet test       # runs the tests, some of them in Chromium
    stet prove      # proves the claims
    stet release    # writes the site to site/dist

All of it is in `site/src`. A module's parts are in the folder of its name.

| What | Where |
|-|-|
| A plan, with its names, edits and written form | `plan`, `ram`, `examples` |
| One schedule, and the rules that it has to keep | `build`, `chains`, `schedule`, `rules`, `idle`, `lanes` |
| Every count's times and safe settings | `series`, `demand`, `caps`, `survey`, `sweep` |
| The conclusions, and the changes that they offer | `forecast`, `outcome`, `offer` |
| The lemmas and theorems, which aren't compiled | `proofs/` |
| Words and shapes | `wording`, `units`, `quantity`, `axis`, `curve`, `timeline` |
| State | `editor`, `results`, `picker`, `pressing`, `sharing` |
| Views | `app`, `views/` |
| The tests' plans, page steps and slow model | `samples.tests`, `page.tests`, `model.tests` |

It uses Stet's look, icons, data table, undo, MultiSelect, menus, dialog, toasts, tooltips and shortcuts. It leaves these parts out:

- The data table's grid doesn't edit stages, since their fields and chips don't fit in one row beside the charts.
- Sortable isn't needed, since the order of the stages only settles ties.
- Zoomable would enlarge both axes and the labels, where only time needs it. The timeline has a readout instead.
- Panes and tabs don't suit inputs that need one width, and should be seen beside the results.
- The charts have no tooltips, since those belong to an element, and these readouts follow the pointer.
