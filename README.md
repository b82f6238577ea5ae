# Cores for a Rebuild

A build time calculator that shows when more processor cores stop helping, because memory or a chain of waiting steps has become the limit. It's a web page with no server, written in Stet. Stet's pages are experimental, and this one has only been tried in Chromium.

    stet run --watch    # serves it at http://127.0.0.1:8080 (needs Node 22.15 or later)
    stet test           # runs the tests, some of them in Chromium
    stet prove          # proves the claims
    stet release        # writes the site to site/dist

## Using it

Describe a machine, a deadline and the stages of a build: how many jobs each has, the minutes and memory that one job takes, and which stages it waits for. **Start from** has three made-up examples and a blank plan. The page then shows:

- how many jobs to run at once, where cores stop helping, and what the limit is from there on
- finishing time against cores, with idle time shaded by its cause
- the jobs on their cores, for any count that you pick on that chart or its slider
- what twice the cores, twice the memory or both would save

The plan is saved in the browser, changes can be undone, and **Copy link** puts the whole plan in a link.

## The rules

These are proved for every plan:

- **Every job runs exactly once,** for its stage's full time, and scheduling always ends.
- **No job starts before the stages that it waits for have finished.**
- **Running jobs never exceed the machine's memory,** or the count of cores, at any moment.
- **The recommended count is the smallest tried that meets the deadline,** and there's none only if no count that was tried meets it. Every count is tried, from 1 to at least twice the machine's cores, and each one's time is when the last job of its schedule ends.
- **A job that's too large to run at all is named.** Every such stage is, and no other. The only other reason to refuse a build is stages that really do wait for each other in a circle.
- **Cores are the better upgrade just when doubling them saves some time, and more than doubling the memory does,** and likewise for memory. What's proved is the comparison of the machines' best times. That the larger machines have exactly twice as much is only tested.

The first three are stated in `site/src/rules.stet` and proved in `schedule.stet`. The others are in `forecast.stet` and `build.stet`. The proofs are about what those files compute, for calls that return: they don't rule out a panic.

These are only tested:

- **That the schedule is a sensible one,** and never leaves a core idle while a ready job would fit. The schedules, the causes of idle time and the placing of jobs on particular cores are compared with a slow model, on generated builds.
- The longest chain, where cores stop helping, what the limit is, and the memory that a plain `make -j` would need.
- Everything between those answers and the screen: reading what's typed, passing the plan to the rules, the sentences, the charts, saving, undo and links. Page tests read the figures and drawings back, and compare them with answers that were worked out separately.

## What the brief left open

- A job takes one core and all of its memory from start to end. A stage's jobs are all alike, and never slow each other down.
- A free core takes the first job that's ready and fits, from the stage with the longest chain ahead of it, or on a tie the one listed first. That's a good schedule but not always the best possible, and now and then more cores or memory make it slower. So machines are compared at whichever count suits each.
- Counts are tried up to 64, 128, 256 or 512, so the recommendation can need more cores than the machine has. The page then says how many. Ending exactly at the deadline meets it.
- Memory is blamed for one idle core for each ready job that doesn't fit. Other idle cores are "waiting for a stage" while any job is, and otherwise have "no jobs left".
- Cores "stop helping" at the first count that's within 5% of the best time found with that memory.
- Removing a stage hands its waits on to the stages that waited for it.
- Times are shown rounded up, so a late build never looks on time.
- A plan has up to 12 stages of up to 50,000 jobs, and a machine up to 256 cores. Large plans are worked out over several frames, with a progress bar. One of 70,000 jobs took under a second. One of 600,000 jobs that only fit one at a time took half a minute, and the page was sluggish meanwhile.

## The code

All of it is in `site/src`.

| | |
|-|-|
| The rules, with no vars or views | `plan`, `build`, `rules`, `schedule`, `idle`, `lanes`, `sweep`, `forecast` |
| Words and shapes, as plain functions | `units`, `quantity`, `wording`, `axis`, `curve`, `timeline`, `examples` |
| State | `document`, `results`, `sharing` |
| Views | `app`, `views/` |

It uses Stet's look, icons, data table, undo, MultiSelect, menus, dialog, toasts, tooltips and shortcuts. It leaves these parts out:

- The data table's grid, for editing stages. A stage's fields and chips don't fit in one row beside the charts.
- Sortable, since the order of the stages only settles ties.
- Zoomable, which would enlarge both axes and the labels where only time needs it. Pointing at the timeline reads it out instead.
- Panes and tabs, since the inputs need one width and should be seen beside the results.
- Tooltips on the charts, since they belong to an element, and these readouts follow the pointer.
