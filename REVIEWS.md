# Reviews

## 2027-01-09, of bb1d0eb

I found no wrong answer and no lost plan. There's one small bug, in how a table is drawn.

### What I tried

All of it was on the built page, in Chromium.

- 500 generated plans, with caps, ties, memory set aside, and jobs that just fit or just don't, against a model that I wrote separately. The recommendation, make's memory, the safe settings, all four machines, the table's times and idle shares, and the stages that are too large all agreed.
- Odd numbers and names, damaged links, circles of waits, a machine with 0 GB, and the largest figures.
- Double clicks, Undo and Redo, replacing a plan by a link and getting it back, a reload during that question, typing while another tab saves, and full storage.
- Plans of 70,000 and 600,000 jobs, edits while one is being worked out, and a worker whose script won't load. The page then does the work itself, as README.md says.

### Bugs

1. **The table of counts cuts off its figures, including the recommended count.**
   - Input: the example that the page opens on, in a window 1366 wide. Open "All 64 counts that were tried".
   - Right answer: "Recommended 15", and whole times such as "3 h 17 min", since the table is there to give those figures.
   - What it did: the row for 15 reads "Recommended 1…", and nine late times are cut, as in "3 h 17 …". The same cells are cut at widths of 390, 1280 and 1440, and two times still are at 2560. A longer time loses a digit, so one of over 445 h 30 min reads "445 h 3…".

### For the owner to decide

Minutes and GB are for one job.

1. **The page can blame memory for a deadline that this machine can safely meet.** README.md says that its schedule and its caps aren't always the best, but the difference can be large.
   - Take 4 cores, 16 GB and a deadline of 50 min. Compile has 40 jobs, 3 min, 1 GB. Link has 16 jobs, 3 min, 12 GB. Neither waits.
   - The page says "No count meets the deadline without more caps" and "With 16 GB of memory, even a core for every job is too slow", and the better upgrade is "More memory". The safe settings are late, at 1 h 18 min.
   - Cap Compile at 3, and it says "Run 4 jobs at once", in 48 min, with safe settings that are as quick. Listing Link first also gives that recommendation, but the editor can't reorder stages.
   - Someone could buy memory that they don't need. Should the page look harder for caps, or say that another order might make it?
2. **"Try it" and "Give the machine N GB" can overwrite a figure that was just typed.** While a new answer is being worked out, the old one is dimmed, but these buttons still work, with the old plan's figures. "Put these caps in the plan" is disabled then.
   - With 70,000 jobs, 128 cores and 32 GB, I typed 96 for Memory and at once pressed "Try it" on "Twice the cores". Memory went back to 32.
   - With a job too large for 8 GB, I typed 96 and pressed "Give the machine 16 GB". Memory fell to 16.
   - Each does what its label says, and can be undone. The old answer stays for about a second at that size, and for minutes on the largest plans. Should they be disabled too?
3. **The largest plan was slower than README.md's figures.** I doubt that a real plan is this large.
   - Take 16 GB, and twelve stages in a row, each of 50,000 jobs, 1 min, 9 GB. It took 33 s with 32 cores and 5 min with 256, where README.md has up to 25 s and two and a half minutes.
   - Picking 512 on the slider then held the page for 11 s, where README.md has a second.
   - Renaming a stage starts the work over, which took 25 s on another plan of 600,000 jobs.

## 2027-01-09, of 121873e

This looked where the review above didn't. I found no wrong figure and no lost plan. There are two small bugs in the controls.

### What I tried

All of it was on the built page, in Chromium. Touch was emulated.

- 300 generated plans, against a model that I wrote separately. Where cores stop helping, whether the limit is memory or a cap, the better upgrade and the reason for a missed deadline all agreed. So did the timeline's drawn jobs and peak memory, at a count picked at random.
- Pressing a button with an entry unfinished, Ctrl+Z inside a field, the sliders by key and by touch, and searching and removing in "Waits for".
- Sorting the table of counts, and scrolling through all 512 rows. Twelve long names on a phone, and in dark mode.
- A second link during the question about the first, Back after another tab's edit, a frozen tab, and a copied link with odd names. A save that can't be read is reported, and a copy of it outlasts the next edit.
- Twelve stages side by side or in four chains, with up to 256 cores, which took under 3 s. Twelve stages with figures at their limits, on 256 cores, didn't overflow.

### Bugs

1. **On a phone, scrolling the page can change the plan.**
   - Input: the example that the page opens on, 390 wide. Put a finger near the right end of the Memory slider's track, and swipe straight up to reach the answer.
   - Right answer: the page scrolls and Memory stays at 32, as a swipe over the chart picks no count.
   - What it did: the page scrolled, and Memory became 512 GB and was saved. The answers are then for that machine, while the field scrolls away.
2. **A press on "Put these caps in the plan" or "Try it" is lost if it comes straight after typing.**
   - Input: the same example, 1366 or 1920 wide. Type 4 in Set aside, and without pressing Enter, click the middle of "Put these caps in the plan".
   - Right answer: 4 GB is set aside and the caps of 2, 12 and 2 go in, as they do if Enter comes first. README.md says that one press puts them in.
   - What it did: 4 GB was set aside, the button moved down 20 pixels, and no cap went in. Nothing says so. It's the same after typing 28 for Memory, and for "Try it" on "Twice the memory" after typing 60 for Deadline.

### For the owner to decide

Minutes and GB are for one job. README.md gives the rule behind each of these, but the page doesn't make it plain.

1. **The safe settings seem to promise their time in any order.**
   - Take 4 cores, 16 GB and a deadline of 60 min. Compile has 180 jobs, 1 min, 1 GB. Docs has 1 job, 60 min, 1 GB. Neither waits.
   - The page offers `make -j4`, and says "The rebuild takes 1 h, and needs 4 GB at worst, in whatever order its jobs start."
   - Only the memory holds in any order. A tool that goes in the listed order takes 45 min for Compile and then 60 for Docs, so it's 45 min late. Should the sentence say that the time is for the page's own order?
2. **Taking the suggested cap takes away the advice to buy memory.**
   - Take 16 cores, 16 GB and a deadline of 60 min. Compile has 80 jobs, 1 min, 1 GB. Link has 8 jobs, 10 min, 12 GB, and waits for Compile.
   - The limit is "Memory", and twice the memory saves 40 min and meets the deadline. Press "Put this cap in the plan", which caps Link at 1.
   - Now the limit is "The cap on “Link”", twice the memory "saves nothing", and all four machines miss the deadline. Yet the build takes 1 h 25 min with or without the cap, since only one link fits.
   - "Your caps are kept on all four machines" appears, but three panels below that advice. Should the advice say when a cap is only as tight as memory already is?
3. **The better upgrade can be "Neither" when only more memory meets the deadline safely.**
   - Take 8 cores, 16 GB and a deadline of 60 min. Docs has 1 job, 60 min, 1 GB. Link A and Link B each have 2 jobs, 10 min, 12 GB. None waits.
   - The safe settings are late, at 1 h 40 min, and beneath them the page says "Doubling cores, memory or both saves nothing." Further down, twice the memory has a safe time of 1 h, which is in time.
   - Should that sentence say that it's only for a tool that holds jobs back?
4. **Ctrl+Z straight after an entry undoes the field, but not yet the answers.**
   - On the opening example, type 4 in Set aside, press Enter, and then Ctrl+Z. The field reads 0 beside "28 GB left for jobs", the answers are still for 4, and a reload brings back 4.
   - It counts as an unfinished entry, so Enter or leaving the field puts it right, and the Undo button works at once. Is that enough for the ticket's case 6, where one Undo puts back the value before?
