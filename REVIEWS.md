# Reviews

## 2027-01-09, of bb1d0eb

I found no wrong answer and no lost plan. There's one small bug, in how a table is drawn.

### What I tried

All of it was on the built page, in Chromium.

- 500 generated plans, with caps, ties, memory set aside, and jobs that just fit or just don't, against a model that I wrote separately. The recommendation, make's memory, the safe settings, all four machines, the table's times and idle shares, and the stages that are too large all agreed.
- Odd numbers and names, damaged links, circles of waits, a machine with 0 GB, and the largest figures.
- Double clicks, Undo and Redo, replacing a plan by a link and getting it back, a reload during that question, typing while another tab saves, and full storage.
- Plans of 70,000 and 600,000 jobs, edits while one is being worked out, and a worker whose script won't load. The page then does the work itself, as README.md says.

### Bugs

1. **The table of counts cuts off its figures, including the recommended count.**
   - Input: the example that the page opens on, in a window 1366 wide. Open "All 64 counts that were tried".
   - Right answer: "Recommended 15", and whole times such as "3 h 17 min", since the table is there to give those figures.
   - What it did: the row for 15 reads "Recommended 1…", and nine late times are cut, as in "3 h 17 …". The same cells are cut at widths of 390, 1280 and 1440, and two times still are at 2560. A longer time loses a digit, so one of over 445 h 30 min reads "445 h 3…".

### For the owner to decide

Minutes and GB are for one job.

1. **The page can blame memory for a deadline that this machine can safely meet.** README.md says that its schedule and its caps aren't always the best, but the difference can be large.
   - Take 4 cores, 16 GB and a deadline of 50 min. Compile has 40 jobs, 3 min, 1 GB. Link has 16 jobs, 3 min, 12 GB. Neither waits.
   - The page says "No count meets the deadline without more caps" and "With 16 GB of memory, even a core for every job is too slow", and the better upgrade is "More memory". The safe settings are late, at 1 h 18 min.
   - Cap Compile at 3, and it says "Run 4 jobs at once", in 48 min, with safe settings that are as quick. Listing Link first also gives that recommendation, but the editor can't reorder stages.
   - Someone could buy memory that they don't need. Should the page look harder for caps, or say that another order might make it?
2. **"Try it" and "Give the machine N GB" can overwrite a figure that was just typed.** While a new answer is being worked out, the old one is dimmed, but these buttons still work, with the old plan's figures. "Put these caps in the plan" is disabled then.
   - With 70,000 jobs, 128 cores and 32 GB, I typed 96 for Memory and at once pressed "Try it" on "Twice the cores". Memory went back to 32.
   - With a job too large for 8 GB, I typed 96 and pressed "Give the machine 16 GB". Memory fell to 16.
   - Each does what its label says, and can be undone. The old answer stays for about a second at that size, and for minutes on the largest plans. Should they be disabled too?
3. **The largest plan was slower than README.md's figures.** I doubt that a real plan is this large.
   - Take 16 GB, and twelve stages in a row, each of 50,000 jobs, 1 min, 9 GB. It took 33 s with 32 cores and 5 min with 256, where README.md has up to 25 s and two and a half minutes.
   - Picking 512 on the slider then held the page for 11 s, where README.md has a second.
   - Renaming a stage starts the work over, which took 25 s on another plan of 600,000 jobs.
