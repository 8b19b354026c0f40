# Reviews

## 2027-01-06, after "Set the reference line back"
No bug found.

### What I tried, on the built program
- 1,000 random joints, typed in and saved: both units and edges, every count of marks, the line back or not, equal and nearly equal pipes, thin and thick walls, and angles from 0.2° to 179°. Every length in the table, both lengths from the line above it, and whether there's a warning matched a model of my own.
- Their 869 templates, read back by a reader of my own: the pieces, the index, the labels' margins, and the cut, which was at most 0.011 mm from the model's. The other 131 were rightly refused. There was no real PDF reader or printer to try.
- About 40 odd typed or pasted values, such as `2-3/8"`, `1,5`, `-3/8`, `3/0`, 400 digits, and 1 nm over the limit. Each was read as shown, or refused.
- 368 window sizes from 1 by 1 to 80 by 24, with the line back, on four screens: a plain one, a warning, a refusal and the largest joint. No measurement was cut short, and no Line to cut came without the setback. At 1000 by 400, 54 keys took 2 s.
- Saving where the name is a link, a dangling or looping link, a folder or a pipe; in a folder that was renamed, removed or replaced; with the write cut short; beside 20,000 tables; and from two programs at once. Nothing was replaced or left half written, and each failure said "Not saved".

### For the owner to decide
None of these breaks a rule, but each could cost a welder something.
1. **The grinder can still take off a line that's set back.** Main 12.75 in, branch 8.625, wall 0.5, 25°, inside edge, then `r`. At mark 0, Line to cut is 1.000 in and Grind is 1.072, so the bevel runs through the line. Nothing says so. Should the program warn, or set the line further back?
2. **A small window drops the Hollow warning, with no sign of it.** Main and branch 4.5 in, wall 0.154, 90°, outside edge. At 80 by 24 it warns of 0.210 in. At 80 by 17 or 59 by 24 it draws the curve and the table with no warning, and mark 0 reads "Hollow 0.000". README.md says so, and the sheet has the warning. Should it come before the curve?
3. **The warning misses a hollow between the marks.** Main and branch 6.625 in, wall 1, 45°, inside edge. There's no warning with 16 or 24 marks, and one of 0.038 in with 36. The true worst is about 0.047. NOTES.md allows this, and that was the largest miss in a search of common sizes. Should the warning cover the whole cut, as Line to pipe end does?
4. **After `r` and then `u`, the setback isn't round.** It reads "25.4 mm" or "~0.9843 in", and the measurements agree with it. This is the open question in NOTES.md.
5. **On some shared folders, a save could replace a file** that another program has just made, against rule 7. README.md says so. I had no such disk to try.
