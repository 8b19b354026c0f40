# Reviews

## 2027-01-06, after "Set the reference line back"
No bug found.

### What I tried, on the built program
- 1,000 random joints, typed in and saved: both units and edges, every count of marks, the line back or not, equal and nearly equal pipes, thin and thick walls, and angles from 0.2° to 179°. Every length in the table, both lengths from the line above it, and whether there's a warning matched a model of my own.
- Their 869 templates, read back by a reader of my own: the pieces, the index, the labels' margins, and the cut, which was at most 0.011 mm from the model's. The other 131 were rightly refused. There was no real PDF reader or printer to try.
- About 40 odd typed or pasted values, such as `2-3/8"`, `1,5`, `-3/8`, `3/0`, 400 digits, and 1 nm over the limit. Each was read as shown, or refused.
- 368 window sizes from 1 by 1 to 80 by 24, with the line back, on four screens: a plain one, a warning, a refusal and the largest joint. No measurement was cut short, and no Line to cut came without the setback. At 1000 by 400, 54 keys took 2 s.
- Saving where the name is a link, a dangling or looping link, a folder or a pipe; in a folder that was renamed, removed or replaced; with the write cut short; beside 20,000 tables; and from two programs at once. Nothing was replaced or left half written, and each failure said "Not saved".

### For the owner to decide
None of these breaks a rule, but each could cost a welder something.
1. **The grinder can still take off a line that's set back.** Main 12.75 in, branch 8.625, wall 0.5, 25°, inside edge, then `r`. At mark 0, Line to cut is 1.000 in and Grind is 1.072, so the bevel runs through the line. Nothing says so. Should the program warn, or set the line further back?
2. **A small window drops the Hollow warning, with no sign of it.** Main and branch 4.5 in, wall 0.154, 90°, outside edge. At 80 by 24 it warns of 0.210 in. At 80 by 17 or 59 by 24 it draws the curve and the table with no warning, and mark 0 reads "Hollow 0.000". README.md says so, and the sheet has the warning. Should it come before the curve?
3. **The warning misses a hollow between the marks.** Main and branch 6.625 in, wall 1, 45°, inside edge. There's no warning with 16 or 24 marks, and one of 0.038 in with 36. The true worst is about 0.047. NOTES.md allows this, and that was the largest miss in a search of common sizes. Should the warning cover the whole cut, as Line to pipe end does?
4. **After `r` and then `u`, the setback isn't round.** It reads "25.4 mm" or "~0.9843 in", and the measurements agree with it. This is the open question in NOTES.md.
5. **On some shared folders, a save could replace a file** that another program has just made, against rule 7. README.md says so. I had no such disk to try.

## 2027-01-06, a second look, where the first didn't
No bug found.

### What I tried, on the built program
- A real terminal (tmux): Ctrl-Z, a resize and then `fg`; closing the terminal; SIGTERM, SIGINT, SIGHUP and SIGQUIT at a prompt, which each put the terminal back; and piped input and redirected output, which were refused.
- About 60 function, control, Alt and other terminals' keys, and a paste of command letters on the main screen. None changed the joint.
- Resizing in the middle of a typed value, down to 1 by 1, which lost no digit. The help scrolls to its end at 14 by 8. At 60 by 18, the warning survives long values, a setback and a two-row notice.
- 25 sessions of 480 random actions, sent in bursts while the window changed size. Each ended with the same screen, sheet and template, or the same refusal, as a new run given the settings that my own model expected.
- 180 extreme joints, with pipes from 3 nm to 100 m, walls and bores down to 1 or 2 nm, and angles from 0.01° to 179.99°. Each saved its table, and saved or refused its template, in under 0.1 s and with no panic. I didn't check their lengths.
- 350 templates, for 25 branch sizes from 1/8 to 24 in at every count of marks. No labels overlap, each number's nearest black line is its own, and the last pages have every mark once. The unit, the count and the selected mark never changed the cut or the borders.
- 60 runs stopped by SIGTERM, SIGHUP or SIGKILL while saving 100-piece templates. No PDF was cut short. SIGKILL sometimes left a hidden `.saving~` file.
- Still not tried: a real PDF reader, a printer, or a shared folder.

### For the owner to decide
These follow the five above, and break no rule either.

6. **The printed steps don't say to label the pieces before trimming.** Main 12.75 in, branch 8.625, wall 0.322, 30°, then `p`, gives nine pieces of one size. "Trim to the borders" takes off each one's row and column, and the six above row 1 then have no writing at all. README.md says to write those on the back first, but it's the PDF that goes to the bench. Should the PDF say so too?
7. **A stalling connection can change the joint.** If an arrow key's bytes arrive 60 ms or more apart, Up is read as `A` and Down as `B`: Esc, a pause and `[A` took the angle from 60° to 65°. At 20 ms it was read rightly. The other way round, a key that arrives together with Esc is lost with it: `1`, Esc and `2` at once, `3.5` and Enter set the main, and not the branch. The screen shows the changed value, and terminal programs commonly read keys this way. Does it matter where you run it?
8. **On a small pipe's template, a number can sit against another mark's line.** From the starting joint, set the branch to 1 in and the wall to 0.065, with 36 marks. The closing "0" starts 0.02 mm right of mark 35's line, where that line's own number would go. The line is gray, as NOTES.md says, but neither the template nor README.md says what gray means. Should they?
9. **A template on thick paper won't close.** It makes no allowance for thickness, so by arithmetic its ends fall about 0.3 mm short on 0.1 mm paper, and 0.9 mm on 0.3 mm card. README.md says so, but the PDF only says to have "mark 0 meeting itself". Should it say to center the gap on the throat?
