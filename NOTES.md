# Notes

## Open questions
None.

## Rules that must always hold
1. If I cut to the marks, the edge that I chose touches the main pipe all the way around.
2. If I cut, grind and hollow as the sheet says, no part of the wall at any mark holds my chosen edge off the main, and Hollow is no more than that takes.
3. Switching units never changes my joint, however often I do it. Only changing a value does, and then only that value.
4. The size of the window never changes a measurement. The window, the unit, the selected mark and the number of marks never change the cut that a template draws, or how it's split.
5. I get no measurements for a joint that can't be made, on the screen or in a file, and I'm told why. Every other joint gets its table.
6. The screen, the saved table and every page of a template always say which edge is being fitted.
7. A number that I read is the nearest one that the table's rounding allows.
8. The screen, the sheet and the template all measure from the same line, and give the same Hollow.
9. Setting the line back never changes the shape of the cut.
10. I never get a Line to cut, on the screen or on paper, without every warning that's due.
11. Switching units never makes either warning come or go, and changing the marks never does that to the one about the line.
12. Printed at 100% and joined, the template's cut is within 0.1 mm of the true cut all the way around, with nothing missing or doubled.
13. Saving never replaces a file, and never says that it saved when it didn't.

## Other rules

### The joint and its values
- It starts with a 2.375 in branch whose wall is 0.154 in, on a 4.5 in main at 60°, with the inside edge fitted and 16 marks. Nothing is remembered between runs.
- The two pipes' center lines meet. An angle above 90° gives the same table as 180° minus that angle.
- A size can be from 0 to 100 m, and the angle from 0° to 180°.
- A nudge is in the unit that's shown, and doesn't move to a round number. Coarse steps are 1/8 in or 5 mm for a diameter, 0.01 in or 0.5 mm for the wall, and 5°. Fine steps are 0.005 in or 0.1 mm, 0.001 in or 0.05 mm, and 0.5°.
- A typed length is kept to the nearest nanometer, and a typed angle to the nearest 0.01°. A decimal comma is refused.
- A size or a setback is shown to four places at most, with ~ in front if that rounds it. The exact one is what's used.
- When the count of marks changes and two new marks are as near as each other to the old one, the later is selected.
- `r` works on a joint that can't be cut too. The help's heading doesn't say "Line set back".

### Measurements
- "Line to pipe end" covers the cut between the marks too.
- "Line to center", in the saved table, is the distance along the branch from the reference line to where the center lines cross.
- "Grind" is measured along the branch, at the other edge.
- "Hollow" is the most by which any point of the wall at a mark is still too long to clear the main, measured along the branch. That's once the wall is cut square, and beveled flat from the fitted edge to the exact Grind. It's never negative, and it's given for either edge.
- The screen gives Hollow for the selected mark, after Grind, and not in the table beside the curve. It's the saved table's last column, with no tape fraction.
- Both warnings go by lengths to the nanometer, and not as they're rounded, and both are given whichever mark is selected.
- The warning about the line reads "The grind at mark 0 takes off the line. Draw a second line further back."

### The screen
- The curve is stretched to fit the window, so it isn't to scale.
- While the line is back, the curve is drawn one row clear of it, whatever the cut's size. If that leaves no row for the marks' numbers, they're left out.
- The table beside the curve scrolls to the selected mark if it's short of rows. At 80 by 24 it shows 16 marks at a time, 15 with one warning, and 14 with both.
- A small window leaves things out in this order. It shows a measurement, a warning, a value or the setback whole or not at all, and gives no Line to cut without the setback.
  1. The list of keys and the overall lengths. "? help  q quit" takes the list's place. When a warning is due, that too goes before any of the selected mark's measurements does.
  2. The table, and then the curve.
  3. The selected mark's measurements, last first, starting with Hollow.
  4. The warnings.
  5. The values that are set, and then the rest of the heading.
  6. A refusal's reason, a notice such as "Not saved", a prompt, and last the edge. One of these is cut short only if the window can't hold it with those after it.

### The template
- Templates and tables are numbered separately.
- The pages are landscape, and nothing is printed within 10 mm of the paper's edge.
- The strip is the outside of the branch, from mark 0 around to mark 0. Its height is the band's, plus the cut's greatest distance from the reference line. The cut is its heaviest line.
- Each piece has a page and a thin border, even if the cut doesn't cross it. Row 1 has the band, column 1 starts at mark 0, and the pages go through row 1 first.
- Outside its border, a piece's page gives the edge, the four values, any setback, its row and column, and a check bar each way.
- Each mark has a thin line from the back of the band to the cut. One that falls on a join is on both pieces' borders.
- A mark's number is in the band, just right of its line, or just left if the piece ends too soon.
- The band says "KEEP THIS SIDE" on each of its pieces. On a narrow strip the words shrink, and then turn to run up the band. A strip under 3 mm around is too narrow to hold them, and one that's too narrow for a digit has no numbers.
- After the pieces come the steps for using them, which README.md gives too, and then the whole text of the saved table. Where its rows run on to another page, the warnings and then the rows' headings are repeated.
