# Notes

## Open questions
None.

## Rules that must always hold
1. If I cut to the marks, the edge that I chose touches the main pipe all the way around.
2. Switching units never changes my joint, however often I do it. Only changing a value does, and then only that value.
3. The size of the window never changes a measurement.
4. I get no measurements for a joint that can't be made, on the screen or in a file, and I'm told why. Every other joint gets its table.
5. The screen, the saved table and every page of a template always say which edge is being fitted.
6. A number that I read is the nearest one that the table's rounding allows.
7. Saving never replaces a file, and never says that it saved when it didn't.
8. If I cut, grind and hollow as the sheet says, no part of the wall at any mark holds my chosen edge off the main, and Hollow is no more than that takes.
9. The screen and the sheet give the same Hollow, and switching units never makes its warning come or go.
10. Printed at 100% and joined, the template's cut is within 0.1 mm of the true cut all the way around, with nothing missing or doubled.
11. The window, the unit, the selected mark and the number of marks never change the cut that a template draws, or how it's split.
12. Setting the line back never changes the shape of the cut.
13. The screen, the sheet and the template all measure from the same line.
14. I never get a Line to cut, on the screen or on paper, without every warning that's due.
15. Switching units, or changing the marks, never makes the warning about the line come or go.

## Other rules
- It starts with a 2.375 in branch whose wall is 0.154 in, on a 4.5 in main at 60°, with the inside edge fitted and 16 marks. Nothing is remembered between runs.
- A size can be from 0 to 100 m, and the angle from 0° to 180°. A nudge or a typed value outside that is refused, and the value stays as it was.
- An angle above 90° gives the same table as 180° minus that angle.
- A wall of zero is refused for both edges. So is a branch that's wider than the main, whatever its bore. Equal diameters are allowed.
- The two pipes' center lines meet.
- The reference line starts where it touches the cut at the throat. Every distance is measured from it toward the end that's being cut.
- `r` sets the line back from the throat, away from that end, by 1 in if inches are shown and 25 mm if millimeters are. `r` again returns it to the throat. Nothing else moves it, not even `u`, and `r` works on a joint that can't be cut too.
- Line to cut, Line to pipe end and Line to center grow by the amount that the line is set back. Around, Grind, Hollow and the Hollow warning don't depend on it.
- While the line is back, the screen's heading, the sheet and each piece's page say "Line set back" and the amount, written as a size is. The help doesn't. A small window shows that whole or not at all, and gives no Line to cut without it.
- While the line is back, the curve is drawn one row clear of it, whatever the cut's size. If that leaves no row for the marks' numbers, they're left out.
- A nudge adds or subtracts exactly one step, in the unit that's shown, and doesn't move to a round number.
- `A`, `B`, `C` or `D` straight after `[` or `O` does nothing, whatever the pause, since it may be the end of an arrow key. Esc acts at once, without waiting to see whether one follows.
- Coarse steps are 1/8 in or 5 mm for a diameter, 0.01 in or 0.5 mm for the wall, and 5°. Fine steps are 0.005 in or 0.1 mm, 0.001 in or 0.05 mm, and 0.5°.
- A typed length is kept to the nearest nanometer, and a typed angle to the nearest 0.01°. A decimal comma is refused.
- A size is shown to four places at most, with ~ in front if that rounds it. The exact size is what's used.
- Measurements are rounded to the nearest 0.001 in, 1/32 in or 0.1 mm, and a tie goes up. "Line to pipe end" is always rounded up, and covers the cut between the marks too.
- There are 8, 12, 16, 24, 36, 48 or 72 marks. Changing the count selects the nearest new mark, or the later of two that are as near.
- "Grind" is measured along the branch, at the other edge.
- "Hollow" is the most by which any point of the wall at a mark is still too long to clear the main, measured along the branch. That's once the wall is cut square, and beveled flat from the fitted edge to the exact Grind. It's never negative, and it's given for either edge.
- The screen gives Hollow for the selected mark, after Grind, and not in the table beside the curve. It's the saved table's last column, with no tape fraction.
- When the largest Hollow in the table is 1/32 in (0.79375 mm) or more before rounding, the screen and the sheet warn of it, whichever mark is selected. Only the marks count, so changing their number can make that warning come or go.
- When the line is back, the inside edge is fitted, and Grind at mark 0 is at least the setback, to the nanometer, the screen and the sheet warn: "The grind at mark 0 takes off the line. Draw a second line further back." It follows the Hollow warning if both are due. The line doesn't move.
- The saved table also gives the distance along the branch from the reference line to where the center lines cross.
- The curve is stretched to fit the window, so it isn't to scale. A small window leaves out the list of keys and the overall lengths, then the table, and then the curve. After those it leaves out the selected mark's measurements, last first, starting with Hollow, and only then a warning. It never shows part of a measurement or of a warning.
- "? help  q quit" takes the place of the list of keys. When a warning is due, that too goes before any of the selected mark's measurements does.
- The table beside the curve scrolls to the selected mark if it's short of rows. At 80 by 24 it shows 15 marks at a time with one warning, and 14 with both.
- The edge, a prompt, a notice such as "Not saved" and a refusal's reason get their rows first, in that order. One is cut short only if the window can't hold it with those before it. The values that are set come next, each whole or not at all.
- A template's pages are landscape, on Letter when inches are shown and on A4 for millimeters. Nothing is printed within 10 mm of the paper's edge.
- Templates and tables are numbered separately, each from the first number that's free.
- The template's strip is the outside of the branch, from mark 0 around to mark 0, with no allowance for the paper's thickness. Its height is a 25 mm band behind the reference line, plus the cut's greatest distance from that line, which includes the amount that it's set back. The cut is its heaviest line.
- The strip is split into the fewest equal pieces that are at most 250 mm around by 150 mm along the branch. Each has a page and a thin border, even if the cut doesn't cross it. Row 1 has the band, column 1 starts at mark 0, and the pages go through row 1 first.
- Outside its border, a piece's page gives the edge, the four values, any setback, its row and column, and a check bar each way, of 4 in on Letter or 100 mm on A4.
- Each mark has a thin line from the back of the band to the cut. One that falls on a join is on both pieces' borders.
- A mark's number is in the band, just right of its line, or just left if the piece ends too soon. Numbers that would run together are left out, and those marks' lines are gray.
- The band says "KEEP THIS SIDE" on each of its pieces. On a narrow strip the words shrink, and then turn to run up the band. A strip under 3 mm around is too narrow to hold them, and one that's too narrow for a digit has no numbers.
- After the pieces come the steps for using them, and then the whole text of the saved table. Where its rows run on to another page, their headings and any warnings are repeated.
- The Join step says to write each piece's row and column on its back, inside the border, before trimming.
- The Wrap step says to match the top of the band to the line at both ends of the strip, and that there's no allowance for the paper's thickness, so any gap is to be centered on the throat.
