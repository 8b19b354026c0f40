# Notes

## Open questions
- **Is a branch that's wider than the main allowed if its bore is narrower?** The inside edge could still touch the main. SPEC.md names a wider branch as a joint that can't be made, so it's refused for both edges. Equal diameters are allowed.
- **Where does the reference line go?** SPEC.md doesn't say. It touches the cut at the throat, which is the branch's shortest side, so every distance is measured toward the end that's being cut.
- **May the branch be off center?** SPEC.md gives no offset, so the two pipes' center lines always meet.

## Rules that must always hold
1. If I cut to the marks, the edge that I chose touches the main pipe all the way around.
2. Switching units never changes my joint, however often I do it. Only changing a value does, and then only that value.
3. The size of the window never changes a measurement.
4. I get no measurements for a joint that can't be made, on the screen or in a file, and I'm told why. Every other joint gets its table.
5. The screen and the saved table always say which edge is being fitted.
6. A number that I read is the nearest one that the table's rounding allows.
7. Saving never replaces a file, and never says that it saved when it didn't.
