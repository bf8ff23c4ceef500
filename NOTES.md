# Notes

## Open questions about the spec
- **What overlaps?** SPEC.md doesn't say whether masked cells count. Here two detections overlap when their whole rectangles share cells, masked or not. A caller whose shapes interlock can allow some overlap.
- **Is a detection past the caller's limit on matches "suppressed"?** Here it isn't. The limit only cuts the list short, so such a detection need not overlap a reported one.
- **Which cells "differ" under correlation?** Here, those that still differ once the template has been given the brightness and contrast of the place.

## Rules that must always hold
1. A masked cell never affects a score, whatever the template or the grid holds there.
2. A symmetric template isn't reported twice at one place.
3. Abandoning placements early never changes the results.
4. Every suppressed detection overlaps a reported one that scores at least as well.
5. Matches come best first, and no two overlap by more than the caller allows.
6. A match's position, orientation, score and differing cells are true of the grid.
7. Brightness and contrast don't affect a correlation.
