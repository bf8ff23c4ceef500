# Notes

## Open questions about the spec
- **What overlaps?** SPEC.md doesn't say whether masked cells count. Here two detections overlap when their whole rectangles share cells, masked or not. A caller whose shapes interlock can allow some overlap.
- **Is a detection past the caller's limit on matches "suppressed"?** Here it isn't. The limit only cuts the list short, so such a detection need not overlap a reported one.
- **Which cells "differ" under correlation?** Here, those that still differ once the template has been given the brightness and contrast of the place.
- **Must look-alike orientations of a symmetric template score the same to the last digit?** Here they needn't: each adds up its cells in its own order, and only the first that's allowed is searched. So a search in `[:mirrored]` alone can give a score that a search in all eight just fails to meet as a limit. The alternative is always to score such orientations as one of them.
- **May a search with no limit on scores or matches take gigabytes?** Here it may, as README.md says under Speed. The alternative is to scan the grid several times, keeping only the next best placements, which would take longer.

## Rules that must always hold
1. A masked cell never affects a score, whatever the template or the grid holds there.
2. A symmetric template isn't reported twice at one place.
3. Abandoning placements early never changes the results.
4. Every suppressed detection overlaps a reported one that scores at least as well. A placement that qualifies is left out only if it's suppressed, or if the list is full of matches that are as good.
5. Matches come best first, there are no more than the caller asked for, and no two overlap by more than the caller allows.
6. A match lies inside the grid, has an allowed orientation and meets the limit. Its position, orientation, score and differing cells are true of the grid.
7. Brightness and contrast don't affect a correlation.
8. The results don't depend on which way a search is run, or on how many cores there are. So no placement scores better than its bound, whatever the rounding, and an exact score is rounded the same way everywhere.

## Other rules that a user would notice
- The whole template has to lie inside the grid, including its masked margins. Nothing wraps around an edge.
- A score that equals the limit qualifies.
- Ties go to the higher place, then the one further left, and then the earlier orientation in `Orientation.all`. So a symmetric template is reported in the first allowed orientation that fits.
- Matches are chosen greedily, best first, and a suppressed detection suppresses nothing. A limit on matches gives the start of the list that there would be without it.
- Two detections are at one place if they have the same rectangle, or the same rectangle around their compared cells.
- A template that's larger than the grid, an empty grid, or an empty list of orientations gives no matches, and isn't an error.
- Counting mismatches uses `==`, so a NaN differs from everything, and can't be a wildcard. Mask it with `Template.masked`.
- Under correlation, the brightness and contrast are fitted by medians, unless a fit through one of 32 pairs of cells suits more of the cells, and more than half. The pair's two values in the grid have to differ by more than twice the tolerance, in the same direction as the template's.
- Under correlation, a cell that's off by less than a billionth of the place's range isn't a difference, whatever the tolerance.
