# Notes

## Open questions about the spec
- Should correlation list an erased cell that was faint to begin with? Rule 14 alone would, but a cell that's off by no more than the tolerance is never listed. And where rules 14 and 15 both apply, which takes erased cells that are off by at most twice the tolerance, rule 15 wins.

## Rules that must always hold
1. A masked cell never affects a score, whatever the template or the grid holds there.
2. A symmetric template isn't reported twice at one place.
3. Abandoning placements early never changes the results.
4. Every suppressed detection overlaps a reported one that scores at least as well. A placement that qualifies goes unreported only if it's suppressed, or shares a cell with a rectangle in `leave_out`, or if the list is full of matches that are as good.
5. Matches come best first, there are no more than the caller asked for, and no two overlap by more than the caller allows.
6. A match has an allowed orientation and meets the limit. With `min_seen_percent`, at least that share of its compared cells is seen, and without it, all of them are, and its whole rectangle is inside the grid. Its area is the part of that rectangle that's inside the grid. Its corner, orientation, seen count, score and differing cells are true of the grid.
7. Brightness and contrast don't affect a correlation.
8. The results don't depend on which way a search is run, or on how many cores there are. So no placement scores better than its bound, whatever the rounding, and an exact score is rounded the same way everywhere.
9. Beyond the edge and missing are the same. With `min_seen_percent`, surrounding a grid of numbers with NaNs only shifts the corners and differences of what squared difference or correlation finds.
10. A placement with every compared cell seen scores exactly the same with `min_seen_percent` as those cells do without it.
11. An unseen cell is never listed as a difference, or used to fit brightness and contrast.
12. No match shares a cell with a rectangle in `leave_out`. That goes by the template's whole rectangle, with its masked cells and what's beyond the grid's edge.
13. Leaving places out never changes the score, seen count or differing cells of a placement that's reported.
14. Under correlation, a shape on a plain background, at any brightness and positive contrast, lists just its erased cells, if they're at most a fifth of the seen cells, and what's left stands out by more than twice the tolerance.
15. Under correlation, no cell is listed if every seen cell is within the tolerance of the template, as it stands or after a change of brightness alone.

## Other rules that a user would notice
- Without `min_seen_percent`, even the template's masked margins have to lie inside the grid. Nothing ever wraps around an edge.
- A score that equals the limit qualifies.
- Ties go to the match with more seen cells, then the higher corner, then the one further left, and then the earlier orientation in `Orientation.all`. So a symmetric template is reported in the first allowed orientation that fits.
- Matches are chosen greedily, best first, and a suppressed detection suppresses nothing. A limit on matches gives the start of the list that there would be without it, and suppresses nothing.
- A placement that's left out suppresses nothing, as rule 4 requires. So leaving one out can bring in a neighbor that it would have suppressed.
- Overlap goes by whole rectangles, including their masked cells and what's beyond the grid's edge.
- Two detections are at one place if they have the same rectangle, or the same rectangle around their compared cells, seen or not.
- An empty grid or an empty list of orientations gives no matches, and isn't an error. Without `min_seen_percent`, so does a template that's larger than the grid.
- A partly seen total is multiplied by the number compared before it's divided by the number seen. It overflows only if the result does, and not if just the product would.
- Look-alike orientations of a symmetric template may score differently in the last digit, and only the first that's allowed is searched.
- Counting mismatches uses `==`, so a NaN differs from everything, and can't be a wildcard. Mask it with `Template.masked`.
- Under correlation, the cells that differ are those that still do once the template has the place's brightness and contrast. Each of the template's four commonest values that two seen cells have is first tried as a plain background, with the contrast of the cells that stand out from it by more than twice the tolerance. The first such fit is taken that suits more than half of the cells, including all that stand out. Unless the copy has no noise, one of the others has to be off by more than twice the tolerance.
- Failing that, the first of those fits that suits more than half is taken if it suits all. Otherwise brightness and contrast are fitted by medians, unless a fit through one of 32 pairs of cells suits more of the cells, and more than half. The pair's two values in the grid have to differ by more than twice the tolerance, in the same direction as the template's. If the result lists some cells, and leaves the template no more contrast than twice the tolerance, a fit from a background that suits more than half is taken after all.
- Under correlation, a cell that's off by less than a billionth of the place's range isn't a difference, whatever the tolerance.
- When `Match` or `Options` gains a field, a pattern that lists every field needs `..`. A hand-built `Match` needs its `corner` and `seen` to equal a found one.
