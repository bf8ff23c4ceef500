# Notes

## Rules that must always hold
1. A match's corner, orientation, seen count, score and differing cells are true of the grid. A masked or unseen cell is never scored, listed as a difference, or used to fit brightness and contrast, whatever the template or the grid holds there. Leaving other places out changes none of those five, and `min_seen_percent` doesn't change the score of a placement whose compared cells are all seen.
2. A match has an allowed orientation and meets the limit. With `min_seen_percent`, at least that share of its compared cells is seen. Without it, all of them are, and its whole rectangle is inside the grid, even its masked margins. Its area is the part of that rectangle that's inside the grid.
3. No match shares a cell with a rectangle in `leave_out`, and no two overlap by more than the caller allows. Both go by the template's whole rectangle, with its masked cells and what's beyond the grid's edge.
4. No place is reported twice, even for a symmetric template. Two placements are at one place if they have the same rectangle, or the same rectangle around their compared cells, seen or not.
5. Matches come best first, and there are no more than the caller asked for.
6. A placement that qualifies goes unreported only if it's suppressed by a match that overlaps it and scores at least as well, or it shares a cell with a rectangle in `leave_out`, or the list is full of matches that are as good.
7. The results don't depend on which placements are abandoned early, on which way a search is run, or on how many cores there are. So no placement scores better than its bound, whatever the rounding, and an exact score is rounded the same way everywhere.
8. Beyond the edge and missing are the same, and nothing wraps around an edge. With `min_seen_percent`, surrounding a grid of numbers with NaNs only shifts the corners and differences of what squared difference or correlation finds.
9. Brightness and contrast don't affect a correlation.
10. A cell that's off by no more than the tolerance is never listed. Under correlation, that's measured once the template has the place's brightness and contrast, and no cell is listed if every seen cell is within the tolerance of the template, as it stands or after a change of brightness alone.
11. Under correlation, a shape on a plain background, at any brightness and positive contrast, lists just its erased cells, if they're at most a fifth of the seen cells, and what's left stands out by more than twice the tolerance. Rule 10 wins over this one: an erased cell that was within the tolerance of the background isn't listed, and none is if a change of brightness suits every cell.

## Other rules that a user would notice
- A score that equals the limit qualifies.
- Ties go to the match with more seen cells, then the higher corner, then the one further left, and then the earlier orientation in `Orientation.all`. So an upright copy may be reported as turned, if only a masked margin keeps the template from being symmetric.
- Of the orientations in which a template looks the same, the first that's allowed is the one that's searched and reported.
- Matches are chosen greedily, best first. A placement that's suppressed or left out suppresses nothing, so leaving one out can bring in its neighbor. A limit on matches gives the start of the list that there would be without it.
- An empty grid or an empty list of orientations gives no matches, and isn't an error. Without `min_seen_percent`, so does a template that's larger than the grid.
- A partly seen total overflows only if its scaled-up score does, and not if just its product with the number compared would.
- Under correlation, if a change of brightness doesn't suit every cell, the differences are the cells that the first of these fits doesn't suit:
  1. The first fit from a background that suits every cell that stands out from it. Unless the copy has no noise, one of the other cells has to be off by more than twice the tolerance.
  2. The first fit from a background, if it suits every cell.
  3. The majority's fit, if it suits every cell, or leaves the template more contrast than twice the tolerance.
  4. The first fit from a background, or the majority's if there's none.
- A *fit from a background* takes one of the template's four commonest values that two seen cells have, commonest first, as a plain background. It has the contrast of the cells that stand out from that by more than twice the tolerance, and only counts if it suits more than half of the cells.
- The *majority's fit* is by medians, unless a fit through one of 32 pairs of cells suits more of the cells, and more than half. The pair's two values in the grid have to differ by more than twice the tolerance, in the same direction as the template's.
