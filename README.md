# patches
This Stet package finds the places in a large grid that resemble a small pattern. It's for programs such as tile editors, image tools and heat map viewers, whose users select a patch and ask where else it occurs.

You give it a *grid* of symbols or numbers, and a *template*, which is the pattern with a mask of any cells to ignore. It scores each *placement* of the template, which may lie turned or mirrored. You get back the best distinct places as *matches*, each with its orientation, its score and the cells that differ.

## A first search
In your program's folder, run `stet add DIR you/patches`, where DIR is this folder. Then put this in src/main.stet, and run it with `stet run`.

```stet
import you/patches { Grid, Options, Rect, Template }

fn main() {
  // Symbols. A '?' in the template matches anything.
  tiles = patches.text_grid("......\n.#+#..\n.#k#..\n.#$X..")
  vault = Template<Char>.with_wildcard(patches.text_grid("###\n$?+\n###"), '?')
  for found in patches.find_by_mismatches(tiles, vault, max_mismatches: 1) {
    Console.print("{found.orientation} at ({found.area.x}, {found.area.y})")
    for cell in found.differences { Console.print("wrong tile at ({cell.x}, {cell.y})") }
  }

  // Numbers. Find the two best places that look like a selection, at any brightness and contrast.
  pixels = Grid<u8>.new(7, 1, [1, 5, 2, 0, 110, 150, 120])
  image = pixels.map(level => F64(level))
  selection = Template<F64>.new(image.crop(Rect { x: 0, y: 0, width: 3, height: 1 }))
  for found in patches.find_by_correlation(image, selection, 0.9, Options { max_matches: 2 }) {
    Console.print("{found.score} at column {found.area.x}")
  }
}
```
It prints:
```text
turned_270 at (1, 1)
wrong tile at (3, 3)
1 at column 0
1 at column 4
```
For a longer example, run `stet run demo/main.stet` in this folder.

## Grids and templates
x counts columns from the left, and y counts rows from the top, both from 0.

| To make | Call |
|-|-|
| A grid | `Grid<T>.new(width, height, cells)`, `from_rows(rows)`, `filled_by(width, height, (x, y) => …)` or `patches.text_grid(text)` |
| A grid from another | `grid.crop(area)`, `grid.map(convert)` or `orientation.apply(grid)` |
| A template | `Template<T>.new(pattern)`, `with_wildcard(pattern, value)`, or `masked(pattern, ignore)`, where `ignore` is a grid that's true at each cell to ignore |

These fail with a `GridError` or a `TemplateError` if the sizes don't agree, or if every cell is masked. A NaN can't be a wildcard, since it equals nothing, so use `masked` for those.

## Searches
There are three searches, one for each kind of score. Each takes a grid, a template, the worst score to accept, and optionally `Options`.

| Search | Cells | Score | To accept any score |
|-|-|-|-|
| `find_by_mismatches` | Any type with `==` | How many cells differ | The template's size |
| `find_by_squared_difference` | F64 | The sum of the squared differences | `F64.infinity()` |
| `find_by_correlation` | F64 | Pearson's correlation, from -1 to 1, rounded to 12 places. Higher is better | `-1.0` |

| Option | Default | Meaning |
|-|-|-|
| `orientations` | All eight | Any list, such as `[:upright]` or `patches.turns`. Turns are clockwise, and `mirrored_90` swaps left and right before it turns |
| `max_matches` | No limit | The most matches to return |
| `max_overlap_percent` | 0 | How much of its rectangle a match may share with any one other. Even at 100, a place is reported only once |
| `min_seen_percent` | None | The least share of the compared cells that has to be seen, from 1 to 100. Without it, the whole template has to lie inside the grid |
| `leave_out` | Empty | A list of `Rect`s that no match may share a cell with |

Matches come best first. Each has an `area`, an `orientation`, a `score` and its `differences`, which give each cell's position in the grid (`x`, `y`) and in the upright template (`template_x`, `template_y`). It also has the top left `corner` of the template's rectangle, and the number of compared cells that were `seen`.

The two searches over numbers:
- take a `tolerance`, which is how far off a cell may be and not be listed as a difference. It doesn't affect scores.
- never match a place where they'd compare a NaN or an infinity, unless you set `min_seen_percent`.
- never match a place whose score overflows. Correlation also never matches one whose cells are all equal.
- fail if the template has a NaN or an infinity that isn't masked. Correlation also fails if its compared cells are all equal.

Tiny differences, below about 1e-162, square to zero, and can make a different place a perfect match. Scale such numbers up first.

To list differences, correlation first gives the template the place's brightness and contrast.
- If every seen cell is within the tolerance, as it stands or after a change of brightness alone, none is listed.
- Otherwise a shape on a plain background lists just its erased cells, if they're at most a fifth of those seen, and what's left stands out by more than twice the tolerance. One that was within the tolerance of the background anyway isn't listed.
- For other damage it tries a few dozen fits, and may miss the best if many cells are damaged.

**Set correlation's tolerance well above the noise.** In a trial with noise as large as the tolerance, 556 of 600 damaged copies listed intact cells too. With a third as much noise, none did.

**Use a NaN for "no data".** A number such as -9999 slows a search. A huge one can also hide other differences, since correlation ignores any under a billionth of the place's range.

## Leaving out places that you already know about
A selection always finds itself. To get the best places elsewhere, leave it out of its own search:

```stet
import you/patches { Grid, Options, Rect, Template }

fn main() {
  image = Grid<F64>.new(11, 1, [1.0, 2.0, 3.0, 50.0, 1.0, 2.0, 4.0, 50.0, 1.0, 2.0, 5.0])
  selected = Rect { x: 0, y: 0, width: 3, height: 1 }
  selection = Template<F64>.new(image.crop(selected))
  options = Options { max_matches: 2, leave_out: [selected] }
  for found in patches.find_by_squared_difference(image, selection, F64.infinity(), options) {
    Console.print("{found.score} at column {found.area.x}")
  }
}
```
It prints:
```text
1 at column 4
4 at column 8
```

- A match is left out if the template's whole rectangle shares a cell with a listed one. Its masked cells count, and so does what hangs over the grid's edge. Lying side by side doesn't, and `max_overlap_percent` makes no difference.
- What's left out doesn't count toward `max_matches`.
- The rectangles may be in any order, overlap, be empty, or reach past the grid's right and bottom, but can't have a negative corner. To pass over earlier matches, list their `area`s.

## Patches that are only partly seen
With `min_seen_percent`, the template may hang over any edges, and may be larger than the grid. A compared cell is unseen if it's outside the grid or, in the searches over numbers, if the grid has a NaN or an infinity there. When counting mismatches, a NaN is seen, and differs.

```stet
import you/patches { Grid, Options, Template }

fn main() {
  readings = Grid<F64>.new(8, 1, [2.0, 3.0, 4.0, 50.0, 1.0, F64.nan(), 3.0, 7.0])
  rise = Template<F64>.new(Grid<F64>.new(4, 1, [1.0, 2.0, 3.0, 4.0]))
  options = Options { min_seen_percent: 75 }
  for found in patches.find_by_squared_difference(readings, rise, 12.0, options) {
    Console.print("{found.score} at column {found.corner.x}, with {found.seen} cells seen")
  }
}
```
It prints:
```text
0 at column -1, with 3 cells seen
12 at column 4, with 3 cells seen
```

- Mismatches and squared differences are added up over the seen cells, multiplied by the number compared, and divided by the number seen. The limit applies to that score.
- A correlation is that of the seen cells alone. There's no match if those are all equal, in the template or in the grid.
- A match's `corner` may be negative. Its `area` is the part that's inside the grid, so you can crop it. Only seen cells are listed as differences.
- Whole and partial matches are in one list, where a tie goes to the one that sees more. Overlap goes by whole rectangles, uncut by the edge.

**A low percentage invites chance matches.** A few cells at a corner can easily fit perfectly, and then they outrank a whole copy that has one flaw. Any two cells that differ in the right direction have a correlation of 1. Use the highest percentage that you can. Even at a high one, a missing reading can hide a template's only feature, and make a perfect match.

## Speed and memory
A large search uses every core, and returns the same matches on any number of them. The package chooses how to run each search, and that never changes the matches either.

- Mismatches are counted for many placements at a time, which are abandoned once none can qualify.
- A small grid of numbers gets the *plain search*, which scores each placement until it can be abandoned.
- A large one gets a *hunt*, which first finds a score that each placement can't beat, and then scores only the few that could still be reported.
- If masses of placements tie, as on a plain background, or are only partly seen, a *survey* finds far closer bounds, and scores identical places only once. If even that can't tell them apart, the plain search takes over.

On four cores, a search of a photograph of 4000 by 3000 usually takes 10 to 400 ms, and one for a small template in a tile map of 4096 by 4096 takes up to 60 ms. A survey usually takes up to 3 s.

**These searches can take from several seconds to minutes:**
- A template of over 1,048,576 cells can take five minutes, if it holds numbers or you set `min_seen_percent`.
- Masses of places that score alike to about 10 digits without being identical, as on an unrounded gradient in two directions, take a minute or two.
- Scattered cells that are vastly larger than the rest take about 40 s.
- Asking for so many matches of a small template that they cover the grid takes about half a minute.
- Counting mismatches takes up to about 15 s for a large template with a loose limit, or with tens of thousands of different symbols.
- A template some hundreds of cells across takes about 8 s if masses of places tie.

Most searches need a few tens of MB beyond the grid and the matches. A survey of 4000 by 3000 needs about 0.5 GB, or 2.5 GB with a template of 1024 by 1024.
- **Set a `tolerance` if you'll get many large, inexact matches,** since each difference that a match lists takes 32 bytes.
- **Set `max_matches` if the grid may be mostly ties, or if you accept any score.** Without it, the plain search keeps every placement that qualifies, at about 50 bytes each. It doesn't bound memory if fewer matches exist: the best million for 7 by 7, on a plain 4000 by 3000, take 6 GB.

[SPEED.md](SPEED.md) has the measured times.

## What's proved and what's tested
What's *proved* holds for every input, within the limits given below, and `stet prove` checks it. What's *only tested* has been tried on many inputs, by `stet test --scripts` and the scripts in slow/. Many of those tests use the *model*, a slow search that's written from the spec and abandons nothing (tests/model.tests).

The claims are on the three searches in patches.stet. Each way of making a template is also proved to keep just the cells that aren't masked.

**Proved of every search,** with or without `min_seen_percent`:
- Matches come best first, and there are no more than `max_matches`.
- No two overlap by more than is allowed, or have the same whole rectangle, or the same rectangle around their compared cells. So a symmetric template isn't reported twice at one place. Two matches that overhang the grid can still have the same `area`.
- Each has an allowed orientation, and meets the limit.
- Without `min_seen_percent`, each lies inside the grid. With it, each sees at least that share of its compared cells, and its `area` is the part that's inside.
- None shares a cell with a rectangle in `leave_out`.
- Each has its true score, so neither a masked cell nor `leave_out` affects that. Over numbers, the score has F64's rounding, which is the same however the search was run.
- A match that overhangs, or says that some cells are unseen, has the true `seen` count, and is scored on just the seen cells.
- A search over numbers refuses a template if it compares a NaN or an infinity, or for correlation, if its compared cells are all equal. It refuses no other.
- Every loop ends, though nothing is proved about how soon.

**That nothing is missed is proved of only some searches.** The rule is that a placement that qualifies goes unreported only if:
- it overlaps too much with a match that scores at least as well, or is at the same place as one,
- it shares a cell with a rectangle in `leave_out`, or
- there are already `max_matches` that score at least as well.

| Placements | That none is missed is |
|-|-|
| Whole ones, by mismatches | Proved |
| Whole ones, by squared difference, in a small search | Proved |
| Whole ones, by squared difference, in a larger search | Only tested |
| Whole ones, by correlation | Only tested |
| Those that overhang the grid or have an unseen cell, in any search | Only tested |

A search is small if the grid's cells times the template's are at most 3 million, as with 16 by 16 in a grid of 100 by 100. So a search of a photograph, by either score for numbers, is only tested to miss nothing.

**Where the proofs stop:**
- Counting mismatches is proved for cells of Char and Text. It runs the same code for other cells, such as numbers, but isn't proved for them.
- `Template.new` is proved for Char, Text and F64, `masked` for Char and F64, and `with_wildcard` for Char. Making, cropping and turning a grid are only tested.
- If the template looks the same in several orientations, only one of them is searched, and the proofs cover that one. Telling which look the same is only tested. Over numbers, the others' scores may differ in the last digit.
- The claims share some formulas with the code, so a mistake in one would go unnoticed by the proofs. Those are which way each orientation turns and flips, how a partly seen total is scaled up, and parts of the formula for correlation. They're tested against the model.
- In a hunt, each match's order, orientation and place inside the grid are checked as it's found. What a survey finds is scored again and checked too. If a check failed, another way would take over, so the rules above still hold.
- Nothing proves that a search doesn't panic. Indexes, sums and the ranges of arguments are checked at run time, and a NaN or an out-of-range number for a limit, a tolerance or a percentage panics.

**Only tested:**
- Which of several tied placements is reported, and each match's differing cells. Those, the scores and the choice of matches are compared with the model. Random grids go through the plain search, a hunt, a hunt that gives up and hands over, and a survey.
- Leaving places out doesn't change the other matches' differing cells.
- Under correlation, a copy with up to a fifth of its cells damaged lists just those, and so does a partly erased shape. A copy that's within the tolerance at some brightness lists none.
- Early abandonment never changes the results, even with extreme, missing or nearly equal numbers. slow/patchwork.sh tries that on 30,000 large grids, on 1,500 of them with `min_seen_percent`, on 3,000 with `leave_out`, and on 750 by mismatches.
- With `min_seen_percent`, surrounding a grid of numbers with NaNs only shifts what's found.
- The margins for rounding, in the bounds by which a search over numbers abandons placements. They're worked out by hand. Each step of a bound is compared with the same step in double precision, or for a survey with plain sums and scores, and most have to leave room to spare. slow/margins.sh shrinks 47 margins in turn, and checks that a test notices each. That guards the margins against a change, and doesn't show that they're enough for every grid.
- Brightness and contrast don't affect a correlation, beyond rounding.
- The full-size searches in bench/load return what they did before the package was tuned, or for the `partly_seen` and `left_out` ones, when they were added (test/load.sh). The `surveys` and `lower_limit` ones return what they did before they were made quicker, within a time limit (test/time_limits.sh), and slow/drawn_surveys.sh times some 200 more like them.
