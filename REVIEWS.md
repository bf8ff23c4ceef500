# Reviews
The five bugs below have since been fixed, and so has the question about a copy that's within the tolerance. The owner settled the other questions as the package behaved.

## 2027-01-08, at 4a41061
Times are from an optimized build on 4 cores, in all eight orientations. "The photograph" is `photograph()` in bench/load/scenery.stet, and "the selection" is its 128 by 128 cells at (300, 300).

### What I tried
- All three searches against a new brute-force model, on about 60,000 small and 2,400 large drawn cases. They mixed masks, symmetry, ties, planted and overhanging copies, missing cells, empty grids and every option. The model agreed, except in 18 cases, where the first difference was 1 in a correlation's 12th place.
- Copies with known damage and noise, under correlation.
- Limits and left-out rectangles of 2^56, text with emoji and CRLF, cells of u8, Bool and `Int?`, and one core against four.
- Times for 14 kinds of picture, up to 4000 by 3000, changing one argument at a time.

### Bugs
**1. Correlation lists the intact cells of a partly erased shape, and not the erased ones.** With `#` for 100 and `.` for 0, search upright with limit 0.5:
```text
template   grid
.....      .....
..#..      ..#..
.###.      ..#..
..#..      .....
.....      .....
```
- Right: the differences are (1, 2), (3, 2) and (2, 3), as squared difference says. The other 22 cells equal the template's, and README.md says that a copy with up to a fifth of its cells damaged lists just those.
- Got: one match, with score 0.59, whose differences are (2, 1) and (2, 2). Those are the two cells of the shape that survived.
- Likewise, template `#...#.....` on grid `#.........` lists column 0, and not column 4. The fit in NOTES.md allows both answers, so it and README.md disagree.

**2. On a plain background, leaving out a selection makes a search a thousand times slower.** Take a 4000 by 3000 grid that's 255 everywhere but for the selection, in its own place. Search for the selection by squared difference, with an infinite limit and `max_matches: 1`, and leave out its rectangle.
- Right: (0, 0), in a few seconds at most. The ticket says that leaving out a selection shouldn't make a large search noticeably slower, and without `leave_out` this one takes 0.05 to 0.11 s.
- Got: that match, after 73 s. At 1920 by 1080, it goes from 6 ms to 6.7 s.
- Asking for more matches than there are copies is slow too. Make the background a gradient, with `F64(y / 16)` in row y, and leave nothing out. By correlation with limit -1, the best 1 takes 0.02 s, and the best 10 take 165 s. README.md warns only of "seconds for a few million cells".

**3. A template of 1025 by 1025 takes five minutes, where 1024 by 1024 takes two seconds.** Take the photograph's top left 2000 by 1500 cells, and cut the template from (300, 300). Search by correlation, with limit -1 and `max_matches: 1`, as one would to find where a crop came from.
- Right: (300, 300) with score 1, in about the 2.3 s that the smaller one takes. SPEC.md speaks of small patterns, but nothing gives a limit on their size.
- Got: that match, after 314 s. With limit 0.9, the times are 0.2 s and 19 s.

### For the owner to decide
- **Should a number that stands for "no data" be so slow?** The best 10 for the selection in the photograph, by correlation, take 0.06 s. With -9999 in each cell below 110 that's right of column 600, they take 20 s, against 0.5 s with NaN. With 9.97e36 in a thousandth of the cells there, they take 47 s, against 0.1 s. README.md doesn't advise using NaN.
- **Should a generous `max_matches` still bound memory?** README.md says to set it if the grid is mostly ties, but that doesn't help if fewer matches exist. In bug 2's grid, the best 10,000 for the 48 by 48 cells at (300, 300), by squared difference, take 23 s and 5.8 GB, for 5,144 matches.
- **May correlation list cells of a copy that's within the tolerance everywhere?** Template `0 10 20 30 40` on grid `1 9 21 29 41`, with tolerance 1.2, lists columns 1 and 3, though no cell is off by more than 1. README.md says that the best fit may be missed only "if many cells are damaged".
- **May one huge cell hide other damage?** Template `0 10 20 30 40 50 60 70` on grid `1 9 20 77 40 50 60 9.97e36`, by correlation, lists only the last cell, and not the 77. That follows from the rule about a billionth of the range in NOTES.md.
- **May two partly seen matches have the same `area`?** `ABA` in `A../.../...`, with no mismatches, 33% seen and 50% overlap, is reported twice with the area 1 by 1 at (0, 0): turned 90 from (0, -2), and upright from (-2, 0). NOTES.md calls those two places, but a viewer would show a symmetric template twice at one.
- **May allowing more orientations lose a match?** For a symmetric template of fractions, I took the score that `[:mirrored]` gave as the limit on squared difference, and allowed all eight. That found nothing in 20 of 200 tries. NOTES.md says that look-alike orientations may differ in the last digit.

## 2027-01-08, second review, at e6710e5
The code is the same as above, so those bugs and questions still stand. Times are taken the same way. The heat map and the tile map are also from bench/load/scenery.stet.

### What I tried
I found no wrong answer.
- Hunts against the plain search, on about 3,900 drawn grids, with templates up to 260 by 260 and 3000 by 9. slow/patchwork.sh stops at 34 by 40.
- 600 searches of parts of the heat map, each repeated a page at a time by `leave_out`, and in three tasks at once. Those over numbers were also repeated with the grid turned or mirrored, and with `min_seen_percent`, surrounded by NaNs.
- 2,160 copies at another brightness and contrast, up to 512 by 512. Each had a correlation of exactly 1, and no differences. In 9,600 bright spots with up to 4 of their 9 cells erased, just those were listed.
- Adding the package to a new program, and testing, proving and releasing that, with records and variants for cells.
- The tests as Wasm. They pass, but for core/suppression.tests:58, which runs out of time. I stopped the JavaScript run after 200 s.
- About 120 timings, many with `min_seen_percent`, and others with high overlap, 100,000 rectangles left out, or a grid of one row or column.

### Bugs
**4. With `min_seen_percent`, counting mismatches takes two minutes in a 512 by 512 map.** Take the tile map's top left 512 by 512 cells, and cut a 256 by 256 template from (100, 100). Search with limit 65,536, `max_matches: 1` and `min_seen_percent: 25`, as one would to line up a piece of a map that may hang over the edge.
- Right: (100, 100) with score 0, in seconds. Squared difference does the same search in 6.8 s, with each tile as `F64(Int(tile))`. Without the option, counting takes 0.16 s.
- Got: that match, after 112 s. At 50% it takes 53 s, against 3.4 s by squared difference.
- In the whole tile map, the best match for the 128 by 128 cells at (300, 300) takes 54 s at 50%, and 2.8 s without the option.

**5. With `min_seen_percent`, correlation can be over a thousand times slower.** Take the photograph's top left 2000 by 1500 cells, and cut a 512 by 512 template from (300, 300). Search with limit -1, `max_matches: 1` and `min_seen_percent: 75`.
- Right: (300, 300) with score 1, in seconds. That's found in 0.05 s without the option, and no partly seen place can outrank a perfect whole one. README.md says that the time grows with the template, but the longest that it gives is 4 s.
- Got: that match, after 92 s.
- Sizes from README.md's table are slow too. In the heat map, every match for the 128 by 128 cells at (300, 300), with limit 0.8, takes 0.04 s for 81 matches. At 75% it takes 26 s for 92, and 58 s with 1% of the readings missing.

### For the owner to decide
- **May one missing reading make a perfect match?** The template is 11 by 11 cells of 20, with 100 in the middle. The grid is 30 by 11 cells of 20, with 99 at (5, 5) and a NaN at (20, 5). By squared difference at 99% seen, the plain area around the NaN comes first, with score 0, and the real hot spot is second, with 1. That's the ticket's formula, but it was meant to make hiding cells earn nothing, and README.md warns only of low percentages.
- **Should a left-out rectangle be able to start left of the grid, or above it?** The ticket says that it may lie beyond the grid, and that this isn't an error, but a `Rect` can't have a negative x or y. `ABC` in `BC..AB` at 66% has a match at (-1, 0), and making a `Rect` from that `corner` panics in the caller. So would padding a selection at the left edge.
- **Should an upright copy be reported as upright, if only its masked margin is lopsided?** `ABA?` in `.ABA.`, with the `?` masked, is reported as turned 180 at (0, 0), and not upright at (1, 0). That follows the rule on ties, but such a selection finds itself turned and with another `area`.
- **Should tiny numbers be able to hide an exact copy?** Take template `1 5 2` and grid `9 1 5 2`, both times 1e-170, as in a map of likelihoods. Squared difference with limit 0 gives only (0, 0), with score 0 and all three cells differing, and suppresses the copy at (1, 0). README.md speaks of overflow, but not of underflow.
- **Should `with_wildcard` refuse a NaN, or mask it?** Template `1 NaN 3`, with NaN as its wildcard, finds nothing in `1 2 3` with no mismatches allowed, and nothing fails. NOTES.md says so, but README.md doesn't.
