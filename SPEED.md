# Measured times
[README.md](README.md#speed-and-memory) says how a search is run, and what memory it needs. To repeat a table, build bench/load/main.stet with `stet build`, and run it with the argument that's given here.

## The usual searches
These times are from `photo`, `heat` and `tiles`, with AVX-512, in all eight orientations. Each is the range for one search: over whole and masked templates, both scores, and the best 10 or a limit that up to 300 places meet.

| Grid | Template | 4 cores | 1 core |
|-|-|-:|-:|
| A photograph, 4000 by 3000 | 16 by 16 | 13 to 60 ms | 40 to 200 ms |
| | 48 by 48 | 40 to 110 ms | 110 to 340 ms |
| | 128 by 128 | 28 to 400 ms | 70 to 1300 ms |
| A heat map with gaps, 2000 by 1500 | 16 by 16 | 5 to 15 ms | 13 to 40 ms |
| | 48 by 48 | 6 to 40 ms | 13 to 90 ms |
| | 128 by 128 | 12 to 110 ms | 19 to 210 ms |
| A tile map, 4096 by 4096, with every match wanted | 5 by 5 to 16 by 16 | 3 to 60 ms | 9 to 100 ms |

## Partly seen patches
With `min_seen_percent`, the placements near an edge or a missing reading are scanned separately, or surveyed if there are many. These are from `partly_seen`, in all eight orientations:

| Grid | Search | 4 cores | 1 core |
|-|-|-:|-:|
| A heat map, 2000 by 1500, with no reading missing | The best 10 for 24 by 24, at 75% | 60 to 110 ms | 120 to 150 ms |
| The same, with 1% missing at random | | 130 to 170 ms | 300 to 400 ms |
| A tile map, 2048 by 2048 | A 9 by 7 room, at 50%, with up to 3 mismatches | 10 ms | 25 ms |

## Leaving places out
`leave_out` itself costs next to nothing, but the next best places may be harder to find than those that were left out. These are from `left_out`, on four cores:

| Search | As usual | Without the best match | Without the best 48 |
|-|-:|-:|-:|
| The best 10 for 48 by 48 in the photograph, with 90% overlap, by squared difference | 22 ms | 27 to 38 ms | 60 ms |
| The same, by correlation | 33 ms | 33 ms | 33 ms |
| The best 10 for 24 by 24 in the heat map, at 75% | 75 ms | 75 ms | 80 ms |
| Every 8 by 8 room in the large tile map | 2 ms | 2 ms | 2 ms |

## Surveys
These are from `surveys`, on four cores.

| Search | Time |
|-|-:|
| A picture of 128 by 128 on a plain 4000 by 3000, left out of its own search | 1 to 1.5 s |
| The best 10 for it on a gradient, by correlation | 2 to 3 s |
| 128 by 128 in the heat map, at 75% | 0.3 to 0.5 s |
| 512 by 512 in a quarter of the photograph, at 75% | 0.5 to 1 s |
| 300 by 300 over a grid of 48 by 48, at 2% | Under 0.1 s |
| Mismatches for 256 by 256 in a tile map of 512 by 512, at 25% | 0.3 to 0.6 s |

## What can take more than five seconds
These times are on four cores, and most were taken outside bench/load. Unless a row says otherwise, they're for the best 10 for 128 by 128, by correlation, in a grid of 4000 by 3000.

| Kind of search | Example | Time |
|-|-|-:|
| A template some hundreds of cells across, with masses of ties | 512 by 512 on a gradient, or a round one on a checked background at 25% | 7 to 8 s |
| Masses of places that score alike to about 10 digits, but whose cells aren't identical | A background of 0.03 x + 0.07 y. Rounded to whole numbers, such a one takes 3 s | 2 minutes |
| | Squared difference, on a plain background with noise of 1e-9 | 1 minute |
| Scattered cells that are vastly larger than the rest | 9.97e36 in a thousandth of the cells. Large areas of -9999 take 2.7 s, against 0.24 s as NaNs | 40 s |
| A template of numbers with over 1,048,576 cells, or one of symbols that large with `min_seen_percent` | The best 1 for 1025 by 1025, in 2000 by 1500 | 5 minutes |
| Counting mismatches with a loose limit, if the grid's cells times the template's are over about 200 billion. It's quick if there are `max_matches` nearly exact copies | The best 10 for 128 by 128 in the whole tile map, at 50%. The best 1 takes 1.3 s | 6 s |
| | The same for 256 by 256, at 25%. The best 1 takes 2.6 s | 16 s |
| Counting mismatches with tens of thousands of different symbols | The heat map's readings, 256 by 256 in 512 by 512, at 25% | 15 s |
| A small template, with so many matches wanted that they cover the grid | The best million for 7 by 7, by squared difference on a plain background | 26 s |
