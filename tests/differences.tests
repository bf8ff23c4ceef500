// Which cells correlation lists, for shapes that are partly erased and copies that are only noisy.

import patches { Grid, Options, Template, find_by_correlation }

const upright = Options { orientations: [:upright] }

// A slash separates rows. `#` is 100, `?` is missing, and `.` is 0.
fn drawing(text: Str) -> Grid<F64> {
  patches.text_grid(text.replace("/", "\n")).map(cell => match cell {
    '#' => 100.0
    '?' => F64.nan()
    else => 0.0
  })
}

// Returns the differences of the one match, which has to be at (0, 0).
fn listed(
  pattern: Grid<F64>,
  grid: Grid<F64>,
  limit: F64,
  tolerance: F64 = 0.0,
  options: Options = upright,
) -> List<(Int, Int)> {
  matches = find_by_correlation(grid, Template<F64>.new(pattern), limit, options, tolerance)
  expect matches.map(found => (found.corner.x, found.corner.y)) == [(0, 0)]
  matches[0].differences.map(cell => (Int(cell.x), Int(cell.y)))
}

test "a cross that's mostly erased lists its erased cells" {
  cross = drawing("...../..#../.###./..#../.....")
  expect listed(cross, drawing("...../..#../..#../...../....."), 0.5) == [(1, 2), (3, 2), (2, 3)]
}

test "so does a pair of dots, even if a cell is unseen" {
  dots = drawing("#...#.....")
  expect listed(dots, drawing("#........."), 0.5) == [(4, 0)]

  partly = Options { ..upright, min_seen_percent: 90 }
  expect listed(dots, drawing("#........?"), 0.5, 0.0, partly) == [(4, 0)]
}

fn dark_box(rows: Size, ink: F64, paper: F64) -> Grid<F64> {
  Grid<F64>.filled_by(24, 24, (x, y) => if 7 <= x < 17 and 7 <= y < 7 + rows { ink } else { paper })
}

test "so does a dark square of which one dim row is left" {
  expect listed(dark_box(10, 0.0, 200.0), dark_box(1, 20.0, 120.0), -1.0, each(0.0, 5.0))
    == List.filled_by(90, i => (7 + i % 10, 8 + i / 10))
}
