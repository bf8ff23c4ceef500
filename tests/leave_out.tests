import patches {
  Difference, Grid, Options, Orientation, Rect, Template, find_by_correlation,
  find_by_squared_difference,
}
import random
import ./helpers { corners, find_in_text, row, upright }

fn rect(width: Size, height: Size, x: Size, y: Size) -> Rect { Rect { x, y, width, height } }

fn without(take leave_out: List<Rect>) -> Options { Options { ..upright, leave_out } }

fn pairs(options: Options) -> List<(Int, Int)> {
  corners(find_in_text("AB.AB.AB", "AB", 0, options))
}

test "a match that's left out doesn't count toward the limit" {
  expect pairs(without([rect(2, 1, 0, 0)])) == [(3, 0), (6, 0)]
  expect pairs(Options { ..without([rect(2, 1, 0, 0)]), max_matches: 1 }) == [(3, 0)]
  expect pairs(without([rect(8, 1, 0, 0)])) == []
}

test "a rectangle that's beside the matches, empty or far away leaves out nothing" {
  far = 1 << 56
  harmless = [
    rect(1, 1, 2, 0),
    rect(0, 1, 4, 0),
    rect(8, 0, 0, 0),
    rect(5, 5, 20, 20),
    rect(far, far, far, far),
  ]

  expect pairs(without([each(harmless)])) == [(0, 0), (3, 0), (6, 0)]
}

test "one shared cell is enough to leave a match out, whatever overlap is allowed" {
  expect pairs(Options { ..without([rect(1, 1, 4, 0)]), max_overlap_percent: each(0, 100) })
    == [(0, 0), (6, 0)]
  expect pairs(without([rect(50, 50, 7, 0), rect(1, 1, 1, 0)])) == [(3, 0)]
}

test "a turned match is left out by its rectangle as it lies" {
  (grid, options) = ("AB.A\n...B", Options { leave_out: [rect(1, 1, 3, 1)] })
  expect find_in_text(grid, "AB", 0, options).map(found => (found.area, found.orientation))
    == [(rect(2, 1, 0, 0), Orientation.upright)]
  expect find_in_text(grid, "AB", 0, Options { leave_out: [rect(1, 1, 0, 1)] })
      .map(found => (found.area, found.orientation))
    == [(rect(2, 1, 0, 0), Orientation.upright), (rect(1, 2, 3, 0), Orientation.turned_90)]
}

test "a match is left out even if the cell that it shares is masked" {
  expect corners(find_in_text("AB.AB.", "AB?", 0, without([rect(1, 1, 2, 0)]))) == [(3, 0)]
}

test "a match that overhangs is left out, even by a cell that's beyond the edge" {
  cases = [(0, 4), (6, -1)]
  (x, remaining) = each(cases)
  matches = find_in_text("BC..AB", "ABC", 0, Options {
    ..without([rect(1, 1, x, 0)]),
    min_seen_percent: 66,
  })

  expect corners(matches) == [(remaining, 0)] and matches[0].seen == 2
}

test "a match that's left out suppresses nothing" {
  expect corners(find_in_text("AAA", "AA", 0, without([]))) == [(0, 0)]
  expect corners(find_in_text("AAA", "AA", 0, without([rect(1, 1, 0, 0)]))) == [(1, 0)]
}

fn best_elsewhere() -> Options { Options { ..without([rect(3, 1, 0, 0)]), max_matches: 1 } }

test "the best squared difference elsewhere is found" {
  grid = row([1.0, 2.0, 3.0, 50.0, 1.0, 2.0, 4.0, 50.0, 1.0, 2.0, 5.0])
  template = Template<F64>.new(row([1.0, 2.0, 3.0]))
  matches = find_by_squared_difference(grid, template, 10.0, best_elsewhere())
  expect corners(matches) == [(4, 0)] and matches[0].score == 1.0
  expect matches[0].differences == [Difference { x: 6, y: 0, template_x: 2, template_y: 0 }]
}

test "the best correlation elsewhere is found" {
  grid = row([1.0, 5.0, 2.0, 0.0, 110.0, 150.0, 120.0])
  template = Template<F64>.new(row([1.0, 5.0, 2.0]))
  matches = find_by_correlation(grid, template, 0.9, best_elsewhere())
  expect corners(matches) == [(4, 0)] and matches[0].score == 1.0
  expect matches[0].differences == []
}

test "a large search gives the next five copies when the first three are left out" {
  set_time_limit(120s)
  var rng = random.new(1)
  var cells = List.filled_by(400 * 300, _ => rng.float())
  pattern = Grid<F64>.filled_by(24, 24, (_, _) => rng.float())
  for x in 10..=280 by 30 {
    for i, value in pattern.cells { cells[(100 + i / 24) * 400 + x + i % 24] = value }
  }

  (grid, template) = (Grid<F64>.new(400, 300, cells), Template<F64>.new(pattern))
  options = Options { max_matches: 5, leave_out: [rect(84, 24, 10, 100)] }
  matches = if each(true, false) {
    find_by_squared_difference(grid, template, 0.0, options)
  } else {
    find_by_correlation(grid, template, 0.999, options)
  }

  expect corners(matches) == [(100, 100), (130, 100), (160, 100), (190, 100), (220, 100)]
  expect matches.all(found => found.orientation is :upright)
}
