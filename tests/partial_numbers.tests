import patches {
  Difference, Grid, Options, SeenPercent, Template, find_by_correlation, find_by_squared_difference,
}
import random
import ./helpers { row, summaries, upright_seeing }

test "a missing reading is passed over, and the total is scaled up" {
  grid = row([1.0, each(F64.nan(), F64.infinity(), -F64.infinity()), 3.0, 7.0])
  template = Template<F64>.new(row([1.0, 2.0, 3.0, 4.0]))
  matches = find_by_squared_difference(grid, template, 12.0, upright_seeing(75))
  expect summaries(matches) == ["0,0 upright: 3 seen, 12"]
  expect matches[0].differences == [Difference { x: 3, y: 0, template_x: 3, template_y: 0 }]
  expect find_by_squared_difference(grid, template, 11.0, upright_seeing(75)) == []
  expect find_by_squared_difference(grid, template, 12.0, upright_seeing(76)) == []
}

test "a total that overflows once it's scaled up is no score" {
  zeros = Template<F64>.new(row([0.0, 0.0, 0.0, 0.0]))
  (large, gap, any) = (1e154, F64.nan(), F64.infinity())
  expect find_by_squared_difference(row([large, gap, gap, 0.0]), zeros, any, upright_seeing(50))
    == []
  expect find_by_squared_difference(
    row([large, gap, 0.0, 0.0]),
    zeros,
    any,
    upright_seeing(75),
  ).size == 1
}

test "a template can't compare a missing value, even if places may be partly seen" {
  template = Template<F64>.new(row([1.0, F64.nan()]))
  expect find_by_squared_difference(
    row([1.0]),
    template,
    0.0,
    upright_seeing(50),
  ) fails :not_finite(1, 0)
}

test "a correlation is of the seen cells alone" {
  grid = row([12.0, 20.0, F64.infinity(), 18.0])
  template = Template<F64>.new(row([1.0, 5.0, 2.0, 4.0]))
  matches = find_by_correlation(grid, template, -1.0, upright_seeing(75))
  expect summaries(matches) == ["0,0 upright: 3 seen, 1"]
  expect matches[0].differences == []
}

test "there's no correlation if the seen cells are all equal, in the template or in the grid" {
  spike = Template<F64>.new(row([3.0, 3.0, 9.0, 3.0]))
  expect find_by_correlation(
    row([12.0, 20.0, F64.infinity(), 18.0]),
    spike,
    -1.0,
    upright_seeing(75),
  ) == []
  expect find_by_correlation(row([5.0, F64.nan(), 5.0, 5.0]), spike, -1.0, upright_seeing(75)) == []
  flat = Template<F64>.new(row([3.0, 3.0]))
  expect find_by_correlation(row([1.0]), flat, -1.0, upright_seeing(50)) fails :flat
}

test "an unseen cell of the template doesn't drown out the rest, however large it is" {
  template = Template<F64>.new(row([1.0, 5.0, each(1e9, 1e300, -F64.max_value()), 4.0]))
  matches =
    find_by_correlation(row([12.0, 20.0, F64.nan(), 18.0]), template, 1.0, upright_seeing(75))
  expect summaries(matches) == ["0,0 upright: 3 seen, 1"]
  expect matches[0].differences == []
}

test "ten copies are all found, though nine have missing readings" {
  set_time_limit(120s)
  var rng = random.new(1)
  var cells = List.filled_by(400 * 300, _ => rng.float())
  pattern = Grid<F64>.filled_by(24, 24, (_, _) => rng.float())
  corners = List.filled_by(10, i => (7 + 90 * (i % 4), 11 + 100 * (i / 4)))
  intact = corners[6]
  for (x, y) in corners {
    gaps = rng.sample(List.filled_by(576, i => i), if (x, y) == intact { 0 } else { 6 })
    for i, value in pattern.cells {
      cells[(y + i / 24) * 400 + x + i % 24] = if gaps.has(i) { F64.nan() } else { value }
    }
  }

  percents: [SeenPercent?; 3] = [75, 99, none]
  options = Options { min_seen_percent: each(percents) }
  var expected: List<Text> = ["{intact.0},{intact.1} upright: 576 seen, 1"]
  for (x, y) in corners {
    if options.min_seen_percent == 75 and (x, y) != intact {
      expected.push("{x},{y} upright: 570 seen, 1")
    }
  }

  (grid, template) = (Grid<F64>.new(400, 300, cells), Template<F64>.new(pattern))
  expect summaries(find_by_correlation(grid, template, 0.999, options)) == expected
}

test "a missing reading that hides the template's only feature makes a perfect match" {
  grid = row([20.0, 99.0, 20.0, 20.0, F64.nan(), 20.0])
  spot = Template<F64>.new(row([20.0, 100.0, 20.0]))
  partly = Options { ..upright_seeing(66), max_matches: 2 }
  expect summaries(find_by_squared_difference(grid, spot, F64.infinity(), partly))
    == ["3,0 upright: 2 seen, 0", "0,0 upright: 3 seen, 1"]

  wholly = Options { ..partly, min_seen_percent: none }
  expect summaries(find_by_squared_difference(grid, spot, F64.infinity(), wholly))
    == ["0,0 upright: 3 seen, 1"]
}
