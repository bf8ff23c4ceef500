import patches { Grid, Match, Options, Rect, Template, find_by_squared_difference }
import random
import ./helpers { differing_cells, row, scores, upright }

test "a total that equals the limit qualifies" {
  grid = row([1.0, 4.0, 50.0, 1.5, 2.0])
  template = Template<F64>.new(row([1.0, 2.0]))
  expect scores(find_by_squared_difference(grid, template, 4.0)) == [(3, 0.25), (0, 4.0)]
  expect scores(find_by_squared_difference(grid, template, 3.99)) == [(3, 0.25)]
}

test "the tolerance hides small differences, and doesn't change the score" {
  template = Template<F64>.new(row([1.0, 2.0, 3.0]))
  matches = find_by_squared_difference(row([1.5, 2.0, 5.0]), template, 9.0, tolerance: 0.5)
  expect scores(matches) == [(0, 4.25)]
  expect matches[0].differences.map(cell => cell.x) == [2]
}

test "a place that compares a missing or enormous value has no score" {
  grid = row([1.0, each(F64.nan(), F64.infinity(), -1e200), 1.0, 3.0])
  template = Template<F64>.new(row([1.0, 2.0]))
  expect scores(find_by_squared_difference(grid, template, F64.infinity(), upright)) == [(2, 1.0)]
}

test "a template may hold a missing value only under its mask" {
  pattern = row([1.0, each(F64.nan(), F64.infinity())])
  grid = row([1.0, 7.0])
  expect find_by_squared_difference(grid, Template<F64>.new(pattern), 1.0) fails :not_finite(1, 0)
  masked = Template<F64>.masked(pattern, pattern.map(value => not value.is_finite()))
  expect scores(find_by_squared_difference(grid, masked, 1.0)) == [(0, 0.0)]
}

test "the best place is found in a large grid that has a few wild readings" {
  set_time_limit(120s)

  // The template is colder than any of the grid, which is coldest along row 300.
  var rng = random.new(1)
  grid = Grid<F64>.filled_by(80, 800, (x, y) => {
    if (x + 80 * y) % 201 == 0 { 9999.0 } else { 20.0 + F64((y - 300).abs()) / 10.0 + rng.float() }
  })

  template = Template<F64>.new(Grid<F64>.filled_by(8, 8, (x, _) => 15.0 + F64(x % 2)))
  valley = grid.crop(Rect { x: 0, y: 292, width: 80, height: 16 })
  best = Options { max_matches: 1 }
  expect scores(find_by_squared_difference(grid, template, F64.infinity(), best))
    == scores(find_by_squared_difference(valley, template, F64.infinity(), best))
}

test "a block of the lowest float, which often stands for no data, is found in a large grid" {
  set_time_limit(120s)
  var rng = random.new(1)
  grid = Grid<F64>.filled_by(16, 6012, (x, y) => {
    if 5 <= x < 13 and 20 <= y < 28 { -F64.max_value() } else { rng.float() }
  })

  template = Template<F64>.new(grid.crop(Rect { x: 5, y: 20, width: 8, height: 8 }))
  expect scores(find_by_squared_difference(grid, template, 0.0)) == [(5, 0.0)]
}

fn copies_at_scale(unit: F64) -> List<Match> {
  grid = row([9.0, 1.0, 5.0, 2.0]).map(value => value * unit)
  pattern = row([1.0, 5.0, 2.0]).map(value => value * unit)
  find_by_squared_difference(grid, Template<F64>.new(pattern), 0.0, upright)
}

test "differences whose squares underflow can make another place the perfect match" {
  (small, tiny) = (copies_at_scale(1e-150), copies_at_scale(1e-170))
  expect scores(small) == [(1, 0.0)] and small[0].differences == []
  expect scores(tiny) == [(0, 0.0)] and differing_cells(tiny[0]) == [(0, 0), (1, 0), (2, 0)]
}
