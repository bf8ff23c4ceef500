import patches {
  Difference, Grid, Match, Options, SeenPercent, Template, find_by_squared_difference,
}

fn row(take cells: List<F64>) -> Grid<F64> { Grid<F64>.new(cells.size, 1, cells) }

fn upright(min_seen_percent: SeenPercent) -> Options {
  Options { orientations: [:upright], min_seen_percent }
}

// Each match's corner, seen count and score.
fn places(matches: [Match]) -> List<(Int, Int, Size, F64)> {
  matches.map(found => (found.corner.x, found.corner.y, found.seen, found.score))
}

test "a missing reading is passed over, and the total is scaled up" {
  grid = row([1.0, each(F64.nan(), F64.infinity(), -F64.infinity()), 3.0, 7.0])
  template = Template<F64>.new(row([1.0, 2.0, 3.0, 4.0]))
  matches = find_by_squared_difference(grid, template, 12.0, upright(75))
  expect places(matches) == [(0, 0, 3, 12.0)]
  expect matches[0].differences == [Difference { x: 3, y: 0, template_x: 3, template_y: 0 }]
  expect find_by_squared_difference(grid, template, 11.0, upright(75)) == []
  expect find_by_squared_difference(grid, template, 12.0, upright(76)) == []
}

test "a total that overflows once it's scaled up is no score" {
  zeros = Template<F64>.new(row([0.0, 0.0, 0.0, 0.0]))
  (large, gap, any) = (1e154, F64.nan(), F64.infinity())
  expect find_by_squared_difference(row([large, gap, gap, 0.0]), zeros, any, upright(50)) == []
  expect find_by_squared_difference(row([large, gap, 0.0, 0.0]), zeros, any, upright(75)).size == 1
}

test "a template still can't compare a missing value" {
  template = Template<F64>.new(row([1.0, F64.nan()]))
  expect find_by_squared_difference(row([1.0]), template, 0.0, upright(50)) fails :not_finite(1, 0)
}
