import patches { Difference, Grid, Template, find_by_correlation }
import random { Rng }
import ./helpers { row, scores, upright }

const peak = [1.0, 2.0, 7.0, 4.0, 3.0]

test "a copy scores exactly 1 at any brightness and contrast" {
  (gain, offset) =
    each((1.0, 0.0), (0.1, 0.3), (3.0, 1e15), (1e-200, 0.0), (5e-324, 0.0), (1e200, -1e201))
  grid = row(List.filled(20, offset) + peak.map(value => value * gain + offset))
  matches = find_by_correlation(grid, Template<F64>.new(row(copy peak[..])), 1.0)
  expect scores(matches) == [(20, 1.0)]
  expect matches[0].differences == []
}

test "values may span the whole range of floats" {
  extremes = row([-F64.max_value(), F64.max_value(), 0.0, 0.0])
  plain = row([0.0, 2.0, 1.0, 1.0])
  expect scores(find_by_correlation(extremes, Template<F64>.new(plain), 1.0)) == [(0, 1.0)]
  expect scores(find_by_correlation(plain, Template<F64>.new(extremes), 1.0)) == [(0, 1.0)]
}

test "a negative image scores -1" {
  template = Template<F64>.new(row(copy peak[..]))
  grid = row(peak.map(value => 9.0 - value))
  expect scores(find_by_correlation(grid, template, -1.0, upright)) == [(0, -1.0)]
  expect find_by_correlation(grid, template, -0.99, upright) == []
}

test "a flat place, or one that compares a missing value, has no score" {
  grid = row([0.1, 0.1, each(0.1, F64.nan(), F64.infinity(), -F64.infinity()), 0.1, 0.1])
  expect find_by_correlation(grid, Template<F64>.new(row(copy peak[..])), each(-1.0, 0.5)) == []
}

test "a flat template is refused, even if its masked cells vary" {
  template = Template<F64>.with_wildcard(row([0.1, 9.0, 0.1, 0.1]), 9.0)
  expect find_by_correlation(row(copy peak[..]), template, 0.5) fails :flat
  expect find_by_correlation(row([]), Template<F64>.new(row([F64.nan()])), 0.5) fails :not_finite(
    0,
    0,
  )
}

test "a dim, turned copy names its one damaged cell" {
  pattern = Grid<F64>.from_rows([[10.0, 20.0, 90.0], [40.0, 80.0, 60.0], [70.0, 50.0, 30.0]])
  grid = Grid<F64>.from_rows([[7.5, 4.5, 1.5], [5.5, 8.5, 3.5], [3.5, 6.5, 9.5]])
  [found] = find_by_correlation(grid, Template<F64>.new(pattern), 0.9) else panic("one match")
  expect found.orientation == :turned_90
  expect found.differences == [Difference { x: 2, y: 1, template_x: 1, template_y: 0 }]
}

test "a hot spot that has cooled is the one cell that differs" {
  pattern = Grid<F64>.from_rows([[1.0, 2.0, 3.0], [4.0, 50.0, 5.0], [6.0, 7.0, 8.0]])
  grid = Grid<F64>.from_rows([[1.0, 2.0, 3.0], [4.0, 30.0, 5.0], [6.0, 7.0, 8.0]])
  [found] = find_by_correlation(grid, Template<F64>.new(pattern), 0.9) else panic("one match")
  expect found.differences == [Difference { x: 1, y: 1, template_x: 1, template_y: 1 }]
}

type Look = even | two_tone | long_tailed | hot_spot | cold_spot

fn Look.value(self, at: Size, edit rng: Rng) -> F64 {
  spot = 900.0 * F64(0.3).powi(at) + rng.float()
  match self {
    :even => 255.0 * rng.float()
    :two_tone => 100.0 * F64(at % 2)
    :long_tailed => 10.0 * (8.0 * rng.float()).exp()
    :hot_spot => spot
    :cold_spot => -spot
  }
}

test "a copy with a few damaged cells lists just those, whichever they are" {
  set_time_limit(120s)
  var rng = random.new(1)
  (look, count, tolerance) = (each(Look.all), each(9, 25, 100), each(0.0, 0.01))
  for first in 0..9 {
    values = List.filled_by(count, at => look.value(at, edit rng))
    var cells = values.map(value => 3.0 * value - 70.0 + 0.01 * tolerance * rng.float())
    var damaged = [first] + List.filled_by(rng.below(count / 5), _ => rng.below(count))
    for at in damaged { cells[at] += [-700.0, -30.0, 2.0, 400.0][rng.below(4)] }
    damaged.sort()
    damaged.dedup()

    matches =
      find_by_correlation(row(cells), Template<F64>.new(row(values)), -1.0, upright, tolerance)
    expect matches[0].differences.map(cell => Int(cell.x)) == damaged
  }
}
