// Asks about one placement, by putting it in every lane.
fn is_ruled_out(found: [F64], min_correlation: F64) -> Bool {
  bound = Bound.new([-3.0, 3.0, -1.0, 1.0], 20.0)
  window = found.flat_map(value => List.filled(lanes, value))
  offsets = List<Size>.filled_by(found.size, i => i * lanes)
  bound.rules_out(window, offsets, min_correlation)
}

test "a placement is ruled out just above its correlation, and not at it" {
  // The correlation is 16 / 20.
  found = [-3.0, 1.0, -1.0, 3.0].map(value => value + 1e9)
  expect not is_ruled_out(found, 0.8)
  expect is_ruled_out(found, 0.800001)
}

test "negative, flat and missing placements are ruled out" {
  expect is_ruled_out([3.0, -3.0, 1.0, -1.0], 0.1)
  expect is_ruled_out([5.0, 5.0, 5.0, 5.0], 0.1)
  expect is_ruled_out([-3.0, 3.0, F64.nan(), 1.0], 0.1)
  expect not is_ruled_out([3.0, -3.0, 1.0, -1.0], 0.0)
}

test "a copy is never ruled out, at any magnitude" {
  unit = F64(1).ldexp(each(-1074..1022))
  expect not is_ruled_out([-3.0, 3.0, -1.0, 1.0].map(value => value * unit), 1.0)
}
