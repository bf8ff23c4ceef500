fn differing(template: [F64], found: [F64], tolerance: F64 = 0.0) -> List<Size> {
  scale = Scale.of(template)
  levels = template.map(value => scale.level(value))
  differs = which_differ(levels, ascending(levels), found, tolerance)
  List<Size>.filled_by(found.size, i => i).filter(i => differs[i])
}

test "levels run from 0 to 1 at any magnitude" {
  unit = each(5e-324, 1.0, F64.max_value())
  values = [0.0, -unit, unit]
  expect values.map(value => Scale.of(values).level(value)) == [0.5, 0.0, 1.0]
}

const ramp = [3.0, 1.0, 4.0, 9.0, 5.0, 7.0, 2.0, 6.0, 8.0]

test "a damaged cell is the only one that differs, whatever the brightness and contrast" {
  (gain, offset) = (each(0.1, 1.0, 300.0), each(-7.3, 0.0, 1000.0))
  var found = ramp.map(value => value * gain + offset)
  expect differing(ramp, found) == []

  damaged = each(0..ramp.size)
  found[damaged] += gain * each(-50.0, 0.01, 2.0)
  expect differing(ramp, found) == [damaged]
}

test "the tolerance is in the grid's units" {
  var found = ramp.map(value => value * 10.0)
  found[2] += 3.0
  expect differing(ramp, found, 3.0) == []
  expect differing(ramp, found, 2.9) == [2]
  expect differing(ramp, found, F64.infinity()) == []
}

test "noise in a template's faint tails doesn't upset the fit" {
  peak = [1e-30, 2e-30, 3e-30, 4e-30, 5e-30, 6e-30, 0.5, 1.0]
  expect differing(peak, [0.01, 0.01, 0.01, 0.0, -0.01, -0.01, 5.0, 10.0], 0.05) == []
}

test "a negative image differs" { expect differing([1.0, 2.0, 3.0], [3.0, 2.0, 1.0]) == [0, 2] }
