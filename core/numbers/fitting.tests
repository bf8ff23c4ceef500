import random

fn differing(template: [F64], found: [F64], tolerance: F64 = 0.0) -> List<Size> {
  differs = Shades.new(template).which_differ(found, tolerance)
  List<Size>.filled_by(found.size, i => i).filter(i => differs[i])
}

const ramp = [3.0, 1.0, 4.0, 9.0, 5.0, 7.0, 2.0, 6.0, 8.0]

test "a damaged cell is the only one that differs, whatever the brightness and contrast" {
  (gain, offset) = (each(0.1, 1.0, 300.0), each(-7.3, 0.0, 1000.0))
  var found = ramp.map(value => value * gain + offset)
  expect differing(ramp, found) == []

  damaged = each(0..ramp.size)
  found[damaged] += gain * each(-50.0, 0.01, 2.0)
  expect differing(ramp, found) == [damaged]
}

test "the tolerance is in the grid's units" {
  var found = ramp.map(value => value * 10.0)
  found[2] += 3.0
  expect differing(ramp, found, 3.0) == []
  expect differing(ramp, found, 2.9) == [2]
  expect differing(ramp, found, F64.infinity()) == []
}

test "noise in a template's faint tails doesn't upset the fit" {
  peak = [1e-30, 2e-30, 3e-30, 4e-30, 5e-30, 6e-30, 0.5, 1.0]
  expect differing(peak, [0.01, 0.01, 0.01, 0.0, -0.01, -0.01, 5.0, 10.0], 0.05) == []
}

test "a negative image differs" { expect differing([1.0, 2.0, 3.0], [3.0, 2.0, 1.0]) == [0, 2] }

test "a fit with no contrast isn't taken, though it would suit a plain background" {
  peak = [0.0, 3.0, 1.0, 2.0, 0.0, 3.0, 1.0, 2.0, 100.0]
  expect not differing(peak, [1.2, 1.3, 1.1, 1.4, 1.0, 1.2, 1.3, 1.1, 100.0], 0.5).has(8)
}

// The fit by medians, plainly, with sorts.
fn plain_differing(template: [F64], found: [F64], tolerance: F64) -> List<Size> {
  (wanted_scale, scale) = (plain_scale(template), plain_scale(found))
  levels = template.map(value => wanted_scale.level(value))
  found_levels = found.map(value => scale.level(value))
  indexes = List<Size>.filled_by(found.size, i => i)
  order = indexes.sorted_by(i => levels[i])

  var slopes = List<(F64, F64)>(), total = 0.0
  for i in order.size / 2..order.size {
    (dark, bright) = (order[i - order.size / 2], order[i])
    weight = levels[bright] - levels[dark]
    if weight > 0.0 {
      slopes.push(((found_levels[bright] - found_levels[dark]) / weight, weight))
    }

    total += weight
  }

  var passed = 0.0, gain = 0.0
  for (slope, weight) in slopes.sorted_by(pair => pair.0) {
    (passed, gain) = (passed + weight, max(slope, 0.0))
    if passed >= total / 2.0 { break }
  }

  offsets = indexes.map(i => found_levels[i] - gain * levels[i])
  brightness = offsets.sorted_by(offset => offset)[offsets.size / 2]
  allowed = tolerance * scale.factor / scale.range + 1e-9
  indexes.filter(i => (offsets[i] - brightness).abs() > allowed)
}

fn plain_scale(values: [F64]) -> Scale {
  sorted = values.sorted_by(value => value)
  Scale.between(sorted[0], sorted[sorted.size - 1])
}

test "the fit by medians leaves out the cells that the plain version does" (seed: u64) {
  var rng = random.new(seed)
  kinds = [2, 10, 1000][rng.below(3)]
  template = [-0.0, 1.0] + List.filled_by(rng.below(100), _ => F64(rng.below(kinds)))
  found = template.map(value => 3.0 * value + F64(rng.below(3)))
  tolerance = F64(rng.below(3)) / 2.0
  levels = template.map(value => Scale.of(template).level(value))
  scale = Scale.of(found)
  found_levels = found.map(value => scale.level(value))
  fit = Shades.new(template).median_fit(found_levels, tolerance / scale.range + rounding)
  expect List<Size>
      .filled_by(found.size, i => i)
      .filter(i => not fit.suits(levels[i], found_levels[i]))
    == plain_differing(template, found, tolerance)
}
