// Takes brightness and contrast out of a set of numbers.

// Maps the lowest of some numbers to level 0, and the highest to level 1. Squares of levels can't
// overflow, however large or small the numbers are. A level is NaN if all the numbers are equal, or
// if its own number isn't finite.
pub data Scale { factor: F64, low: F64, range: F64 }

pub inline fn Scale.between(low: F64, high: F64) -> Scale {
  factor = if (high - low).is_finite() { 1.0 } else { 0.5 }
  Scale { factor, low: low * factor, range: high * factor - low * factor }
}

pub fn Scale.of(values: [F64]) -> Scale {
  var low = F64.infinity(), high = -F64.infinity()
  for value in values { (low, high) = (min(low, value), max(high, value)) }
  Scale.between(low, high)
}

pub inline fn Scale.level(self, value: F64) -> F64 { (value * @factor - @low) / @range }

// Returns the indexes of the values, from the lowest value to the highest.
pub fn ascending(values: [F64]) -> List<Size> {
  List<Size>.filled_by(values.size, i => i).sorted_by(i => values[i])
}

// A level that's off by less than this is put down to rounding.
const rounding = 1e-9

// Says which of the found values are more than `tolerance` away from the template's, once the
// template has been given their brightness and contrast. `levels` are the template's, and `order`
// is `ascending(levels)`. The values have to be finite, and not all equal.
//
// The fit uses medians. With least squares, one damaged cell would make all the others differ too.
pub fn which_differ(levels: [F64], order: [Size], found: [F64], tolerance: F64) -> List<Bool> {
  require found.size == levels.size, order.size == levels.size

  scale = Scale.of(found)
  found_levels = found.map(value => scale.level(value))

  // Contrast can fade to nothing, but a negative image isn't the same picture.
  gain = max(median_slope(levels, order, found_levels), 0.0)
  offsets = List.filled_by(found.size, i => found_levels[i] - gain * levels[i])
  brightness = offsets.sorted_by(offset => offset)[offsets.size / 2]
  allowed = tolerance * scale.factor / scale.range + rounding
  offsets.map(offset => (offset - brightness).abs() > allowed)
}

data Slope { value: F64, weight: F64 }

// Pairs each cell in the template's darker half with one in its brighter half. A pair counts for as
// much as its two levels differ, since a slope between nearly equal ones is mostly noise.
fn median_slope(levels: [F64], order: [Size], found_levels: [F64]) -> F64 {
  half = order.size / 2
  var slopes = List<Slope>(), total = 0.0
  for i in half..order.size {
    (dark, bright) = (order[i - half], order[i])
    weight = levels[bright] - levels[dark]
    if weight == 0.0 { continue }
    slopes.push(Slope { value: (found_levels[bright] - found_levels[dark]) / weight, weight })
    total += weight
  }

  slopes.sort_by(slope => slope.value)
  var passed = 0.0
  for slope in slopes {
    passed += slope.weight
    if passed >= total / 2.0 { return slope.value }
  }

  panic("a template that isn't flat has a pair of cells that differ")
}
