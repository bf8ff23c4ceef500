// Takes brightness and contrast out of a set of numbers. The proved scores rest on this.

// Maps the lowest of some numbers to level 0, and the highest to level 1. Squares of levels can't
// overflow, however large or small the numbers are. A level is NaN if all the numbers are equal, or
// if its own number isn't finite.
pub data Scale { factor: F64, low: F64, range: F64 }

// Adding 0 turns -0 into 0, so it doesn't matter which of the two was found to be the lowest.
pub inline fn Scale.between(lowest_value: F64, highest_value: F64) -> Scale {
  (low, high) = (lowest_value + 0.0, highest_value + 0.0)
  factor = if (high - low).is_finite() { 1.0 } else { 0.5 }
  Scale { factor, low: low * factor, range: high * factor - low * factor }
}

// A NaN among the values has a NaN for its level.
pub simd fn Scale.of(values: [F64]) -> Scale {
  claim identical(result, scale_of(values))

  var lows = [F64.infinity(); 8], highs = [-F64.infinity(); 8]
  whole = values.size - values.size % 8
  for chunk in 0..whole / 8 {
    invariant every i in 0..8 * chunk { not (values[i] < lows[i % 8] or values[i] > highs[i % 8]) }
    invariant every k in 0..8 {
      lows[k] >= lowest(values, values.size) and highs[k] <= highest(values, values.size)
    }

    part = values[8 * chunk..8 * chunk + 8]
    for k in 0..8 {
      lows[k] = if part[k] < lows[k] { part[k] } else { lows[k] }
      highs[k] = if part[k] > highs[k] { part[k] } else { highs[k] }
    }
  }

  var low = F64.infinity(), high = -F64.infinity()
  for k in 0..8 {
    invariant low >= lowest(values, values.size) and high <= highest(values, values.size)
    invariant every done in 0..k { low <= lows[done] and high >= highs[done] }

    if lows[k] < low { low = lows[k] }
    if highs[k] > high { high = highs[k] }
  }

  for i in whole..values.size {
    invariant low >= lowest(values, values.size) and high <= highest(values, values.size)
    invariant every done in 0..i { not (values[done] < low or values[done] > high) }

    if values[i] < low { low = values[i] }
    if values[i] > high { high = values[i] }
  }

  prove low == lowest(values, values.size) and high == highest(values, values.size)
  prove identical(low + 0.0, lowest(values, values.size) + 0.0)
  prove identical(high + 0.0, highest(values, values.size) + 0.0)
  Scale.between(low, high)
}

// The lowest of the first `count` values, leaving out any NaN.
pub spec fn lowest(values: [F64], count: Int) -> F64 {
  claim not result.is_nan()
  claim if count <= values.size {
    every i in 0..count { not (values[i] < result) }
  }

  claim if count <= values.size {
    result == F64.infinity() or any i in 0..count { values[i] == result }
  }

  if count <= 0 { return F64.infinity() }
  (last, before) = (values.get(count - 1) else F64.nan(), lowest(values, count - 1))
  if last < before { last } else { before }
}

pub spec fn highest(values: [F64], count: Int) -> F64 {
  claim not result.is_nan()
  claim if count <= values.size {
    every i in 0..count { not (values[i] > result) }
  }

  claim if count <= values.size {
    result == -F64.infinity() or any i in 0..count { values[i] == result }
  }

  if count <= 0 { return -F64.infinity() }
  (last, before) = (values.get(count - 1) else F64.nan(), highest(values, count - 1))
  if last > before { last } else { before }
}

pub spec fn scale_of(values: [F64]) -> Scale {
  Scale.between(lowest(values, values.size), highest(values, values.size))
}

pub spec fn levels_of(values: [F64]) -> [F64] { values.map(value => scale_of(values).level(value)) }

pub inline fn Scale.level(self, value: F64) -> F64 { (value * @factor - @low) / @range }

// Replaces each value with its level.
pub simd fn Scale.apply(self, edit values: [F64]) {
  claim identical(values, (old values).map(value => @level(value)))

  for edit value in values { value = @level(value) }
}
