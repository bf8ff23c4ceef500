// Rules out placements that can't reach a correlation, from just their first few cells.
//
// Take the best fit of the template by `gain * found + brightness`, with a gain that isn't
// negative. If the correlation r is positive, the fit's squared error is 1 - r^2 of the template's
// energy, and otherwise it's all of it. The best fit to only some of the cells can't have a larger
// error. So once the cells so far can't be fitted within 1 - r^2, the placement can't reach r.
//
// That needs no sums over the whole placement, so masked cells play no part.

import masks
import ../scoring { lanes, sifting_batch }
import ./plain_search { batch }

pub type Bound {
  // The template's values less their mean, scaled so that their squares add up to 1.
  values: List<F64>,
  // Item i is about values[..=i].
  prefixes: List<Prefix>,
  // More than rounding can move an error, here and in the final score together.
  slack: F64,
}

// `energy` is the sum of the values' squared distances from their own mean.
data Prefix { mean: F64, energy: F64, one_over_count: F64 }

// `deviations` are the template's values less their mean, and `energy` is the sum of their squares.
pub fn Bound.new(deviations: [F64], energy: F64) -> Bound {
  values = deviations.map(deviation => deviation / energy.sqrt())
  var prefixes = List<Prefix>(), total = 0.0, squares = 0.0
  for i, value in values {
    total += value
    squares += value * value
    count = F64(i + 1)
    prefixes.push(Prefix {
      mean: total / count,
      energy: squares - total * total / count,
      one_over_count: 1.0 / count,
    })
  }

  // A sum of n squares can be off by n epsilons. The found values are measured from the first of
  // them, so taking their mean out can magnify that by n + 1 at most.
  n = F64(values.size)
  Bound { values, prefixes, slack: 1e-11 + 16.0 * n * n * F64.epsilon() }
}

// Squares of distances outside this range might underflow or overflow, so they rule nothing out.
const least_safe_distance = 1e-100
const greatest_safe_distance = 1e100

// Returns true only if no lane has a score of `min_correlation` or more.
pub simd fn Bound.rules_out(self, window: [F64], offsets: [Size], min_correlation: F64) -> Bool {
  require offsets.size == @values.size, offsets.size > 0

  if min_correlation <= 0.0 { return false }
  allowed_error = 1.0 - min_correlation * min_correlation + @slack

  first = window[offsets[0]..offsets[0] + lanes]
  var totals = [0.0; lanes]
  var squares = [0.0; lanes]
  var products = [0.0; lanes]
  var distances = [0.0; lanes]
  for i in 1..offsets.size {
    found = window[offsets[i]..offsets[i] + lanes]
    value = @values[i]
    for lane in 0..lanes {
      step = found[lane] - first[lane]
      totals[lane] += step
      squares[lane] += step * step
      products[lane] += step * value
      distances[lane] += step.abs()
    }

    if i % batch != batch - 1 and i != offsets.size - 1 { continue }

    // The fit has to explain this much of the energy so far.
    prefix = @prefixes[i]
    needed = prefix.energy - allowed_error
    if needed <= 0.0 { continue }

    var possible: u32 = 0
    for lane in 0..lanes {
      covariance = products[lane] - totals[lane] * prefix.mean
      variance = squares[lane] - totals[lane] * totals[lane] * prefix.one_over_count
      is_possible = may_explain(needed, covariance, variance, distances[lane])
      possible |= if is_possible { u32(1) << lane } else { 0 }
    }

    if possible == 0 { return true }
  }

  false
}

// Returns a bit for each lane, which is clear only if it has fewer than `least_seen` finite cells,
// or if those don't have a score of `min_correlation` or more.
//
// Each lane sees its own part of the template, so it needs its own sums of that too. The part's
// energy is at most 1, which has to stand in for it until the last cell.
pub simd fn Bound.sift(
  self,
  window: [F64],
  offsets: [Size],
  min_correlation: F64,
  least_seen: Size,
) -> u16 {
  require offsets.size == @values.size

  unexplained = if min_correlation > 0.0 { 1.0 - min_correlation * min_correlation } else { 1.0 }
  first = first_seen(window, offsets)
  var counts = [0.0; lanes], wanted_totals = [0.0; lanes], wanted_squares = [0.0; lanes]
  var totals = [0.0; lanes], squares = [0.0; lanes], products = [0.0; lanes]
  var distances = [0.0; lanes], open: u16 = 0
  for start in 0..offsets.size by sifting_batch {
    end = min(start + sifting_batch, offsets.size)
    for i in start..end {
      found = window[offsets[i]..offsets[i] + lanes]
      value = @values[i]
      for lane in 0..lanes {
        is_seen = found[lane].is_finite()
        step = if is_seen { found[lane] - first[lane] } else { 0.0 }
        weight = if is_seen { 1.0 } else { 0.0 }
        counts[lane] += weight
        wanted_totals[lane] = weight.mul_add(value, wanted_totals[lane])
        wanted_squares[lane] = weight.mul_add(value * value, wanted_squares[lane])
        totals[lane] += step
        squares[lane] = step.mul_add(step, squares[lane])
        products[lane] = step.mul_add(value, products[lane])
        distances[lane] += step.abs()
      }
    }

    (is_last, least_count) = (end == offsets.size, F64(least_seen - (offsets.size - end)))
    open = masks.bitmask_x16(lane => {
      one_over_count = 1.0 / counts[lane]
      mean = wanted_totals[lane] * one_over_count
      energy = wanted_squares[lane] - wanted_totals[lane] * mean
      needed = energy - unexplained * (if is_last { energy } else { 1.0 }) - @slack
      covariance = products[lane] - totals[lane] * mean
      variance = squares[lane] - totals[lane] * totals[lane] * one_over_count
      is_misfit = (needed > 0.0) & (not may_explain(needed, covariance, variance, distances[lane]))
      is_flat = is_last & (distances[lane] == 0.0)
      not (is_misfit | is_flat | (counts[lane] < least_count))
    })

    if open == 0 { break }
  }

  open
}

// Returns each lane's first finite cell, if it has one.
inline fn first_seen(window: [F64], offsets: [Size]) -> [F64; lanes] {
  var first = [F64.nan(); lanes]
  for offset in offsets {
    found = window[offset..offset + lanes]
    for lane in 0..lanes {
      first[lane] = if first[lane].is_finite() { first[lane] } else { found[lane] }
    }

    if masks.bitmask_x16(lane => not first[lane].is_finite()) == 0 { break }
  }

  first
}

// Whether the best fit may explain this much energy, which is more than 0. `distance` is the sum of
// the found values' distances from the first of them.
inline fn may_explain(needed: F64, covariance: F64, variance: F64, distance: F64) -> Bool {
  explains_enough = (covariance > 0.0) & (covariance * covariance >= needed * variance)
  is_tiny = (distance > 0.0) & (distance < least_safe_distance)
  explains_enough | is_tiny | (distance > greatest_safe_distance)
}
