// Rules out placements that can't reach a correlation, from just their first few cells.
//
// Take the best fit of the template by `gain * found + brightness`, with a gain that isn't
// negative. If the correlation r is positive, the fit's squared error is 1 - r^2 of the template's
// energy, and otherwise it's all of it. The best fit to only some of the cells can't have a larger
// error. So once the cells so far can't be fitted within 1 - r^2, the placement can't reach r.
//
// That needs no sums over the whole placement, so masked cells play no part.

import ./scoring { lanes }
import ./search { batch }

pub type Bound {
  // The template's values less their mean, scaled so that their squares add up to 1.
  values: List<F64>,
  // Item i is about values[..=i].
  prefixes: List<Prefix>,
  // More than rounding can move an error, here and in the final score together.
  slack: F64,
}

// `energy` is the sum of the values' squared distances from their own mean.
data Prefix { mean: F64, energy: F64, one_over_count: F64 }

// `deviations` are the template's values less their mean, and `energy` is the sum of their squares.
pub fn Bound.new(deviations: [F64], energy: F64) -> Bound {
  values = deviations.map(deviation => deviation / energy.sqrt())
  var prefixes = List<Prefix>(), total = 0.0, squares = 0.0
  for i, value in values {
    total += value
    squares += value * value
    count = F64(i + 1)
    prefixes.push(Prefix {
      mean: total / count,
      energy: squares - total * total / count,
      one_over_count: 1.0 / count,
    })
  }

  // A sum of n squares can be off by n epsilons. The found values are measured from the first of
  // them, so taking their mean out can magnify that by n + 1 at most.
  n = F64(values.size)
  Bound { values, prefixes, slack: 1e-11 + 16.0 * n * n * F64.epsilon() }
}

// Squares of distances outside this range might underflow or overflow, so they rule nothing out.
const least_safe_distance = 1e-100
const greatest_safe_distance = 1e100

// Returns true only if no lane has a score of `min_correlation` or more.
pub simd fn Bound.rules_out(self, window: [F64], offsets: [Size], min_correlation: F64) -> Bool {
  require offsets.size == @values.size, offsets.size > 0

  if min_correlation <= 0.0 { return false }
  allowed_error = 1.0 - min_correlation * min_correlation + @slack

  first = window[offsets[0]..offsets[0] + lanes]
  var totals = [0.0; lanes]
  var squares = [0.0; lanes]
  var products = [0.0; lanes]
  var distances = [0.0; lanes]
  for i in 1..offsets.size {
    found = window[offsets[i]..offsets[i] + lanes]
    value = @values[i]
    for lane in 0..lanes {
      step = found[lane] - first[lane]
      totals[lane] += step
      squares[lane] += step * step
      products[lane] += step * value
      distances[lane] += step.abs()
    }

    if i % batch != batch - 1 and i != offsets.size - 1 { continue }

    // The fit has to explain this much of the energy so far.
    prefix = @prefixes[i]
    needed = prefix.energy - allowed_error
    if needed <= 0.0 { continue }

    var possible: u32 = 0
    for lane in 0..lanes {
      covariance = products[lane] - totals[lane] * prefix.mean
      variance = squares[lane] - totals[lane] * totals[lane] * prefix.one_over_count
      explains_enough = (covariance > 0.0) & (covariance * covariance >= needed * variance)
      is_tiny = (distances[lane] > 0.0) & (distances[lane] < least_safe_distance)
      is_huge = distances[lane] > greatest_safe_distance
      possible |= if explains_enough | is_tiny | is_huge { u32(1) << lane } else { 0 }
    }

    if possible == 0 { return true }
  }

  false
}
