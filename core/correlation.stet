// Scores a placement by Pearson's correlation between its compared cells and the template's.

import ./correlation_bound { Bound }
import ./grid { Grid }
import ./hunt { Effort }
import ./levels { Scale, ascending, which_differ }
import ./numbers { NonNegative, extremes_first, found_under, values_under }
import ./report { Match, describe, describe_all }
import ./search { Costs, lanes }
import ./suppression { Detection }
import ./template { Cell, Template, TemplateError }
import ./terms { Options, Terms }

pub type Correlation = F64 where -1.0 <= it <= 1.0

// A score is rounded to 12 places, so that copies that differ in brightness and contrast score
// exactly 1, and tie, and aren't ranked by their rounding errors.
const steps_per_unit = 1e12

pub fn find(
  grid: Grid<F64>,
  template: Template<F64>,
  min_correlation: Correlation,
  options: Options,
  tolerance: NonNegative,
) -> List<Match> fails TemplateError {
  claim if succeeds {
    if options.max_matches is some(most) { result.size <= most }
  }

  claim if succeeds { report.are_distinct(result, options.max_overlap_percent) }
  claim if succeeds {
    every i in 1..result.size { result[i - 1].score >= result[i].score }
  }

  claim if succeeds {
    every found in result {
      report.is_placement(grid, template, options, found) and found.score >= min_correlation
    }
  }

  cells = extremes_first(template)
  scale = Scale.of(cells.map(cell => cell.value))
  if scale.range == 0.0 { fail :flat }
  levels = cells.map(cell => scale.level(cell.value))
  shape = Shape.of(levels)
  terms = Terms.new(grid, template, options, -min_correlation)
  detections = quick_detections(grid, template, cells, shape, terms)
    else plain_detections(grid, template, cells, shape, terms)

  order = ascending(levels)
  matches = describe_all(template, detections, detection => {
    match_at(grid, template, cells, levels, order, tolerance, detection)
  })

  proof report.matches_meet_terms(grid, template, options, terms, detections, matches)
  matches
}

fn match_at(
  grid: Grid<F64>,
  template: Template<F64>,
  cells: [Cell<F64>],
  levels: [F64],
  order: [Size],
  tolerance: F64,
  detection: Detection,
) -> Match {
  claim report.shows(result, template, detection) and result.score == -detection.cost

  found = found_under(grid, template, cells, detection.x, detection.y, detection.orientation)
  var differs = List.filled(template.cells.cells.size, false), count = 0
  for i, is_off in which_differ(levels, order, found, tolerance) {
    differs[cells[i].y * template.cells.width + cells[i].x] = is_off
    count += Int(is_off)
  }

  // Subtracting from 0 never gives -0.
  describe(grid, template, detection, 0.0 - detection.cost, count, (at, _) => differs[at])
}

fn quick_detections(
  grid: Grid<F64>,
  template: Template<F64>,
  cells: [Cell<F64>],
  shape: Shape,
  terms: Terms,
  effort: Effort = Effort {},
) -> List<Detection>? {
  hunt.run(:correlation, grid, template, terms, effort, (x, y, orientation) => {
    shape.cost_at(found_under(grid, template, cells, x, y, orientation))
  })
}

fn plain_detections(
  grid: Grid<F64>,
  template: Template<F64>,
  cells: [Cell<F64>],
  shape: Shape,
  terms: Terms,
) -> List<Detection> {
  proved require terms.are_about(grid, template)
  claim terms.are_met_by(result)

  bound = Bound.new(shape.deviations, shape.energy)
  search.run(grid, template, cells, terms, (window, offsets, limit) => {
    if bound.rules_out(window, offsets, -limit) { none } else { score(shape, window, offsets) }
  })
}

// The template's levels less their mean, and the sum of the squares of those.
data Shape { deviations: List<F64>, energy: F64 }

// This adds in the order that `score` does, so an exact copy scores 1 however large it is.
fn Shape.of(levels: [F64]) -> Shape {
  var total = 0.0, energy = 0.0
  for level in levels { total += level }
  deviations = levels.map(level => level - total / F64(levels.size))
  for deviation in deviations { energy += deviation * deviation }
  Shape { deviations, energy }
}

// A scoring function for `search.run`, whose costs are negated correlations. A place that's flat,
// or has a value that isn't finite, comes out as NaN.
simd fn score(shape: Shape, window: [F64], offsets: [Size]) -> Costs {
  require offsets.size == shape.deviations.size

  var lows = [F64.infinity(); lanes], highs = [-F64.infinity(); lanes]
  for offset in offsets {
    found = window[offset..offset + lanes]
    for lane in 0..lanes {
      lows[lane] = if found[lane] < lows[lane] { found[lane] } else { lows[lane] }
      highs[lane] = if found[lane] > highs[lane] { found[lane] } else { highs[lane] }
    }
  }

  var means = [0.0; lanes]
  for offset in offsets {
    found = window[offset..offset + lanes]
    for lane in 0..lanes {
      means[lane] += Scale.between(lows[lane], highs[lane]).level(found[lane])
    }
  }

  for lane in 0..lanes { means[lane] /= F64(offsets.size) }

  var products = [0.0; lanes], energies = [0.0; lanes]
  for i, wanted in shape.deviations {
    found = window[offsets[i]..offsets[i] + lanes]
    for lane in 0..lanes {
      deviation = Scale.between(lows[lane], highs[lane]).level(found[lane]) - means[lane]
      products[lane] += deviation * wanted
      energies[lane] += deviation * deviation
    }
  }

  var costs = [0.0; lanes]
  for lane in 0..lanes {
    costs[lane] = shape.cost_from(products[lane], energies[lane])
  }

  costs
}

// Rounds just as one lane of `score` does.
fn Shape.cost_at(self, take found: List<F64>) -> F64 {
  require found.size == @deviations.size

  Scale.of(found).apply(edit found)
  var mean = 0.0, product = 0.0, energy = 0.0
  for level in found { mean += level }
  mean /= F64(found.size)
  for i, wanted in @deviations {
    deviation = found[i] - mean
    product += deviation * wanted
    energy += deviation * deviation
  }

  @cost_from(product, energy)
}

inline fn Shape.cost_from(self, product: F64, energy: F64) -> F64 {
  // Rounding could take it just past 1.
  correlation = (product / (@energy * energy).sqrt()).clamp(-1.0, 1.0)
  -(correlation * steps_per_unit).round_half_even() / steps_per_unit
}
