// Scores a placement by Pearson's correlation between its compared cells and the template's.

part proofs/correlation

import ../grid { Grid }
import ../orientation { Orientation }
import ../report { Match, describe, describe_all }
import ../scoring { Bar, lanes }
import ../suppression { Detection }
import ../template { Cell, Template, TemplateError }
import ../terms { Options, Terms }
import ./correlation_bound { Bound }
import ./fitting { Shades }
import ./levels { Scale, highest, levels_of, lowest, scale_of }
import ./number_route { Settings }
import ./numbers { NonNegative, extremes_first, found_under, values_under }
import ./partial_numbers { PartialScorer, list_seen, seen_cells }
import ./scorer { Costs, Scorer, Scoring, values_at }

pub type Correlation = F64 where -1.0 <= it <= 1.0

// A score is rounded to 12 places, so that copies that differ in brightness and contrast score
// exactly 1, and tie, and aren't ranked by their rounding errors.
const steps_per_unit = 1e12

pub fn find(
  grid: Grid<F64>,
  template: Template<F64>,
  min_correlation: Correlation,
  options: Options,
  tolerance: NonNegative,
  settings: Settings = Settings {},
) -> List<Match> fails TemplateError {
  claim fails == (numbers.has_odd_value(template) or numbers.is_flat(template))
  claim if succeeds {
    if options.max_matches is some(most) { result.size <= most }
  }

  claim if succeeds {
    report.are_distinct(result, template, options.max_overlap_percent)
  }

  claim if succeeds { report.compare_different_cells(result, template) }
  claim if succeeds { report.keep_clear_of(result, template, options.leave_out) }
  claim if succeeds {
    every i in 1..result.size { result[i - 1].score >= result[i].score }
  }

  claim if succeeds {
    every found in result {
      report.is_placement(grid, template, extremes_first(template).size, options, found)
        and found.score >= min_correlation
    }
  }

  claim if succeeds {
    every found in result {
      is_true(grid, template, extremes_first(template), options, found)
    }
  }

  cells = extremes_first(template)
  values = cells.map(cell => cell.value)
  proof flat_means_no_range(template, cells)
  if Scale.of(values).range == 0.0 { fail :flat }
  scorer = Pearson.new(values)
  scoring = Scoring { grid, template, cells, scorer }
  terms = Terms.new(grid, template, options, -min_correlation)
  detections = number_route.detect(:correlation, scoring, terms, options.min_seen_percent, settings)

  shades = Shades.new(values)
  matches = describe_all(template, detections, detection => {
    match_at(grid, template, cells, shades, tolerance, detection)
  })

  // This step only makes the proof of the matches' order quicker.
  prove every i in 1..matches.size { matches[i - 1].score >= matches[i].score } by {
    prove detections[i - 1].cost <= detections[i].cost
    prove matches[i - 1].score == -detections[i - 1].cost
      and matches[i].score == -detections[i].cost
  }

  // So do these, for their scores.
  prove every i, found in matches { found.score >= min_correlation } by {
    prove detections[i].cost <= terms.max_cost and found.score == -detections[i].cost
  }

  prove every i, found in matches { is_true(grid, template, cells, options, found) } by {
    prove report.shows(found, grid, template, cells.size, detections[i])
      and found.score == -detections[i].cost
    cases terms.allow(detections[i]) and scoring.is_exact(detections[i])
  }

  proof report.matches_meet_terms(grid, template, cells.size, options, terms, detections, matches)
  matches
}

fn match_at(
  grid: Grid<F64>,
  template: Template<F64>,
  cells: [Cell<F64>],
  shades: Shades,
  tolerance: F64,
  detection: Detection,
) -> Match {
  claim report.shows(result, grid, template, cells.size, detection)
    and result.score == -detection.cost

  if detection.unseen == 0 {
    return fitted_match(grid, template, cells.size, cells, shades, tolerance, detection)
  }

  seen = list_seen(grid, template, cells, detection.x, detection.y, detection.orientation)
  seen_shades = Shades.new(seen.map(cell => cell.value))
  fitted_match(grid, template, cells.size, seen, seen_shades, tolerance, detection)
}

// `cells` are those that the detection sees, and `shades` are theirs.
fn fitted_match(
  grid: Grid<F64>,
  template: Template<F64>,
  compared: Size,
  cells: [Cell<F64>],
  shades: Shades,
  tolerance: F64,
  detection: Detection,
) -> Match {
  claim report.shows(result, grid, template, compared, detection)
    and result.score == -detection.cost

  found = found_under(grid, template, cells, detection.x, detection.y, detection.orientation)
  var differs = List.filled(template.cells.cells.size, false), count = 0
  for i, is_off in shades.which_differ(found, tolerance) {
    differs[cells[i].y * template.cells.width + cells[i].x] = is_off
    count += Int(is_off)
  }

  // Subtracting from 0 never gives -0.
  describe(grid, template, compared, detection, 0.0 - detection.cost, count, (at, _) => differs[at])
}

// Costs are negated correlations.
internal type Pearson { shape: Shape, bound: Bound }

// Takes the template's compared values, which can't all be equal.
internal fn Pearson.new(values: [F64]) -> Pearson {
  spec own = deviations_of(values)

  claim identical(result.shape.deviations, own)
  claim identical(result.shape.energy, dot(own, own, own.size))

  shape = Shape.of(levels_from(values))
  Pearson { bound: Bound.new(shape.deviations, shape.energy), shape }
}

pub Pearson is Scorer {
  spec fn cost_of(self, found: [F64]) -> F64 { @shape.cost_of(found) }

  // The bound's slack for rounding is worked out by hand.
  spec fn abandons_surely(self) -> Bool { false }

  fn score_one(self, take found: List<F64>) -> F64 { @shape.cost_at(found) }

  fn score_lanes(self, window: [F64], offsets: [Size], limit: F64) -> Costs? {
    if @bound.rules_out(window, offsets, -limit) { none } else { @shape.costs(window, offsets) }
  }
}

pub Pearson is PartialScorer {
  spec fn cost_of_seen(self, wanted: [F64], found: [F64]) -> F64 {
    own = deviations_of(wanted)
    cost_between(own, dot(own, own, own.size), deviations_of(found))
  }

  fn score_seen(self, wanted: [F64], take found: List<F64>) -> F64 {
    Shape.of(levels_from(wanted)).cost_at(found)
  }

  fn perfect_cost(self) -> F64 { -1.0 }

  fn sift_lanes(self, window: [F64], offsets: [Size], bar: Bar) -> u16 {
    @bound.sift(window, offsets, -bar.cost, bar.seen)
  }
}

fn levels_from(take values: List<F64>) -> List<F64> {
  claim identical(result, levels_of(old values))

  Scale.of(values).apply(edit values)
  values
}

// The match has its true score. That's the score of its seen cells, if it may be partly seen.
pub spec fn is_true(
  grid: Grid<F64>,
  template: Template<F64>,
  cells: [Cell<F64>],
  options: Options,
  found: Match,
) -> Bool {
  (x, y, orientation) = (found.corner.x, found.corner.y, found.orientation)
  seen = seen_cells(grid, template, cells, x, y, orientation)
  (report.is_whole(grid, template, cells.size, found)
      and found.score == true_score(grid, template, cells, x, y, orientation))
    or (options.min_seen_percent is not none
      and found.seen == seen.size
      and found.score == true_score(grid, template, seen, x, y, orientation))
}

// The score of a placement. `cells` are the template's compared cells, in the order that they're
// added up, which only affects the rounding.
pub spec fn true_score(
  grid: Grid<F64>,
  template: Template<F64>,
  cells: [Cell<F64>],
  x: Int,
  y: Int,
  orientation: Orientation,
) -> F64 {
  wanted = deviations_of(cells.map(cell => cell.value))
  found = deviations_of(values_under(grid, template, cells, x, y, orientation))
  -cost_between(wanted, dot(wanted, wanted, wanted.size), found)
}

// The matches account for every whole placement in these orientations that qualifies.
pub spec fn misses_nothing(
  matches: [Match],
  grid: Grid<F64>,
  template: Template<F64>,
  cells: [Cell<F64>],
  orientations: [Orientation],
  options: Options,
  min_correlation: F64,
) -> Bool {
  every orientation in orientations {
    every y in 0..grid.height {
      every x in 0..grid.width {
        if report.area_at(grid, template, x, y, orientation) is some(area) {
          score = true_score(grid, template, cells, x, y, orientation)
          if score >= min_correlation {
            report.accounts_for(matches, template, options, area, orientation, score, :highest)
          }
        }
      }
    }
  }
}

// The values' levels, less the mean of those.
spec fn deviations_of(values: [F64]) -> [F64] {
  levels = levels_of(values)
  levels.map(level => level - levels.sum() / F64(values.size))
}

spec fn cost_between(wanted: [F64], energy: F64, found: [F64]) -> F64 {
  cost_from(dot(found, wanted, found.size), energy, dot(found, found, found.size))
}

// Adds up the products of the first `count` pairs, in order.
spec fn dot(a: [F64], b: [F64], count: Int) -> F64 {
  range_list(0, count).sum(i => (a.get(i) else F64.nan()) * (b.get(i) else F64.nan()))
}

// The template's levels less their mean, and the sum of the squares of those.
data Shape { deviations: List<F64>, energy: F64 }

spec fn Shape.cost_of(self, found: [F64]) -> F64 {
  cost_between(@deviations, @energy, deviations_of(found))
}

// This adds in the order that `costs` does, so an exact copy scores 1 however large it is.
fn Shape.of(levels: [F64]) -> Shape {
  claim identical(result.deviations, levels.map(level => level - levels.sum() / F64(levels.size)))
  claim identical(result.energy, dot(result.deviations, result.deviations, levels.size))

  var total = 0.0, energy = 0.0
  for i, level in levels {
    invariant identical(total, levels[..i].sum())

    total += level
  }

  deviations = levels.map(level => level - total / F64(levels.size))
  for i, deviation in deviations {
    invariant identical(energy, dot(deviations, deviations, i))

    energy += deviation * deviation
  }

  Shape { deviations, energy }
}

// A place that's flat, or has a value that isn't finite, comes out as NaN.
simd fn Shape.costs(self, window: [F64], offsets: [Size]) -> Costs {
  require offsets.size == @deviations.size
  claim every lane in 0..lanes {
    identical(result[lane], @cost_of(values_at(window, offsets, lane)))
  }

  var lows = [F64.infinity(); lanes], highs = [-F64.infinity(); lanes]
  for i, offset in offsets {
    invariant every lane in 0..lanes {
      identical(lows[lane], lowest(values_at(window, offsets, lane), i))
        and identical(highs[lane], highest(values_at(window, offsets, lane), i))
    }

    found = window[offset..offset + lanes]
    for lane in 0..lanes {
      lows[lane] = if found[lane] < lows[lane] { found[lane] } else { lows[lane] }
      highs[lane] = if found[lane] > highs[lane] { found[lane] } else { highs[lane] }
    }
  }

  var means = [0.0; lanes]
  for i, offset in offsets {
    invariant every lane in 0..lanes {
      identical(means[lane], levels_of(values_at(window, offsets, lane))[..i].sum())
    }

    found = window[offset..offset + lanes]
    for lane in 0..lanes {
      means[lane] += Scale.between(lows[lane], highs[lane]).level(found[lane])
    }
  }

  for lane in 0..lanes { means[lane] /= F64(offsets.size) }

  var products = [0.0; lanes], energies = [0.0; lanes]
  for i, wanted in @deviations {
    invariant every lane in 0..lanes {
      own = deviations_of(values_at(window, offsets, lane))
      identical(products[lane], dot(own, @deviations, i))
        and identical(energies[lane], dot(own, own, i))
    }

    found = window[offsets[i]..offsets[i] + lanes]
    for lane in 0..lanes {
      deviation = Scale.between(lows[lane], highs[lane]).level(found[lane]) - means[lane]
      products[lane] += deviation * wanted
      energies[lane] += deviation * deviation
    }
  }

  var costs = [0.0; lanes]
  for lane in 0..lanes {
    costs[lane] = cost_from(products[lane], @energy, energies[lane])
  }

  costs
}

fn Shape.cost_at(self, take found: List<F64>) -> F64 {
  require found.size == @deviations.size
  claim identical(result, @cost_of(old found))

  spec own = deviations_of(found)
  Scale.of(found).apply(edit found)
  var mean = 0.0, product = 0.0, energy = 0.0
  for i, level in found {
    invariant identical(mean, found[..i].sum())

    mean += level
  }

  mean /= F64(found.size)
  for i, wanted in @deviations {
    invariant identical(product, dot(own, @deviations, i)) and identical(energy, dot(own, own, i))

    deviation = found[i] - mean
    product += deviation * wanted
    energy += deviation * deviation
  }

  cost_from(product, @energy, energy)
}

inline fn cost_from(product: F64, wanted_energy: F64, found_energy: F64) -> F64 {
  // Rounding could take it just past 1.
  correlation = (product / (wanted_energy * found_energy).sqrt()).clamp(-1.0, 1.0)
  -(correlation * steps_per_unit).round_half_even() / steps_per_unit
}
