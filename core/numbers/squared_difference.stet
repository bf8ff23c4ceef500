// Scores a placement by the sum of the squares of its cells' differences.

part proofs/squared_difference

import masks
import ../grid { Grid }
import ../orientation { Orientation }
import ../report { Match, describe, describe_all }
import ../scoring { Bar, lanes, prorated, sifting_batch }
import ../suppression { Detection }
import ../template { Cell, Template, TemplateError }
import ../terms { Options, Terms }
import ./number_route { Settings }
import ./numbers { NonNegative, extremes_first, found_under, values_under }
import ./partial_numbers { PartialScorer, list_seen, seen_cells }
import ./plain_search { batch }
import ./scorer { Costs, Scorer, Scoring, values_at }

pub fn find(
  grid: Grid<F64>,
  template: Template<F64>,
  max_total: NonNegative,
  options: Options,
  tolerance: NonNegative,
  settings: Settings = Settings {},
) -> List<Match> fails TemplateError {
  claim fails == numbers.has_odd_value(template)
  claim if succeeds {
    if options.max_matches is some(most) { result.size <= most }
  }

  claim if succeeds {
    report.are_distinct(result, template, options.max_overlap_percent)
  }

  claim if succeeds { report.compare_different_cells(result, template) }
  claim if succeeds { report.keep_clear_of(result, template, options.leave_out) }
  claim if succeeds {
    every i in 1..result.size { result[i - 1].score <= result[i].score }
  }

  claim if succeeds {
    every found in result {
      report.is_placement(grid, template, extremes_first(template).size, options, found)
        and found.score <= max_total
    }
  }

  claim if succeeds {
    every found in result {
      is_true(grid, template, extremes_first(template), options, found)
    }
  }

  claim if succeeds and grid.cells.size * template.cells.cells.size <= settings.least_work {
    misses_nothing(
      result,
      grid,
      template,
      extremes_first(template),
      template.distinct_orientations(options.orientations),
      options,
      max_total,
    )
  }

  cells = extremes_first(template)

  // An infinite total is no score, so it mustn't pass an infinite limit.
  terms = Terms.new(grid, template, options, min(max_total, F64.max_value()))
  scorer = Squares { values: cells.map(cell => cell.value) }
  scoring = Scoring { grid, template, cells, scorer }
  detections = number_route.detect(:squares, scoring, terms, options.min_seen_percent, settings)

  matches = describe_all(template, detections, detection => {
    match_at(grid, template, cells, tolerance, detection)
  })

  proof report.matches_meet_terms(grid, template, cells.size, options, terms, detections, matches)
  prove if grid.cells.size * template.cells.cells.size <= settings.least_work {
    misses_nothing(matches, grid, template, cells, terms.orientations, options, max_total)
  } by {
    nothing_is_missed(scoring, options, terms, max_total, detections, matches)
  }

  matches
}

// The matches account for every whole placement in these orientations that qualifies.
pub spec fn misses_nothing(
  matches: [Match],
  grid: Grid<F64>,
  template: Template<F64>,
  cells: [Cell<F64>],
  orientations: [Orientation],
  options: Options,
  max_total: F64,
) -> Bool {
  every orientation in orientations {
    every y in 0..grid.height {
      every x in 0..grid.width {
        if report.area_at(grid, template, x, y, orientation) is some(area) {
          score = true_score(grid, template, cells, x, y, orientation)
          if score.is_finite() and score <= max_total {
            report.accounts_for(matches, template, options, area, orientation, score, :lowest)
          }
        }
      }
    }
  }
}

fn match_at(
  grid: Grid<F64>,
  template: Template<F64>,
  cells: [Cell<F64>],
  tolerance: F64,
  detection: Detection,
) -> Match {
  claim report.shows(result, grid, template, cells.size, detection)
    and result.score == detection.cost

  (x, y, orientation) = (detection.x, detection.y, detection.orientation)
  count = if detection.unseen == 0 {
    count_differing(cells, found_under(grid, template, cells, x, y, orientation), tolerance)
  } else {
    seen = list_seen(grid, template, cells, x, y, orientation)
    count_differing(seen, found_under(grid, template, seen, x, y, orientation), tolerance)
  }

  describe(grid, template, cells.size, detection, detection.cost, count, (at, found) => {
    template.cells.cells[at] is some(value)
      and found.is_finite()
      and (found - value).abs() > tolerance
  })
}

fn count_differing(cells: [Cell<F64>], found: [F64], tolerance: F64) -> Size {
  var count = 0
  for i, value in found { count += Int((value - cells[i].value).abs() > tolerance) }
  count
}

// The template's compared values, in the order that their squares are added.
pub data Squares { values: List<F64> }

pub Squares is Scorer {
  spec fn cost_of(self, found: [F64]) -> F64 { sum_of_squares(@values, found, @values.size) }

  spec fn abandons_surely(self) -> Bool { true }

  fn score_one(self, take found: List<F64>) -> F64 { total_of(@values, found) }

  fn score_lanes(self, window: [F64], offsets: [Size], limit: F64) -> Costs? {
    totals_of(@values, window, offsets, limit)
  }
}

pub Squares is PartialScorer {
  spec fn cost_of_seen(self, wanted: [F64], found: [F64]) -> F64 {
    prorated(sum_of_squares(wanted, found, wanted.size), @values.size, wanted.size)
  }

  fn score_seen(self, wanted: [F64], take found: List<F64>) -> F64 {
    prorated(total_of(wanted, found), @values.size, wanted.size)
  }

  fn perfect_cost(self) -> F64 { 0.0 }

  fn sift_lanes(self, window: [F64], offsets: [Size], bar: Bar) -> u16 {
    lanes_that_meet(@values, window, offsets, bar)
  }
}

// Adds up the squares of the first `count` differences, in order.
spec fn sum_of_squares(wanted: [F64], found: [F64], count: Int) -> F64 {
  range_list(0, count).sum(i => {
    difference = (found.get(i) else F64.nan()) - (wanted.get(i) else F64.nan())
    difference * difference
  })
}

// The score of a placement. `cells` are the template's compared cells, in the order that they're
// added up, which only affects the rounding.
pub spec fn true_score(
  grid: Grid<F64>,
  template: Template<F64>,
  cells: [Cell<F64>],
  x: Int,
  y: Int,
  orientation: Orientation,
) -> F64 {
  sum_of_squares(
    cells.map(cell => cell.value),
    values_under(grid, template, cells, x, y, orientation),
    cells.size,
  )
}

// The match has its true score. That's the score of its seen cells, if it may be partly seen.
pub spec fn is_true(
  grid: Grid<F64>,
  template: Template<F64>,
  cells: [Cell<F64>],
  options: Options,
  found: Match,
) -> Bool {
  (x, y, orientation) = (found.corner.x, found.corner.y, found.orientation)
  seen = seen_cells(grid, template, cells, x, y, orientation)
  (report.is_whole(grid, template, cells.size, found)
      and found.score == true_score(grid, template, cells, x, y, orientation))
    or (options.min_seen_percent is not none
      and found.seen == seen.size
      and found.score
        == prorated(true_score(grid, template, seen, x, y, orientation), cells.size, seen.size))
}

fn total_of(values: [F64], found: [F64]) -> F64 {
  claim identical(result, sum_of_squares(values, found, values.size))

  var total = 0.0
  for i, value in values { total += (found[i] - value) * (found[i] - value) }

  total
}

// Adding a square never lowers a total, even with rounding,
// and NaN stays NaN. So once no lane is within the limit, none of them can qualify.
simd fn totals_of(values: [F64], window: [F64], offsets: [Size], limit: F64) -> Costs? {
  require offsets.size == values.size
  claim if result is some(costs) {
    every lane in 0..lanes {
      identical(costs[lane], sum_of_squares(values, values_at(window, offsets, lane), values.size))
    }
  }

  claim if result is none {
    every lane in 0..lanes {
      not (sum_of_squares(values, values_at(window, offsets, lane), values.size) <= limit)
    }
  }

  var totals = [0.0; lanes]
  for i, value in values {
    invariant every lane in 0..lanes {
      identical(totals[lane], sum_of_squares(values, values_at(window, offsets, lane), i))
    }

    found = window[offsets[i]..offsets[i] + lanes]
    for lane in 0..lanes {
      difference = found[lane] - value
      totals[lane] += difference * difference
    }

    if i % batch == batch - 1 and not plain_search.any_within(totals, limit) {
      prove every lane in 0..lanes {
        not (sum_of_squares(values, values_at(window, offsets, lane), values.size) <= limit)
      } by {
        totals_only_rise(values, values_at(window, offsets, lane), i + 1, values.size, limit)
      }

      return none
    }
  }

  totals
}

// An unseen cell adds 0, so each lane's total is the one that `total_of` gives for its seen cells.
// Prorating never lowers a total.
simd fn lanes_that_meet(values: [F64], window: [F64], offsets: [Size], bar: Bar) -> u16 {
  require offsets.size == values.size

  most_unseen = values.size - bar.seen
  var totals = [0.0; lanes], unseen = [0; lanes]
  for i, value in values {
    found = window[offsets[i]..offsets[i] + lanes]
    for lane in 0..lanes {
      (is_seen, difference) = (found[lane].is_finite(), found[lane] - value)
      totals[lane] += if is_seen { difference * difference } else { 0.0 }
      unseen[lane] += Int(not is_seen)
    }

    if i % sifting_batch != sifting_batch - 1 { continue }
    open = masks.bitmask_x16(lane => (totals[lane] <= bar.cost) & (unseen[lane] <= most_unseen))
    if open == 0 { return 0 }
  }

  masks.bitmask_x16(lane => {
    unseen[lane] <= most_unseen
      and prorated(totals[lane], values.size, values.size - unseen[lane]) <= bar.cost
  })
}
