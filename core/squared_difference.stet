// Scores a placement by the sum of the squares of its cells' differences.

part proofs/squared_difference

import ./grid { Grid }
import ./hunt { Effort }
import ./numbers { NonNegative, extremes_first, found_under, values_under }
import ./orientation { Orientation }
import ./report { Match, describe, describe_all }
import ./scoring { Costs, Scorer, Scoring, lanes, values_at }
import ./search { batch }
import ./suppression { Detection }
import ./template { Cell, Template, TemplateError }
import ./terms { Options, Terms }

pub fn find(
  grid: Grid<F64>,
  template: Template<F64>,
  max_total: NonNegative,
  options: Options,
  tolerance: NonNegative,
  effort: Effort = Effort {},
) -> List<Match> fails TemplateError {
  claim fails == numbers.has_odd_value(template)
  claim if succeeds {
    if options.max_matches is some(most) { result.size <= most }
  }

  claim if succeeds {
    report.are_distinct(result, template, options.max_overlap_percent)
  }

  claim if succeeds { report.compare_different_cells(result, template) }
  claim if succeeds {
    every i in 1..result.size { result[i - 1].score <= result[i].score }
  }

  claim if succeeds {
    every found in result {
      report.is_placement(grid, template, extremes_first(template).size, options, found)
        and found.score <= max_total
    }
  }

  claim if succeeds {
    every found in result {
      found.score == true_score(
        grid,
        template,
        extremes_first(template),
        found.corner.x,
        found.corner.y,
        found.orientation,
      )
    }
  }

  claim if succeeds and grid.cells.size * template.cells.cells.size <= effort.least_work {
    misses_nothing(
      result,
      grid,
      template,
      extremes_first(template),
      template.distinct_orientations(options.orientations),
      options,
      max_total,
    )
  }

  cells = extremes_first(template)

  // An infinite total is no score, so it mustn't pass an infinite limit.
  terms = Terms.new(grid, template, options, min(max_total, F64.max_value()))
  scorer = Squares { values: cells.map(cell => cell.value) }
  scoring = Scoring { grid, template, cells, scorer }
  detections = hunt.run(:squares, scoring, terms, effort) else search.run(scoring, terms)

  matches = describe_all(template, detections, detection => {
    match_at(grid, template, cells, tolerance, detection)
  })

  proof report.matches_meet_terms(grid, template, cells.size, options, terms, detections, matches)
  prove if grid.cells.size * template.cells.cells.size <= effort.least_work {
    misses_nothing(matches, grid, template, cells, terms.orientations, options, max_total)
  } by {
    nothing_is_missed(scoring, options, terms, max_total, detections, matches)
  }

  matches
}

// The matches account for every placement in these orientations that qualifies.
pub spec fn misses_nothing(
  matches: [Match],
  grid: Grid<F64>,
  template: Template<F64>,
  cells: [Cell<F64>],
  orientations: [Orientation],
  options: Options,
  max_total: F64,
) -> Bool {
  every orientation in orientations {
    every y in 0..grid.height {
      every x in 0..grid.width {
        if report.area_at(grid, template, x, y, orientation) is some(area) {
          score = true_score(grid, template, cells, x, y, orientation)
          if score.is_finite() and score <= max_total {
            report.accounts_for(matches, template, options, area, orientation, score, :lowest)
          }
        }
      }
    }
  }
}

fn match_at(
  grid: Grid<F64>,
  template: Template<F64>,
  cells: [Cell<F64>],
  tolerance: F64,
  detection: Detection,
) -> Match {
  claim report.shows(result, grid, template, cells.size, detection)
    and result.score == detection.cost

  var count = 0
  for i, found in found_under(
    grid, template, cells, detection.x, detection.y, detection.orientation,
  ) {
    count += Int((found - cells[i].value).abs() > tolerance)
  }

  describe(grid, template, cells.size, detection, detection.cost, count, (at, found) => {
    template.cells.cells[at] is some(value) and (found - value).abs() > tolerance
  })
}

// The template's compared values, in the order that their squares are added.
data Squares { values: List<F64> }

Squares is Scorer {
  spec fn cost_of(self, found: [F64]) -> F64 { sum_of_squares(@values, found, @values.size) }

  spec fn abandons_surely(self) -> Bool { true }

  fn score_one(self, take found: List<F64>) -> F64 { total_of(@values, found) }

  fn score_lanes(self, window: [F64], offsets: [Size], limit: F64) -> Costs? {
    totals_of(@values, window, offsets, limit)
  }
}

// Adds up the squares of the first `count` differences, in order.
spec fn sum_of_squares(wanted: [F64], found: [F64], count: Int) -> F64 {
  range_list(0, count).sum(i => {
    difference = (found.get(i) else F64.nan()) - (wanted.get(i) else F64.nan())
    difference * difference
  })
}

// The score of a placement. `cells` are the template's compared cells, in the order that they're
// added up, which only affects the rounding.
pub spec fn true_score(
  grid: Grid<F64>,
  template: Template<F64>,
  cells: [Cell<F64>],
  x: Int,
  y: Int,
  orientation: Orientation,
) -> F64 {
  sum_of_squares(
    cells.map(cell => cell.value),
    values_under(grid, template, cells, x, y, orientation),
    cells.size,
  )
}

fn total_of(values: [F64], found: [F64]) -> F64 {
  claim identical(result, sum_of_squares(values, found, values.size))

  var total = 0.0
  for i, value in values { total += (found[i] - value) * (found[i] - value) }

  total
}

// Adding a square never lowers a total, even with rounding,
// and NaN stays NaN. So once no lane is within the limit, none of them can qualify.
simd fn totals_of(values: [F64], window: [F64], offsets: [Size], limit: F64) -> Costs? {
  require offsets.size == values.size
  claim if result is some(costs) {
    every lane in 0..lanes {
      identical(costs[lane], sum_of_squares(values, values_at(window, offsets, lane), values.size))
    }
  }

  claim if result is none {
    every lane in 0..lanes {
      not (sum_of_squares(values, values_at(window, offsets, lane), values.size) <= limit)
    }
  }

  var totals = [0.0; lanes]
  for i, value in values {
    invariant every lane in 0..lanes {
      identical(totals[lane], sum_of_squares(values, values_at(window, offsets, lane), i))
    }

    found = window[offsets[i]..offsets[i] + lanes]
    for lane in 0..lanes {
      difference = found[lane] - value
      totals[lane] += difference * difference
    }

    if i % batch == batch - 1 and not search.any_within(totals, limit) {
      prove every lane in 0..lanes {
        not (sum_of_squares(values, values_at(window, offsets, lane), values.size) <= limit)
      } by {
        totals_only_rise(values, values_at(window, offsets, lane), i + 1, values.size, limit)
      }

      return none
    }
  }

  totals
}
