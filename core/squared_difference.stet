// Scores a placement by the sum of the squares of its cells' differences.

import ./grid { Grid }
import ./hunt { Effort }
import ./numbers { NonNegative, extremes_first, found_under, values_under }
import ./report { Match, describe, describe_all }
import ./search { Costs, batch, lanes }
import ./suppression { Detection }
import ./template { Cell, Template, TemplateError }
import ./terms { Options, Terms }

pub fn find(
  grid: Grid<F64>,
  template: Template<F64>,
  max_total: NonNegative,
  options: Options,
  tolerance: NonNegative,
) -> List<Match> fails TemplateError {
  claim if succeeds {
    if options.max_matches is some(most) { result.size <= most }
  }

  claim if succeeds { report.are_distinct(result, options.max_overlap_percent) }
  claim if succeeds {
    every i in 1..result.size { result[i - 1].score <= result[i].score }
  }

  claim if succeeds {
    every found in result {
      report.is_placement(grid, template, options, found) and found.score <= max_total
    }
  }

  cells = extremes_first(template)

  // An infinite total is no score, so it mustn't pass an infinite limit.
  terms = Terms.new(grid, template, options, min(max_total, F64.max_value()))
  detections = quick_detections(grid, template, cells, terms)
    else plain_detections(grid, template, cells, terms)

  matches = describe_all(template, detections, detection => {
    match_at(grid, template, cells, tolerance, detection)
  })

  proof report.matches_meet_terms(grid, template, options, terms, detections, matches)
  matches
}

fn match_at(
  grid: Grid<F64>,
  template: Template<F64>,
  cells: [Cell<F64>],
  tolerance: F64,
  detection: Detection,
) -> Match {
  claim report.shows(result, template, detection) and result.score == detection.cost

  var count = 0
  for i, found in found_under(
    grid, template, cells, detection.x, detection.y, detection.orientation,
  ) {
    count += Int((found - cells[i].value).abs() > tolerance)
  }

  describe(grid, template, detection, detection.cost, count, (at, found) => {
    template.cells.cells[at] is some(value) and (found - value).abs() > tolerance
  })
}

fn quick_detections(
  grid: Grid<F64>,
  template: Template<F64>,
  cells: [Cell<F64>],
  terms: Terms,
  effort: Effort = Effort {},
) -> List<Detection>? {
  hunt.run(:squares, grid, template, terms, effort, (x, y, orientation) => {
    total_of(cells, found_under(grid, template, cells, x, y, orientation))
  })
}

// Rounds just as one lane of `score` does.
fn total_of(cells: [Cell<F64>], found: [F64]) -> F64 {
  var total = 0.0
  for i, cell in cells { total += (found[i] - cell.value) * (found[i] - cell.value) }
  total
}

fn plain_detections(
  grid: Grid<F64>,
  template: Template<F64>,
  cells: [Cell<F64>],
  terms: Terms,
) -> List<Detection> {
  proved require terms.are_about(grid, template)
  claim terms.are_met_by(result)

  values = cells.map(cell => cell.value)
  search.run(grid, template, cells, terms, (window, offsets, limit) => {
    score(values, window, offsets, limit)
  })
}

// A scoring function for `search.run`. Adding a square never lowers a total, even with rounding,
// and NaN stays NaN. So once no lane is within the limit, none of them can qualify.
simd fn score(values: [F64], window: [F64], offsets: [Size], limit: F64) -> Costs? {
  require offsets.size == values.size

  var totals = [0.0; lanes]
  for i, value in values {
    found = window[offsets[i]..offsets[i] + lanes]
    for lane in 0..lanes {
      difference = found[lane] - value
      totals[lane] += difference * difference
    }

    if i % batch == batch - 1 and not search.any_within(totals, limit) { return none }
  }

  totals
}
