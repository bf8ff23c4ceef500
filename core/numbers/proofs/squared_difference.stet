// Lemmas for squared_difference.stet.

part of squared_difference

proof fn totals_only_rise(wanted: [F64], found: [F64], done: Int, count: Int, limit: F64) {
  require 0 <= done <= count
  claim if sum_of_squares(wanted, found, count) <= limit {
    sum_of_squares(wanted, found, done) <= limit
  }

  if done < count { totals_only_rise(wanted, found, done, count - 1, limit) }
}

proof fn nothing_is_missed(
  scoring: Scoring<Squares>,
  options: Options,
  terms: Terms,
  max_total: F64,
  detections: [Detection],
  matches: [Match],
) {
  spec grid = scoring.grid
  spec template = scoring.template

  require terms.are_for(grid, template, options),
    identical(terms.max_cost, min(max_total, F64.max_value()))
  require identical(scoring.scorer.values, scoring.cells.map(cell => cell.value))
  require matches.size == detections.size
  require every i, found in matches {
    report.shows(found, grid, template, scoring.cells.size, detections[i])
      and found.score == detections[i].cost
  }

  require every each: Detection {
    if terms.allow(each) and scoring.is_exact(each) {
      terms.spacing.accounts_for(detections, terms.max_matches, each)
    }
  }

  claim misses_nothing(
    matches, grid, template, scoring.cells, terms.orientations, options, max_total,
  )

  prove every orientation in terms.orientations {
    every y in 0..grid.height {
      every x in 0..grid.width {
        if report.area_at(grid, template, x, y, orientation) is some(area) {
          score = true_score(grid, template, scoring.cells, x, y, orientation)
          if score.is_finite() and score <= max_total {
            report.accounts_for(matches, template, options, area, orientation, score, :lowest)
          }
        }
      }
    }
  } by {
    cost = scoring.true_cost(x, y, orientation)
    if cost.is_finite() and cost <= max_total and terms.have_placement(x, y, orientation) {
      other = Detection { cost, x, y, orientation }
      report.matches_account_for(
        grid, template, scoring.cells.size, options, terms, detections, matches, other,
      )
    }
  }
}

// A match that sees every compared cell has the score of a whole one, even if it overhangs.
pub proof fn fully_seen_scores_as_whole(
  grid: Grid<F64>,
  template: Template<F64>,
  cells: [Cell<F64>],
  options: Options,
  found: Match,
) {
  require is_true(grid, template, cells, options, found), found.seen == cells.size
  claim found.score
    == true_score(grid, template, cells, found.corner.x, found.corner.y, found.orientation)
}
