// Lemmas for mismatches.stet.

part of mismatches

proof fn exact_means_allowed<T: Owned + Copy + Equal>(
  counting: Counting<T>,
  format: Format,
  max_mismatches: Size,
) {
  require identical(counting.terms.max_cost, F64(max_mismatches)), format.limit <= max_mismatches
  claim every each: Detection {
    if is_exact(counting, format, each) { counting.terms.would_allow(each) }
  }

  prove F64(format.limit) <= F64(max_mismatches)
}

proof fn counts_true_score<T: Owned + Copy + Equal>(
  counting: Counting<T>,
  x: Int,
  y: Int,
  orientation: Orientation,
) {
  claim counting.wrong(orientation, y * counting.grid.width + x)
    == true_score(counting.grid, counting.template, counting.cells, x, y, orientation)
}

proof fn nothing_is_missed<T: Owned + Copy + Equal>(
  counting: Counting<T>,
  format: Format,
  options: Options,
  max_mismatches: Size,
  detections: [Detection],
  matches: [Match],
) {
  spec grid = counting.grid
  spec template = counting.template
  spec terms = counting.terms

  require terms.are_for(grid, template, options), matches.size == detections.size
  require format.limit >= min(max_mismatches, counting.cells.size)
  require every i, found in matches {
    report.shows(found, grid, template, counting.cells.size, detections[i])
      and found.score == detections[i].cost
  }

  require every other: Detection {
    if is_exact(counting, format, other) and not terms.leave_out(other) {
      terms.spacing.accounts_for(detections, terms.max_matches, other)
    }
  }

  claim misses_nothing(
    matches, grid, template, counting.cells, terms.orientations, options, max_mismatches,
  )

  prove every orientation in terms.orientations {
    every y in 0..grid.height {
      every x in 0..grid.width {
        if report.area_at(grid, template, x, y, orientation) is some(area) {
          score = true_score(grid, template, counting.cells, x, y, orientation)
          if score <= max_mismatches {
            report.accounts_for(matches, template, options, area, orientation, F64(score), :lowest)
          }
        }
      }
    }
  } by {
    if report.area_at(grid, template, x, y, orientation) is some(area) {
      count = counting.wrong(orientation, y * grid.width + x)
      if count <= max_mismatches {
        other = Detection { cost: F64(count), x, y, orientation }
        report.matches_account_for(
          grid, template, counting.cells.size, options, terms, detections, matches, other,
        )
      }
    }
  }
}

// A list that's full at one limit would be the same at any higher one.
proof fn a_full_list_needs_no_more<T: Owned + Copy + Equal>(
  search: Search<T>,
  orientations: [Orientation],
  matches: [Match],
  lower: Size,
  higher: Size,
) {
  spec grid = search.grid
  spec template = search.template
  spec options = search.options

  require lower == higher or (lower < higher and matches.size == options.max_matches)
  require every found in matches { found.score <= F64(lower) }
  require misses_nothing(matches, grid, template, search.cells, orientations, options, lower)

  claim misses_nothing(matches, grid, template, search.cells, orientations, options, higher)
}

// A match that sees every compared cell has the score of a whole one, even if it overhangs.
pub proof fn fully_seen_scores_as_whole<T: Owned + Copy + Equal>(
  grid: Grid<T>,
  template: Template<T>,
  cells: [Cell<T>],
  options: Options,
  found: Match,
) {
  require is_true(grid, template, cells, options, found), found.seen == cells.size
  claim found.score
    == F64(true_score(grid, template, cells, found.corner.x, found.corner.y, found.orientation))
}
