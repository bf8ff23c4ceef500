// Scores a placement by how many compared cells differ.

part proofs/mismatches

import ../grid { Grid }
import ../orientation { Orientation }
import ../report { Match, describe, describe_all }
import ../suppression { Detection }
import ../template { Cell, Template }
import ../terms { Options }
import ./offers { is_exact }
import ./partial_symbols { has_score }
import ./probes { Counting, differs }
import ./symbol_route { Search, Settings }
import ./tally { Format }

pub fn find<T: Owned + Copy + Equal>(
  grid: Grid<T>,
  template: Template<T>,
  max_mismatches: Size,
  options: Options,
  settings: Settings = Settings {},
) -> List<Match> {
  claim if options.max_matches is some(most) { result.size <= most }
  claim report.are_distinct(result, template, options.max_overlap_percent)
  claim report.compare_different_cells(result, template)
  claim report.keep_clear_of(result, template, options.leave_out)
  claim every i in 1..result.size { result[i - 1].score <= result[i].score }
  claim every found in result {
    report.is_placement(grid, template, compared_cells(template).size, options, found)
      and found.score <= F64(max_mismatches)
  }

  claim every found in result {
    is_true(grid, template, compared_cells(template), options, found)
  }

  claim misses_nothing(
    result,
    grid,
    template,
    compared_cells(template),
    template.distinct_orientations(options.orientations),
    options,
    max_mismatches,
  )

  if options.max_matches == 0 or grid.cells.is_empty() { return [] }
  cells = compared_cells(template)
  search = Search { grid, template, cells, options }
  (detections, limit) = symbol_route.detect(search, max_mismatches, settings)

  spec terms = search.terms(limit)
  spec format = search.format(limit)
  spec counting = Counting { grid, template, cells, terms }
  prove F64(limit) <= F64(max_mismatches)
  proof exact_means_allowed(counting, format, limit)
  matches =
    describe_all(template, detections, detection => match_at(grid, template, cells.size, detection))
  proof report.matches_meet_terms(grid, template, cells.size, options, terms, detections, matches)
  prove every i, found in matches { is_true(grid, template, cells, options, found) } by {
    counts_true_score(counting, found.corner.x, found.corner.y, found.orientation)
    cases is_exact(counting, format, detections[i])
  }

  proof nothing_is_missed(counting, format, options, limit, detections, matches)
  proof a_full_list_needs_no_more(search, terms.orientations, matches, limit, max_mismatches)
  matches
}

fn match_at<T: Owned + Copy + Equal>(
  grid: Grid<T>,
  template: Template<T>,
  compared: Size,
  detection: Detection,
) -> Match {
  claim report.shows(result, grid, template, compared, detection) and result.score == detection.cost

  // This is too many if the cost has been scaled up.
  wrong = detection.cost.floor().to_int() else panic("a count is finite")
  describe(grid, template, compared, detection, detection.cost, wrong, (at, found) => {
    template.cells.cells[at] is some(value) and found != value
  })
}

// Lets the public search's claims name the template's compared cells.
pub fn compared_cells<T: Owned + Copy + Equal>(template: Template<T>) -> List<Cell<T>> {
  template.compared()
}

// The match has its true score. That's the score of the cells inside the grid, if it may overhang.
pub spec fn is_true<T: Owned + Copy + Equal>(
  grid: Grid<T>,
  template: Template<T>,
  cells: [Cell<T>],
  options: Options,
  found: Match,
) -> Bool {
  (x, y, orientation) = (found.corner.x, found.corner.y, found.orientation)
  (report.is_whole(grid, template, cells.size, found)
      and found.score == F64(true_score(grid, template, cells, x, y, orientation)))
    or (options.min_seen_percent is not none
      and has_score(grid, template, cells, x, y, orientation, found.score, found.seen))
}

// How many of the template's compared cells differ from the grid's, in a whole placement.
pub spec fn true_score<T: Owned + Copy + Equal>(
  grid: Grid<T>,
  template: Template<T>,
  cells: [Cell<T>],
  x: Int,
  y: Int,
  orientation: Orientation,
) -> Int {
  cells.count(cell => {
    (across, down) = template.landing(cell.x, cell.y, orientation)
    differs(grid.cells, (y + down) * grid.width + x + across, cell.value)
  })
}

// The matches account for every whole placement in these orientations that qualifies.
pub spec fn misses_nothing<T: Owned + Copy + Equal>(
  matches: [Match],
  grid: Grid<T>,
  template: Template<T>,
  cells: [Cell<T>],
  orientations: [Orientation],
  options: Options,
  max_mismatches: Size,
) -> Bool {
  every orientation in orientations {
    every y in 0..grid.height {
      every x in 0..grid.width {
        if report.area_at(grid, template, x, y, orientation) is some(area) {
          score = true_score(grid, template, cells, x, y, orientation)
          if score <= max_mismatches {
            report.accounts_for(matches, template, options, area, orientation, F64(score), :lowest)
          }
        }
      }
    }
  }
}
