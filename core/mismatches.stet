// Scores a placement by how many compared cells differ.
//
// Stretches of the grid are counted in parallel. The placements that are within the limit are then
// offered in order of their counts.

part proofs/mismatches

import parallel
import ./chosen { Chosen }
import ./counted { Block, cover }
import ./gauge { most_cells }
import ./grid { Grid }
import ./offers { is_exact }
import ./orientation { Orientation }
import ./partial { Share }
import ./partial_symbols { SymbolViewer, has_score }
import ./probes { Counting, Plan, differs }
import ./report { Match, describe, describe_all }
import ./suppression { Detection }
import ./tally { Format, block }
import ./template { Cell, Template }
import ./terms { Options, Terms }
import ./symbol_survey

// A stretch has at least this many blocks, unless a test asks for fewer.
const usual_stretch = 128

// Overhanging placements are scanned if the template has fewer cells than this, and else surveyed.
const usually_surveyed = 256

pub fn find<T: Owned + Copy + Equal>(
  grid: Grid<T>,
  template: Template<T>,
  max_mismatches: Size,
  options: Options,
  least_stretch: Size = usual_stretch,
  least_surveyed: Size = usually_surveyed,
) -> List<Match> {
  claim if options.max_matches is some(most) { result.size <= most }
  claim report.are_distinct(result, template, options.max_overlap_percent)
  claim report.compare_different_cells(result, template)
  claim report.keep_clear_of(result, template, options.leave_out)
  claim every i in 1..result.size { result[i - 1].score <= result[i].score }
  claim every found in result {
    report.is_placement(grid, template, compared_cells(template).size, options, found)
      and found.score <= F64(max_mismatches)
  }

  claim every found in result {
    is_true(grid, template, compared_cells(template), options, found)
  }

  claim misses_nothing(
    result,
    grid,
    template,
    compared_cells(template),
    template.distinct_orientations(options.orientations),
    options,
    max_mismatches,
  )

  if options.max_matches == 0 or grid.cells.is_empty() { return [] }
  format = Format.new(min(max_mismatches, template.cells.cells.size))
  (cells, terms) =
    (compared_cells(template), Terms.new(grid, template, options, F64(max_mismatches)))
  counting = Counting { grid, template, cells, terms }
  blocks = count_all(counting, format, least_stretch)
  detections = if options.min_seen_percent is some(percent) {
    (viewer, share) = (SymbolViewer { grid, template, cells }, Share.new(cells.size, percent))
    if least_surveyed <= template.cells.cells.size <= most_cells
        and symbol_survey.rivals(viewer, terms, share, format, blocks) is some(surveyed) {
      detect(counting, format, blocks, surveyed)
    } else {
      partial.run(viewer, terms, share, _ => {}, rivals => detect(counting, format, blocks, rivals))
    }
  } else {
    detect(counting, format, blocks, [])
  }

  proof exact_means_allowed(counting, format, max_mismatches)
  matches =
    describe_all(template, detections, detection => match_at(grid, template, cells.size, detection))
  proof report.matches_meet_terms(grid, template, cells.size, options, terms, detections, matches)
  prove every i, found in matches { is_true(grid, template, cells, options, found) } by {
    counts_true_score(counting, found.corner.x, found.corner.y, found.orientation)
    cases is_exact(counting, format, detections[i])
  }

  proof nothing_is_missed(counting, format, options, max_mismatches, detections, matches)
  matches
}

// With a loose limit, counting takes about a second if the grid's cells times the template's are
// this many.
const long_count = 5e10

// Returns a far lower limit if enough whole placements meet it, as when a large piece of a map is
// being lined up. Finding out is quick, since nearly all are abandoned early.
pub fn promising_limit<T: Owned + Copy + Equal>(
  grid: Grid<T>,
  template: Template<T>,
  max_mismatches: Size,
  options: Options,
) -> Size? {
  claim if result is some(lower) { lower <= max_mismatches }

  wanted = try options.max_matches
  cells = template.cells.cells.size
  if F64(grid.cells.size) * F64(cells) < long_count or max_mismatches < cells / 8 { return none }
  limit = cells / 128
  whole = find(grid, template, limit, Options { ..options, min_seen_percent: none })
  if whole.size == wanted { limit } else { none }
}

// Returns the detections to report, best first, out of the whole placements and the rivals.
fn detect<T: Owned + Copy + Equal>(
  counting: Counting<T>,
  format: Format,
  take blocks: List<Block>,
  rivals: [Detection],
) -> List<Detection> {
  spec terms = counting.terms

  proved require terms.are_about(counting.grid, counting.template), counting.grid.width > 0
  proved require counting.template.has_cells(counting.cells)
  proved require every each in blocks { each.is_true(counting, format) }
  proved require every orientation: Orientation {
    every at: Size { cover(blocks, counting, format, orientation, at) }
  }

  claim terms.spacing.is_selection(result, terms.max_matches)
  claim every detection in result {
    (is_exact(counting, format, detection) and not terms.leave_out(detection))
      or rivals.has(detection)
  }

  claim every other: Detection {
    if is_exact(counting, format, other) and not terms.leave_out(other) {
      terms.spacing.accounts_for(result, terms.max_matches, other)
    }
  }

  var chosen = Chosen.new(
    counting.terms.spacing, counting.grid.width, counting.grid.height, counting.terms.max_matches,
    rivals, counting.terms.left_out,
  )
  offers.choose(counting, format, edit blocks, edit chosen)
  chosen.finish()
}

fn count_all<T: Owned + Copy + Equal>(
  counting: Counting<T>,
  format: Format,
  least_stretch: Size,
) -> List<Block> {
  proved require counting.terms.are_about(counting.grid, counting.template), counting.grid.width > 0
  proved require counting.template.has_cells(counting.cells)
  claim every each in result { each.is_true(counting, format) }
  claim every orientation: Orientation {
    every at: Size { cover(result, counting, format, orientation, at) }
  }

  (grid, plan) = (counting.grid, Plan<T>.new(counting, format.limit))

  // A stretch also reads as far past its end as a placement reaches, so it should be much longer.
  reaches = plan.families.map(family => (family.height - 1) * grid.width + family.width - 1)
  (least_reach, reach) = (reaches.min() else grid.cells.size, reaches.max() else 0)
  end = grid.cells.size - least_reach
  prove every orientation: Orientation {
    every at: Size {
      if counting.has_placement(orientation, at) { at < end }
    }
  } by {
    probes.ends_inside(plan, counting, orientation, at)
  }

  (all, length) = (end.ceil_div(block), max(least_stretch, min(6 * reach, end / 8) / block))
  stretches = parallel.filled_by(all.ceil_div(length), i => {
    counted.count(
      counting,
      plan,
      format,
      block * (i * length),
      min(length, all - i * length),
      reach,
    )
  })

  var blocks = List<Block>()
  for i, stretch in take stretches {
    invariant every orientation: Orientation {
      every at in 0..block * min(i * length, all) {
        cover(blocks, counting, format, orientation, at)
      }
    }

    blocks.append(stretch)
  }

  blocks
}

fn match_at<T: Owned + Copy + Equal>(
  grid: Grid<T>,
  template: Template<T>,
  compared: Size,
  detection: Detection,
) -> Match {
  claim report.shows(result, grid, template, compared, detection) and result.score == detection.cost

  // This is too many if the cost has been scaled up.
  wrong = detection.cost.floor().to_int() else panic("a count is finite")
  describe(grid, template, compared, detection, detection.cost, wrong, (at, found) => {
    template.cells.cells[at] is some(value) and found != value
  })
}

// Lets the public search's claims name the template's compared cells.
pub fn compared_cells<T: Owned + Copy + Equal>(template: Template<T>) -> List<Cell<T>> {
  template.compared()
}

// The match has its true score. That's the score of the cells inside the grid, if it may overhang.
pub spec fn is_true<T: Owned + Copy + Equal>(
  grid: Grid<T>,
  template: Template<T>,
  cells: [Cell<T>],
  options: Options,
  found: Match,
) -> Bool {
  (x, y, orientation) = (found.corner.x, found.corner.y, found.orientation)
  (report.is_whole(grid, template, cells.size, found)
      and found.score == F64(true_score(grid, template, cells, x, y, orientation)))
    or (options.min_seen_percent is not none
      and has_score(grid, template, cells, x, y, orientation, found.score, found.seen))
}

// How many of the template's compared cells differ from the grid's, in a whole placement.
pub spec fn true_score<T: Owned + Copy + Equal>(
  grid: Grid<T>,
  template: Template<T>,
  cells: [Cell<T>],
  x: Int,
  y: Int,
  orientation: Orientation,
) -> Int {
  cells.count(cell => {
    (across, down) = template.landing(cell.x, cell.y, orientation)
    differs(grid.cells, (y + down) * grid.width + x + across, cell.value)
  })
}

// The matches account for every whole placement in these orientations that qualifies.
pub spec fn misses_nothing<T: Owned + Copy + Equal>(
  matches: [Match],
  grid: Grid<T>,
  template: Template<T>,
  cells: [Cell<T>],
  orientations: [Orientation],
  options: Options,
  max_mismatches: Size,
) -> Bool {
  every orientation in orientations {
    every y in 0..grid.height {
      every x in 0..grid.width {
        if report.area_at(grid, template, x, y, orientation) is some(area) {
          score = true_score(grid, template, cells, x, y, orientation)
          if score <= max_mismatches {
            report.accounts_for(matches, template, options, area, orientation, F64(score), :lowest)
          }
        }
      }
    }
  }
}
