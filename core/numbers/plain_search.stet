// The plain search, which slides a template over a grid and scores every placement that it can't
// abandon. What a placement costs is left to a Scorer.

part proofs/plain_search

import parallel
import ../bitmap { Bitmap }
import ../grid { Frame, Grid, Rect }
import ../left_out { corners_left_out, is_left_out }
import ../orientation { Orientation }
import ../scoring { lanes }
import ../shortlist { Shortlist }
import ../suppression { Detection }
import ../template { Cell, Template }
import ../terms { Terms }
import ./numbers { values_under }
import ./scorer { Costs, Scorer, Scoring, values_at }

// How many cells a scorer compares between one look at the limit and the next.
pub const batch = 4

pub inline fn any_within(costs: Costs, limit: F64) -> Bool {
  claim result == any lane in 0..lanes { costs[lane] <= limit }

  var within: u32 = 0
  for lane in 0..lanes {
    within |= if costs[lane] <= limit { u32(1) << lane } else { 0 }
  }

  within != 0
}

// One orientation of the template, laid on a grid of a known width.
type Layout {
  orientation: Orientation,
  width: Size,
  height: Size,
  // How far each compared cell is from the top left corner, in the grid's list of cells.
  offsets: List<Size>,
  // A bit for each corner at which it's left out, if the caller leaves out anything.
  left_out: Bitmap?,
}

// Returns a bit for each of the placements from (x, y) rightward, which is set if it's left out.
inline fn Layout.lanes_left_out(self, x: Size, y: Size) -> u16 {
  claim every lane in 0..lanes { has_bit(result, lane) == @leaves_out(x + lane, y) }

  if @left_out is some(bits) { u16.wrap(bits.run_from(y * bits.width + x)) } else { 0 }
}

// Returns the detections to report, best first, out of the whole placements and the rivals.
internal fn run<S: Scorer>(
  scoring: Scoring<S>,
  terms: Terms,
  rivals: [Detection] = [],
) -> List<Detection> {
  proved require terms.are_about(scoring.grid, scoring.template)
  claim terms.are_met_by(result, rivals)
  claim every detection in result { scoring.is_exact(detection) or rivals.has(detection) }
  claim if scoring.scorer.abandons_surely() {
    every each: Detection {
      if terms.allow(each) and scoring.is_exact(each) {
        terms.spacing.accounts_for(result, terms.max_matches, each)
      }
    }
  }

  (grid, scorer) = (scoring.grid, scoring.scorer)
  if terms.max_matches == 0 or grid.cells.is_empty() { return [] }
  layouts = terms.orientations.map(
    orientation => lay_out(scoring.template, scoring.cells, orientation, grid, terms.left_out)
  )

  prove every each: Detection {
    is_true(grid, layouts, scorer, each)
      == (terms.have_placement(each.x, each.y, each.orientation)
        and each.unseen == 0
        and not terms.leave_out(each)
        and scoring.is_exact(each))
  } by {
    prove every layout in layouts {
      identical(
        values_at(grid.cells, layout.offsets, each.y * grid.width + each.x),
        values_under(grid, scoring.template, scoring.cells, each.x, each.y, layout.orientation),
      )
    }
  }

  // If a cutoff was too tight, the scan is repeated with room for twice as many detections. A quota
  // that the grid can't fill cuts nothing off, so this ends.
  var quota = terms.max_matches else 0
  while 0 < quota <= Size.max_items() {
    var shortlist = Shortlist.new(terms.spacing, quota, terms.max_cost)
    scan(grid, layouts, edit shortlist, scorer)
    shortlist.add_all(rivals)
    if shortlist.finish(terms.max_matches) is some(detections) { return detections }
    quota *= 2
  }

  var shortlist = Shortlist.new(terms.spacing, none, terms.max_cost)
  scan(grid, layouts, edit shortlist, scorer)
  shortlist.add_all(rivals)
  shortlist.finish(terms.max_matches) else panic("only a quota can cut detections off")
}

// A job is this many positions of one row.
const job_width = 256

// Jobs run in parallel if they'd compare at least this many cells, were nothing abandoned.
const least_parallel_work = 1_000_000

// The jobs of a wave share one limit, so waves start small, while that's still falling quickly.
// They go in reading order, so that a placement would lose a tie with any in an earlier wave.
fn scan(grid: Grid<F64>, layouts: [Layout], edit shortlist: Shortlist, scorer: any Scorer) {
  proved require every layout in layouts { layout.suits(grid.width) }
  proved require shortlist.detections.is_empty()
  claim every detection in shortlist.detections { is_true(grid, layouts, scorer, detection) }
  claim every each: Detection {
    if is_due(grid, layouts, scorer, shortlist.max_cost, each) { shortlist.covers(each) }
  }

  across = grid.width.ceil_div(job_width)
  job_work = min(grid.width, job_width) * layouts.sum(layout => layout.offsets.size)
  var done = 0
  while done < across * grid.height {
    invariant every detection in shortlist.detections { is_true(grid, layouts, scorer, detection) }
    invariant every each: Detection {
      if is_due(grid, layouts, scorer, shortlist.max_cost, each) and job_of(grid, each) < done {
        shortlist.covers(each)
      }
    }

    (first, limit) = (done, shortlist.limit)
    wave = min(4 + min(done / 8, 250), across * grid.height - done)
    if job_work < least_parallel_work / wave {
      shortlist.add_all(scan_job(grid, layouts, done, limit, scorer))
      done += 1
    } else {
      found = parallel.filled_by(wave, i => scan_job(grid, layouts, first + i, limit, scorer))
      spec before = shortlist
      for i, detections in found {
        invariant every detection in shortlist.detections {
          is_true(grid, layouts, scorer, detection)
        }

        invariant every each: Detection {
          if before.covers(each) { shortlist.covers(each) }
        }

        invariant every each: Detection {
          if is_due(grid, layouts, scorer, limit, each)
              and first <= job_of(grid, each) < first + i {
            shortlist.covers(each)
          }
        }

        shortlist.add_all(detections)
      }

      done += wave
    }
  }
}

fn scan_job(
  grid: Grid<F64>,
  layouts: [Layout],
  job: Size,
  limit: F64,
  scorer: any Scorer,
) -> List<Detection> {
  proved require every layout in layouts { layout.suits(grid.width) }
  claim every detection in result { is_true(grid, layouts, scorer, detection) }
  claim every each: Detection {
    if is_due(grid, layouts, scorer, limit, each) and job_of(grid, each) == job { result.has(each) }
  }

  across = grid.width.ceil_div(job_width)
  (left, y) = (job % across * job_width, job / across)
  var found = List<Detection>()
  for step in 0..min(job_width, grid.width - left).ceil_div(lanes) {
    invariant every each: Detection {
      if is_due(grid, layouts, scorer, limit, each)
          and each.y == y
          and left <= each.x < left + lanes * step {
        found.has(each)
      }
    }

    x = left + lanes * step
    for layout in layouts { scan_block(grid, layout, x, y, limit, scorer, edit found) }
  }

  found
}

// Adds the placements from (x, y) rightward that are within the limit, and aren't left out.
inline fn scan_block(
  grid: Grid<F64>,
  layout: Layout,
  x: Size,
  y: Size,
  limit: F64,
  scorer: any Scorer,
  edit found: List<Detection>,
) {
  proved require layout.suits(grid.width)
  claim every each in found { (old found).has(each) or layout.has(grid, scorer, each) }
  claim every each in old found { found.has(each) }
  claim every each: Detection {
    if scorer.abandons_surely()
        and layout.has(grid, scorer, each)
        and each.cost <= limit
        and each.y == y
        and x <= each.x < x + lanes {
      found.has(each)
    }
  }

  left_out = layout.lanes_left_out(x, y)
  if left_out == ~u16(0) { return }
  costs = score_block(grid, layout, x, y, limit, scorer) else return
  for lane in 0..min(lanes, grid.width - layout.width + 1 - x) {
    invariant every each: Detection {
      if layout.has(grid, scorer, each)
          and each.cost <= limit
          and each.y == y
          and x <= each.x < x + lane {
        found.has(each)
      }
    }

    cost = costs[lane]
    if cost <= limit and (left_out >> lane) & 1 == 0 {
      found.push(Detection { cost, x: x + lane, y, orientation: layout.orientation })
    }
  }
}

fn lay_out(
  template: Template<F64>,
  order: [Cell<F64>],
  orientation: Orientation,
  grid: Grid<F64>,
  left_out: [Rect],
) -> Layout {
  claim result.orientation == orientation and result.suits(grid.width)
  claim (result.width, result.height)
    == orientation.size_of(template.cells.width, template.cells.height)
  claim result.offsets.size == order.size and every i, cell in order {
    (x, y) = template.landing(cell.x, cell.y, orientation)
    result.offsets[i] == y * grid.width + x
  }

  claim every x in 0..grid.width {
    every y in 0..grid.height {
      result.leaves_out(x, y)
        == is_left_out(Frame { x, y, width: result.width, height: result.height }, left_out)
    }
  }

  (width, height) = orientation.size_of(template.cells.width, template.cells.height)
  var offsets = List<Size>()
  for cell in order {
    (x, y) = template.position(cell, orientation)
    offsets.push(y * grid.width + x)
  }

  corners = if left_out.is_empty() {
    none
  } else {
    corners_left_out(grid.width, grid.height, width, height, left_out)
  }

  Layout { orientation, width, height, offsets, left_out: corners }
}

// Scores the placements from (x, y) rightward. Lanes that run off the grid's right edge read
// whatever follows, so the caller has to ignore them.
inline fn score_block(
  grid: Grid<F64>,
  layout: Layout,
  x: Size,
  y: Size,
  limit: F64,
  scorer: any Scorer,
) -> Costs? {
  proved require layout.suits(grid.width)
  claim if result is some(costs) {
    y + layout.height <= grid.height and every lane in 0..lanes {
      if x + lane + layout.width <= grid.width {
        identical(
          costs[lane],
          scorer.cost_of(values_at(grid.cells, layout.offsets, y * grid.width + x + lane)),
        )
      }
    }
  }

  claim if result is none and scorer.abandons_surely() and y + layout.height <= grid.height {
    every lane in 0..lanes {
      if x + lane + layout.width <= grid.width {
        not (scorer.cost_of(values_at(grid.cells, layout.offsets, y * grid.width + x + lane))
          <= limit)
      }
    }
  }

  if x + layout.width > grid.width or y + layout.height > grid.height { return none }
  window = grid.cells[y * grid.width + x..]
  needed = (layout.height - 1) * grid.width + layout.width + lanes - 1
  if window.size >= needed { return scorer.score_lanes(window, layout.offsets, limit) }

  // Nothing follows the grid's last row, so those lanes are given something to read.
  var padded = copy window
  padded.grow_to(needed, window[0])
  scorer.score_lanes(padded, layout.offsets, limit)
}
