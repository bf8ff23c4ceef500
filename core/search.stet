// The plain search, which slides a template over a grid and scores every placement that it can't
// abandon. What a placement costs is left to a scoring function.

import parallel
import ./grid { Grid, Rect }
import ./orientation { Orientation }
import ./shortlist { Shortlist }
import ./suppression { Detection }
import ./template { Cell, Template }
import ./terms { Terms }

// Placements are scored this many at a time, side by side, so that each takes one lane of a vector.
pub const lanes = 16

// A lane's cost is NaN or above the limit if its placement doesn't qualify.
pub type Costs = [F64; lanes]

// How many cells a scoring function compares between one look at the limit and the next.
pub const batch = 4

pub inline fn any_within(costs: Costs, limit: F64) -> Bool {
  var within: u32 = 0
  for lane in 0..lanes {
    within |= if costs[lane] <= limit { u32(1) << lane } else { 0 }
  }

  within != 0
}

// One orientation of the template, laid on a grid of a known width.
type Layout {
  orientation: Orientation,
  width: Size,
  height: Size,
  // How far each compared cell is from the top left corner, in the grid's list of cells.
  offsets: List<Size>,
}

// Returns the cells that a detection covers, whether or not they're masked.
pub fn area_of<T: Owned + Copy + Equal>(template: Template<T>, detection: Detection) -> Rect {
  (width, height) = detection.orientation.size_of(template.cells.width, template.cells.height)
  Rect { x: detection.x, y: detection.y, width, height }
}

// Returns the detections to report, best first.
//
// `order` has the template's compared cells, in the order that `score` wants them.
// score(window, offsets, limit) has to compare order[i] with window[offsets[i] + lane], and give
// the exact cost in each lane where that's within the limit. It may return none if there's no such
// lane.
internal fn run<T: Owned + Copy + Equal>(
  grid: Grid<T>,
  template: Template<T>,
  order: [Cell<T>],
  terms: Terms,
  score: pure fn([T], [Size], F64) -> Costs?,
) -> List<Detection> {
  proved require terms.are_about(grid, template)
  claim terms.are_met_by(result)

  if terms.max_matches == 0 or grid.cells.is_empty() { return [] }
  layouts = terms.orientations.map(orientation => lay_out(template, order, orientation, grid.width))

  // If a cutoff was too tight, the scan is repeated with room for twice as many detections. A quota
  // that the grid can't fill cuts nothing off, so this ends.
  var quota = terms.max_matches else 0
  while 0 < quota <= Size.max_items() {
    var shortlist = Shortlist.new(terms.spacing, quota, terms.max_cost)
    scan(grid, terms, layouts, edit shortlist, score)
    if shortlist.finish(terms.max_matches) is some(detections) { return detections }
    quota *= 2
  }

  var shortlist = Shortlist.new(terms.spacing, none, terms.max_cost)
  scan(grid, terms, layouts, edit shortlist, score)
  shortlist.finish(terms.max_matches) else panic("only a quota can cut detections off")
}

// A job is this many positions of one row.
const job_width = 256

// Jobs run in parallel if they'd compare at least this many cells, were nothing abandoned.
const least_parallel_work = 1_000_000

// The jobs of a wave share one limit, so waves start small, while that's still falling quickly.
fn scan<T: Owned + Copy>(
  grid: Grid<T>,
  terms: Terms,
  layouts: [Layout],
  edit shortlist: Shortlist,
  score: pure fn([T], [Size], F64) -> Costs?,
) {
  proved require are_laid_out(grid, terms, layouts)
  proved require shortlist.detections.is_empty()
  claim every detection in shortlist.detections {
    terms.have_placement(detection.x, detection.y, detection.orientation)
  }

  across = grid.width.ceil_div(job_width)
  job_work = min(grid.width, job_width) * layouts.sum(layout => layout.offsets.size)
  var done = 0
  while done < across * grid.height {
    invariant every detection in shortlist.detections {
      terms.have_placement(detection.x, detection.y, detection.orientation)
    }

    (first, limit) = (done, shortlist.limit)
    wave = min(4 + min(done / 8, 250), across * grid.height - done)
    if job_work < least_parallel_work / wave {
      shortlist.add_all(
        scan_job(grid, terms, layouts, done % across * job_width, done / across, limit, score)
      )
      done += 1
    } else {
      found = parallel.filled_by(wave, i => {
        scan_job(
          grid,
          terms,
          layouts,
          (first + i) % across * job_width,
          (first + i) / across,
          limit,
          score,
        )
      })

      for detections in found { shortlist.add_all(detections) }
      done += wave
    }
  }
}

fn scan_job<T: Owned + Copy>(
  grid: Grid<T>,
  terms: Terms,
  layouts: [Layout],
  left: Size,
  y: Size,
  limit: F64,
  score: pure fn([T], [Size], F64) -> Costs?,
) -> List<Detection> {
  proved require are_laid_out(grid, terms, layouts)
  claim every detection in result {
    terms.have_placement(detection.x, detection.y, detection.orientation)
  }

  var found = List<Detection>()
  for x in left..min(left + job_width, grid.width) by lanes {
    for layout in layouts {
      costs = score_block(grid, layout, x, y, limit, score) else continue
      for lane in 0..min(lanes, grid.width - layout.width + 1 - x) {
        cost = costs[lane]
        if cost <= limit {
          found.push(Detection { cost, x: x + lane, y, orientation: layout.orientation })
        }
      }
    }
  }

  found
}

spec fn are_laid_out<T: Owned + Copy>(grid: Grid<T>, terms: Terms, layouts: [Layout]) -> Bool {
  (terms.width, terms.height) == (grid.width, grid.height) and every layout in layouts {
    terms.orientations.has(layout.orientation)
      and (layout.width, layout.height)
        == layout.orientation.size_of(terms.spacing.width, terms.spacing.height)
  }
}

fn lay_out<T: Owned + Copy + Equal>(
  template: Template<T>,
  order: [Cell<T>],
  orientation: Orientation,
  grid_width: Size,
) -> Layout {
  (width, height) = orientation.size_of(template.cells.width, template.cells.height)
  var offsets = List<Size>()
  for cell in order {
    (x, y) = template.position(cell, orientation)
    offsets.push(y * grid_width + x)
  }

  Layout { orientation, width, height, offsets }
}

// Scores the placements from (x, y) rightward. Lanes that run off the grid's right edge read
// whatever follows, so the caller has to ignore them.
inline fn score_block<T: Owned + Copy>(
  grid: Grid<T>,
  layout: Layout,
  x: Size,
  y: Size,
  limit: F64,
  score: pure fn([T], [Size], F64) -> Costs?,
) -> Costs? {
  if x + layout.width > grid.width or y + layout.height > grid.height { return none }
  window = grid.cells[y * grid.width + x..]
  needed = (layout.height - 1) * grid.width + layout.width + lanes - 1
  if window.size >= needed { return score(window, layout.offsets, limit) }

  // Nothing follows the grid's last row, so those lanes are given something to read.
  var padded = copy window
  padded.grow_to(needed, window[0])
  score(padded, layout.offsets, limit)
}
