// The plain search, which slides a template over a grid and scores every placement that it can't
// abandon. What a placement costs is left to a Scorer.

import parallel
import ./grid { Grid, Rect }
import ./orientation { Orientation }
import ./scoring { Costs, Scorer, Scoring, lanes, values_at }
import ./shortlist { Shortlist }
import ./suppression { Detection }
import ./template { Cell, Template }
import ./terms { Terms }

// How many cells a scorer compares between one look at the limit and the next.
pub const batch = 4

pub inline fn any_within(costs: Costs, limit: F64) -> Bool {
  var within: u32 = 0
  for lane in 0..lanes {
    within |= if costs[lane] <= limit { u32(1) << lane } else { 0 }
  }

  within != 0
}

// One orientation of the template, laid on a grid of a known width.
type Layout {
  orientation: Orientation,
  width: Size,
  height: Size,
  // How far each compared cell is from the top left corner, in the grid's list of cells.
  offsets: List<Size>,
}

// Each compared cell is inside the layout's rectangle.
spec fn Layout.suits(self, grid_width: Size) -> Bool {
  every offset in @offsets { offset < (@height - 1) * grid_width + @width }
}

// Returns the cells that a detection covers, whether or not they're masked.
pub fn area_of<T: Owned + Copy + Equal>(template: Template<T>, detection: Detection) -> Rect {
  (width, height) = detection.orientation.size_of(template.cells.width, template.cells.height)
  Rect { x: detection.x, y: detection.y, width, height }
}

// Returns the detections to report, best first.
internal fn run<S: Scorer>(scoring: Scoring<S>, terms: Terms) -> List<Detection> {
  proved require terms.are_about(scoring.grid, scoring.template)
  claim terms.are_met_by(result)
  claim every detection in result { scoring.is_exact(detection) }

  (grid, scorer) = (scoring.grid, scoring.scorer)
  if terms.max_matches == 0 or grid.cells.is_empty() { return [] }
  layouts = terms.orientations.map(
    orientation => lay_out(scoring.template, scoring.cells, orientation, grid.width)
  )

  // If a cutoff was too tight, the scan is repeated with room for twice as many detections. A quota
  // that the grid can't fill cuts nothing off, so this ends.
  var quota = terms.max_matches else 0
  while 0 < quota <= Size.max_items() {
    var shortlist = Shortlist.new(terms.spacing, quota, terms.max_cost)
    scan(grid, layouts, edit shortlist, scorer)
    if shortlist.finish(terms.max_matches) is some(detections) { return detections }
    quota *= 2
  }

  var shortlist = Shortlist.new(terms.spacing, none, terms.max_cost)
  scan(grid, layouts, edit shortlist, scorer)
  shortlist.finish(terms.max_matches) else panic("only a quota can cut detections off")
}

// A job is this many positions of one row.
const job_width = 256

// Jobs run in parallel if they'd compare at least this many cells, were nothing abandoned.
const least_parallel_work = 1_000_000

// The jobs of a wave share one limit, so waves start small, while that's still falling quickly.
fn scan(grid: Grid<F64>, layouts: [Layout], edit shortlist: Shortlist, scorer: any Scorer) {
  proved require every layout in layouts { layout.suits(grid.width) }
  proved require shortlist.detections.is_empty()
  claim every detection in shortlist.detections { is_true(grid, layouts, scorer, detection) }

  across = grid.width.ceil_div(job_width)
  job_work = min(grid.width, job_width) * layouts.sum(layout => layout.offsets.size)
  var done = 0
  while done < across * grid.height {
    invariant every detection in shortlist.detections { is_true(grid, layouts, scorer, detection) }

    (first, limit) = (done, shortlist.limit)
    wave = min(4 + min(done / 8, 250), across * grid.height - done)
    if job_work < least_parallel_work / wave {
      shortlist.add_all(
        scan_job(grid, layouts, done % across * job_width, done / across, limit, scorer)
      )
      done += 1
    } else {
      found = parallel.filled_by(wave, i => {
        scan_job(
          grid,
          layouts,
          (first + i) % across * job_width,
          (first + i) / across,
          limit,
          scorer,
        )
      })

      for detections in found { shortlist.add_all(detections) }
      done += wave
    }
  }
}

fn scan_job(
  grid: Grid<F64>,
  layouts: [Layout],
  left: Size,
  y: Size,
  limit: F64,
  scorer: any Scorer,
) -> List<Detection> {
  proved require every layout in layouts { layout.suits(grid.width) }
  claim every detection in result { is_true(grid, layouts, scorer, detection) }

  var found = List<Detection>()
  for x in left..min(left + job_width, grid.width) by lanes {
    for layout in layouts {
      costs = score_block(grid, layout, x, y, limit, scorer) else continue
      for lane in 0..min(lanes, grid.width - layout.width + 1 - x) {
        cost = costs[lane]
        if cost <= limit {
          found.push(Detection { cost, x: x + lane, y, orientation: layout.orientation })
        }
      }
    }
  }

  found
}

// The detection is inside the grid in one of the layouts, and has its exact cost.
spec fn is_true(
  grid: Grid<F64>,
  layouts: [Layout],
  scorer: any Scorer,
  detection: Detection,
) -> Bool {
  any layout in layouts { layout.has(grid, scorer, detection) }
}

spec fn Layout.has(self, grid: Grid<F64>, scorer: any Scorer, detection: Detection) -> Bool {
  detection.orientation == @orientation
    and detection.x + @width <= grid.width
    and detection.y + @height <= grid.height
    and detection.cost
      == scorer.cost_of(values_at(grid.cells, @offsets, detection.y * grid.width + detection.x))
}

fn lay_out(
  template: Template<F64>,
  order: [Cell<F64>],
  orientation: Orientation,
  grid_width: Size,
) -> Layout {
  claim result.orientation == orientation and result.suits(grid_width)
  claim (result.width, result.height)
    == orientation.size_of(template.cells.width, template.cells.height)
  claim result.offsets.size == order.size and every i, cell in order {
    (x, y) = template.landing(cell.x, cell.y, orientation)
    result.offsets[i] == y * grid_width + x
  }

  (width, height) = orientation.size_of(template.cells.width, template.cells.height)
  var offsets = List<Size>()
  for cell in order {
    (x, y) = template.position(cell, orientation)
    offsets.push(y * grid_width + x)
  }

  Layout { orientation, width, height, offsets }
}

// Scores the placements from (x, y) rightward. Lanes that run off the grid's right edge read
// whatever follows, so the caller has to ignore them.
inline fn score_block(
  grid: Grid<F64>,
  layout: Layout,
  x: Size,
  y: Size,
  limit: F64,
  scorer: any Scorer,
) -> Costs? {
  proved require layout.suits(grid.width)
  claim if result is some(costs) {
    y + layout.height <= grid.height and every lane in 0..lanes {
      if x + lane + layout.width <= grid.width {
        identical(
          costs[lane],
          scorer.cost_of(values_at(grid.cells, layout.offsets, y * grid.width + x + lane)),
        )
      }
    }
  }

  if x + layout.width > grid.width or y + layout.height > grid.height { return none }
  window = grid.cells[y * grid.width + x..]
  needed = (layout.height - 1) * grid.width + layout.width + lanes - 1
  if window.size >= needed { return scorer.score_lanes(window, layout.offsets, limit) }

  // Nothing follows the grid's last row, so those lanes are given something to read.
  var padded = copy window
  padded.grow_to(needed, window[0])
  scorer.score_lanes(padded, layout.offsets, limit)
}
