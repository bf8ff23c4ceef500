// Scores the placements over numbers that overhang the grid or compare a NaN or an infinity.

import ../grid { Frame, Grid }
import ../orientation { Orientation }
import ../partial { Glimpse, Share, Viewer }
import ../scoring { Bar, lanes }
import ../suppression { Detection }
import ../template { Cell, Template }
import ../terms { SeenPercent, Terms }
import ./numbers { are_finite, found_under, values_under }
import ./scorer { Scorer, Scoring }

pub trait PartialScorer: Scorer {
  // The exact cost of a placement whose seen cells have these values in the template and the grid.
  spec cost_of_seen(self, wanted: [F64], found: [F64]) -> F64

  score_seen(self, wanted: [F64], take found: List<F64>) -> F64 uses nothing
    claim identical(result, @cost_of_seen(wanted, old found))

  perfect_cost(self) -> F64 uses nothing

  // Returns a bit for each placement whose compared cells are at window[offsets[i] + lane]. It's
  // set if the placement meets the bar, and may be set for others.
  sift_lanes(self, window: [F64], offsets: [Size], bar: Bar) -> u16 uses nothing
}

// Runs `partial.run` over numbers, or if placements have to be whole, just chooses without rivals.
internal inline fn with_scan<S: PartialScorer, E>(
  scoring: Scoring<S>,
  terms: Terms,
  min_seen_percent: SeenPercent?,
  spend: fn(Size) fails E,
  choose: fn([Detection]) -> List<Detection> fails E,
) -> List<Detection> {
  percent = min_seen_percent else return choose([])
  if scoring.grid.cells.is_empty() { return [] }
  viewer = NumberViewer<S>.new(scoring)
  partial.run(viewer, terms, Share.new(scoring.cells.size, percent), spend, choose)
}

// The detection is true of the grid, meets the terms as a whole or a partly seen one, and isn't
// left out.
pub spec fn qualifies<S: PartialScorer>(
  scoring: Scoring<S>,
  terms: Terms,
  min_seen_percent: SeenPercent?,
  each: Detection,
) -> Bool {
  seen = scoring.cells.size - each.unseen
  (terms.allow(each) and scoring.is_exact(each))
    or (terms.allow_partial(each, scoring.cells.size, min_seen_percent)
      and sees(scoring, each.x, each.y, each.orientation, each.cost, seen))
}

// Those of the cells that a placement at (x, y) has over a finite number in the grid.
internal spec fn seen_cells(
  grid: Grid<F64>,
  template: Template<F64>,
  cells: [Cell<F64>],
  x: Int,
  y: Int,
  orientation: Orientation,
) -> [Cell<F64>] {
  cells.filter(cell => {
    template.index_under(grid, cell, x, y, orientation) is some(at)
      and grid.cells.get(at) is some(value)
      and value.is_finite()
  })
}

internal fn list_seen(
  grid: Grid<F64>,
  template: Template<F64>,
  cells: [Cell<F64>],
  x: Int,
  y: Int,
  orientation: Orientation,
) -> List<Cell<F64>> {
  claim identical(result, seen_cells(grid, template, cells, x, y, orientation))

  cells.filter(cell => {
    template.locate(grid, cell, x, y, orientation) is some(at) and grid.cells[at].is_finite()
  })
}

internal spec fn sees<S: PartialScorer>(
  scoring: Scoring<S>,
  x: Int,
  y: Int,
  orientation: Orientation,
  cost: F64,
  seen: Int,
) -> Bool {
  cells = seen_cells(scoring.grid, scoring.template, scoring.cells, x, y, orientation)
  found = values_under(scoring.grid, scoring.template, cells, x, y, orientation)
  seen == cells.size and cost == scoring.scorer.cost_of_seen(cells.map(cell => cell.value), found)
}

// `offsets` has an item for each of the eight orientations.
data NumberViewer<S: PartialScorer> { scoring: Scoring<S>, gaps: GapCounts, offsets: List<Offsets> }

// How far each compared cell is from the top left corner: in the grid's list of cells, and in a
// copy of just what one placement in each lane covers.
data Offsets { in_grid: List<Size>, in_copy: List<Size> }

fn NumberViewer.new(scoring: Scoring<S>) -> NumberViewer<S> {
  upright = scoring.template.cells
  offsets = Orientation.all.map(orientation => {
    (width, _) = orientation.size_of(upright.width, upright.height)
    in_grid = orientation.steps(upright.width, upright.height, scoring.grid.width)
    in_copy = orientation.steps(upright.width, upright.height, width + lanes - 1)
    Offsets {
      in_grid: scoring.cells.map(cell => Size(in_grid.to(cell.x, cell.y))),
      in_copy: scoring.cells.map(cell => Size(in_copy.to(cell.x, cell.y))),
    }
  })

  NumberViewer { scoring, gaps: GapCounts.of(scoring.grid), offsets }
}

NumberViewer<S: PartialScorer> is Viewer {
  spec fn sees(self, x: Int, y: Int, orientation: Orientation, cost: F64, seen: Int) -> Bool {
    sees(@scoring, x, y, orientation, cost, seen)
  }

  fn perfect_cost(self) -> F64 { @scoring.scorer.perfect_cost() }

  fn sift(self, x: Int, y: Int, orientation: Orientation, bar: Bar) -> u16 {
    (grid, scorer, offsets) = (@scoring.grid, @scoring.scorer, @offsets[Int(orientation)])
    first = @scoring.template.frame_at(x, y, orientation)
    all = Frame { ..first, width: first.width + lanes - 1 }
    if not all.is_inside(grid.width, grid.height) {
      return scorer.sift_lanes(copy_of(grid, all), offsets.in_copy, bar)
    }

    if @gaps.has_none_near(all) { return 0 }
    scorer.sift_lanes(grid.cells[y * grid.width + x..], offsets.in_grid, bar)
  }

  fn glimpse(self, x: Int, y: Int, orientation: Orientation) -> Glimpse {
    glimpse_of(@scoring, x, y, orientation)
  }
}

pub fn glimpse_of<S: PartialScorer>(
  scoring: Scoring<S>,
  x: Int,
  y: Int,
  orientation: Orientation,
) -> Glimpse {
  claim if result.cost.is_finite() { sees(scoring, x, y, orientation, result.cost, result.seen) }

  (grid, template) = (scoring.grid, scoring.template)
  cells = list_seen(grid, template, scoring.cells, x, y, orientation)
  found = found_under(grid, template, cells, x, y, orientation)
  Glimpse {
    cost: scoring.scorer.score_seen(cells.map(cell => cell.value), found),
    seen: cells.size,
  }
}

// Lists a frame's cells row by row, with NaN for those that are outside the grid.
fn copy_of(grid: Grid<F64>, frame: Frame) -> List<F64> {
  area = frame.clipped(grid.width, grid.height)
  var cells = List<F64>()
  cells.reserve(frame.width * frame.height)
  for y in area.y..area.y + area.height {
    cells.grow_to((y - frame.y) * frame.width + area.x - frame.x, F64.nan())
    cells.extend(grid.row(y)[area.x..area.x + area.width])
  }

  cells.grow_to(frame.width * frame.height, F64.nan())
  cells
}

const strip_width = 16

// The grid is cut into upright strips. Item `y * strips + strip` counts the strip's rows above row
// y that have a NaN or an infinity.
data GapCounts { strips: Size, above: List<Size> }

simd fn GapCounts.of(grid: Grid<F64>) -> GapCounts {
  strips = grid.width.ceil_div(strip_width)
  var above = List<Size>.filled(strips, 0)
  for y in 0..grid.height {
    for cells in grid.row(y).chunks(strip_width) {
      above.push(above[above.size - strips] + Int(not are_finite(cells)))
    }
  }

  GapCounts { strips, above }
}

// The frame has to be inside the grid.
fn GapCounts.has_none_near(self, frame: Frame) -> Bool {
  (first, end) = (frame.x / strip_width, (frame.x + frame.width).ceil_div(strip_width))
  (top, bottom) = (frame.y * @strips, (frame.y + frame.height) * @strips)
  @above[top + first..top + end] == @above[bottom + first..bottom + end]
}
