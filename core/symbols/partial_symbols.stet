// Counts the mismatches of placements that overhang the grid. Every cell inside it is seen.

import masks
import ../grid { Frame, Grid }
import ../orientation { Orientation }
import ../partial { Glimpse, Viewer }
import ../scoring { Bar, lanes, prorated }
import ../template { Cell, Template }
import ./probes { differs }

// `cells` are the template's compared cells.
pub data SymbolViewer<T: Owned + Copy + Equal> {
  grid: read Grid<T>,
  template: read Template<T>,
  cells: [Cell<T>],
}

// A placement has `seen` of the cells inside the grid, and its score is for those that differ.
internal spec fn has_score<T: Owned + Copy + Equal>(
  grid: Grid<T>,
  template: Template<T>,
  cells: [Cell<T>],
  x: Int,
  y: Int,
  orientation: Orientation,
  score: F64,
  seen: Int,
) -> Bool {
  wrong = cells.count(cell => {
    template.index_under(grid, cell, x, y, orientation) is some(at)
      and differs(grid.cells, at, cell.value)
  })

  inside = cells.count(cell => template.index_under(grid, cell, x, y, orientation) is not none)
  seen == inside and score == prorated(F64(wrong), cells.size, inside)
}

pub SymbolViewer<T: Owned + Copy + Equal> is Viewer {
  spec fn sees(self, x: Int, y: Int, orientation: Orientation, cost: F64, seen: Int) -> Bool {
    has_score(@grid, @template, @cells, x, y, orientation, cost, seen)
  }

  fn perfect_cost(self) -> F64 { 0.0 }

  fn sift(self, x: Int, y: Int, orientation: Orientation, bar: Bar) -> u16 {
    frame = @template.frame_at(x, y, orientation)
    all = Frame { ..frame, width: frame.width + lanes - 1 }
    if all.is_inside(@grid.width, @grid.height) { return 0 }
    masks.bitmask_x16(lane => @may_meet(x + lane, y, orientation, bar))
  }

  fn glimpse(self, x: Int, y: Int, orientation: Orientation) -> Glimpse {
    var wrong = 0, seen = 0
    for cell in @cells {
      at = @template.locate(@grid, cell, x, y, orientation) else continue
      seen += 1
      wrong += Int(@grid.cells[at] != cell.value)
    }

    Glimpse { cost: prorated(F64(wrong), @cells.size, seen), seen }
  }
}

// Gives up as soon as too many cells differ, or too many are outside the grid.
fn SymbolViewer.may_meet(self, x: Int, y: Int, orientation: Orientation, bar: Bar) -> Bool {
  var wrong = 0, most_seen: Int = @cells.size
  for cell in @cells {
    if @template.locate(@grid, cell, x, y, orientation) is some(at) {
      wrong += Int(@grid.cells[at] != cell.value)
    } else {
      most_seen -= 1
    }

    if F64(wrong) > bar.cost or most_seen < bar.seen { return false }
  }

  true
}
