// What the two searches over numbers have in common.

import ../grid { Grid }
import ../orientation { Orientation }
import ../template { Cell, Template, TemplateError }

pub type NonNegative = F64 where it >= 0.0

// A gap is a NaN or an infinity.
pub simd fn count_gaps(cells: [F64]) -> Int {
  var gaps = 0
  for cell in cells { gaps += Int(not cell.is_finite()) }
  gaps
}

pub inline fn are_finite(cells: [F64]) -> Bool { count_gaps(cells) == 0 }

// Some compared cell is a NaN or an infinity.
pub spec fn has_odd_value(template: Template<F64>) -> Bool {
  any cell in template.cells.cells { cell is some(value) and not value.is_finite() }
}

// The compared cells are all equal.
pub spec fn is_flat(template: Template<F64>) -> Bool {
  every first in template.cells.cells {
    every second in template.cells.cells {
      if first is some(a) and second is some(b) { a == b }
    }
  }
}

pub spec fn has_values_of(template: Template<F64>, cells: [Cell<F64>]) -> Bool {
  template.has_cells(cells) and every each in template.cells.cells {
    if each is some(value) {
      any cell in cells { identical(cell.value, value) }
    }
  }
}

// Returns the compared cells, with those furthest from their mean first, since they rule out the
// most placements. The order affects how a score is rounded, so it mustn't depend on the grid, or a
// cell under the mask could change a score.
pub fn extremes_first(template: Template<F64>) -> List<Cell<F64>> fails TemplateError {
  claim fails == has_odd_value(template)
  claim if succeeds {
    is_permutation(result, template.compared()) and has_values_of(template, result)
  }

  cells = template.compared()
  if cells.first_where(cell => not cell.value.is_finite()) is some(cell) {
    fail :not_finite(cell.x, cell.y)
  }

  // Each value is divided first, since their plain sum could overflow.
  var mean = 0.0
  for cell in cells { mean += cell.value / F64(cells.size) }
  cells.sorted_by(cell => -(cell.value - mean).abs())
}

// Returns the grid's value under each of the cells, for a placement at (x, y) that has them all
// inside the grid.
internal fn found_under(
  grid: Grid<F64>,
  template: Template<F64>,
  cells: [Cell<F64>],
  x: Int,
  y: Int,
  orientation: Orientation,
) -> List<F64> {
  claim identical(result, values_under(grid, template, cells, x, y, orientation))

  steps = orientation.steps(template.cells.width, template.cells.height, grid.width)
  corner = y * grid.width + x
  cells.map(cell => grid.cells[corner + steps.to(cell.x, cell.y)])
}

internal spec fn values_under(
  grid: Grid<F64>,
  template: Template<F64>,
  cells: [Cell<F64>],
  x: Int,
  y: Int,
  orientation: Orientation,
) -> [F64] {
  cells.map(cell => {
    (across, down) = template.landing(cell.x, cell.y, orientation)
    grid.cells.get((y + down) * grid.width + x + across) else F64.nan()
  })
}
