// What the two searches over numbers have in common.

import ./template { Cell, Template, TemplateError }

pub type NonNegative = F64 where it >= 0.0

// Returns the compared cells, with those furthest from their mean first, since they rule out the
// most placements. The order affects how a score is rounded, so it mustn't depend on the grid, or a
// cell under the mask could change a score.
internal fn extremes_first(template: Template<F64>) -> List<Cell<F64>> fails TemplateError {
  cells = template.compared()
  if cells.first_where(cell => not cell.value.is_finite()) is some(cell) {
    fail :not_finite(cell.x, cell.y)
  }

  // Each value is divided first, since their plain sum could overflow.
  var mean = 0.0
  for cell in cells { mean += cell.value / F64(cells.size) }
  cells.sorted_by(cell => -(cell.value - mean).abs())
}
