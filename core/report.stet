// Turns a detection into what the caller sees.

import ./grid { Grid, Rect }
import ./orientation { Orientation }
import ./suppression { Detection }
import ./template { Cell, Template }

pub data Match {
  // The cells of the grid that the oriented template covers, masked or not.
  area: Rect,
  orientation: Orientation,
  score: F64,
  // The compared cells that differ, in the grid's reading order.
  differences: List<Difference>,
}

// A cell of the grid, and the cell of the upright template that it was compared with.
pub data Difference { x: Size, y: Size, template_x: Size, template_y: Size }

// `which_differ` is given the grid's value for each of the cells, and says whether it differs.
internal fn describe<T: Owned + Copy + Equal>(
  grid: Grid<T>,
  template: Template<T>,
  cells: [Cell<T>],
  detection: Detection,
  score: F64,
  which_differ: fn([T]) -> List<Bool>,
) -> Match {
  pairs = cells.map(cell => {
    (x, y) = template.position(cell, detection.orientation)
    Difference { x: detection.x + x, y: detection.y + y, template_x: cell.x, template_y: cell.y }
  })

  differs = which_differ(pairs.map(pair => grid.at(pair.x, pair.y)))
  var differences = List<Difference>()
  for i, pair in pairs {
    if differs[i] { differences.push(pair) }
  }

  differences.sort_by(difference => (difference.y, difference.x))
  (width, height) = detection.orientation.size_of(template.cells.width, template.cells.height)
  area = Rect { x: detection.x, y: detection.y, width, height }
  Match { area, orientation: detection.orientation, score, differences }
}
