// Turns a detection into what the caller sees.

import ./grid { Grid, Rect }
import ./orientation { Orientation }
import ./search { area_of }
import ./suppression { Detection, Percent, is_apart }
import ./template { Cell, Template }

pub data Match {
  // The cells of the grid that the oriented template covers, masked or not.
  area: Rect,
  orientation: Orientation,
  score: F64,
  // The compared cells that differ, in the grid's reading order.
  differences: List<Difference>,
}

// A cell of the grid, and the cell of the upright template that it was compared with.
pub data Difference { x: Size, y: Size, template_x: Size, template_y: Size }

// `which_differ` is given the grid's value for each of the cells, and says whether it differs.
internal fn describe<T: Owned + Copy + Equal>(
  grid: Grid<T>,
  template: Template<T>,
  cells: [Cell<T>],
  detection: Detection,
  score: F64,
  which_differ: fn([T]) -> List<Bool>,
) -> Match {
  claim identical(result.score, score)
  claim result.area == area_of(template, detection)

  pairs = cells.map(cell => {
    (x, y) = template.position(cell, detection.orientation)
    Difference { x: detection.x + x, y: detection.y + y, template_x: cell.x, template_y: cell.y }
  })

  differs = which_differ(pairs.map(pair => grid.at(pair.x, pair.y)))
  var differences = List<Difference>()
  for i, pair in pairs {
    if differs[i] { differences.push(pair) }
  }

  differences.sort_by(difference => (difference.y, difference.x))
  Match {
    area: area_of(template, detection),
    orientation: detection.orientation,
    score,
    differences,
  }
}

// No two matches have the same area, or share more of their cells than `max_overlap` percent.
pub spec fn are_distinct(matches: [Match], max_overlap: Percent) -> Bool {
  every i in 0..matches.size {
    every j in 0..i { is_apart(matches[j].area, matches[i].area, max_overlap) }
  }
}
