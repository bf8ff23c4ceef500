// The pattern to look for, with its mask.

import ./grid { Grid, Rect }
import ./orientation { Orientation }

// A masked cell's value is dropped as the template is made, so nothing can depend on it.
pub type Template<T: Owned + Copy + Equal> { pub readonly cells: Grid<T?> }
  claim @cells.cells.any(cell => cell is not none)

// A cell of the upright template that isn't masked.
pub data Cell<T: Owned + Copy> { x: Size, y: Size, value: T }

// `not_finite` holds the cell's column and row.
pub type TemplateError = wrong_mask_size | nothing_to_compare | not_finite(Size, Size) | flat

pub TemplateError is Shown {
  fn text(self) -> Text {
    match self {
      :wrong_mask_size => "the mask doesn't have the template's width and height"
      :nothing_to_compare => "the template has no cell that isn't masked"
      :not_finite(x, y) =>
        "the template's cell at ({x}, {y}) isn't masked, and isn't a finite number"
      :flat => "the template's compared cells are all equal, so nothing can correlate with them"
    }
  }
}

// Makes a template in which every cell counts.
pub fn Template.new(pattern: Grid<T>) -> Template<T> fails TemplateError {
  Template<T>.of_cells(pattern.map(value => some(value)))
}

// Makes a template that ignores each cell for which `ignore` holds true.
pub fn Template.masked(pattern: Grid<T>, ignore: Grid<Bool>) -> Template<T> fails TemplateError {
  claim fails
    == (ignore.width != pattern.width
      or ignore.height != pattern.height
      or ignore.cells.all(is_masked => is_masked))

  // The template has each cell that isn't masked, and nothing of those that are.
  claim if succeeds {
    result.cells.width == pattern.width
      and result.cells.height == pattern.height
      and every i, cell in result.cells.cells {
        if ignore.cells[i] { cell is none } else { identical(cell, some(pattern.cells[i])) }
      }
  }

  if ignore.width != pattern.width or ignore.height != pattern.height { fail :wrong_mask_size }
  cells = List.filled_by(pattern.cells.size, i => unless(ignore.cells[i], pattern.cells[i]))
  Template<T>.of_cells(pattern.with_cells(cells))
}

// Makes a template that ignores each cell that equals the wildcard.
pub fn Template.with_wildcard(pattern: Grid<T>, wildcard: T) -> Template<T> fails TemplateError {
  Template<T>.masked(pattern, pattern.map(value => value == wildcard))
}

fn unless<T: Owned + Copy>(is_masked: Bool, value: T) -> T? {
  if is_masked { none } else { some(value) }
}

fn Template.of_cells(take cells: Grid<T?>) -> Template<T> fails TemplateError {
  // Such a template would match everywhere, which is never what its maker meant.
  if cells.cells.all(cell => cell is none) { fail :nothing_to_compare }
  Template { cells }
}

// Lists the cells that aren't masked, row by row.
internal fn Template.compared(self) -> List<Cell<T>> {
  claim @has_cells(result)
  claim every x in 0..@cells.width {
    every y in 0..@cells.height {
      if @cells.at(x, y) is not none {
        any cell in result { (cell.x, cell.y) == (x, y) }
      }
    }
  }

  claim every i in 1..result.size {
    (result[i - 1].y, result[i - 1].x) < (result[i].y, result[i].x)
  }

  var compared = List<Cell<T>>()
  for y in 0..@cells.height {
    for x in 0..@cells.width {
      if @cells.at(x, y) is some(value) { compared.push(Cell { x, y, value }) }
    }
  }

  compared
}

internal spec fn Template.has_cells(self, cells: [Cell<T>]) -> Bool {
  every cell in cells {
    cell.x < @cells.width
      and cell.y < @cells.height
      and identical(@cells.cells.get(cell.y * @cells.width + cell.x), some(some(cell.value)))
  }
}

// Where the upright template's cell (x, y) ends up in an orientation, counted from the new top left
// corner.
internal spec fn Template.landing(self, x: Int, y: Int, orientation: Orientation) -> (Int, Int) {
  (column, row, width, height) = if orientation.is_sideways {
    (y, x, @cells.height, @cells.width)
  } else {
    (x, y, @cells.width, @cells.height)
  }

  (
    if orientation.flips_x { width - 1 - column } else { column },
    if orientation.flips_y { height - 1 - row } else { row },
  )
}

internal fn Template.position(self, cell: Cell<T>, orientation: Orientation) -> (Size, Size) {
  claim cell.x < @cells.width and cell.y < @cells.height
  claim result == @landing(cell.x, cell.y, orientation)

  part = Rect { x: cell.x, y: cell.y, width: 1, height: 1 }
  moved = orientation.move(part, @cells.width, @cells.height)
  (moved.x, moved.y)
}

// Returns the allowed orientations in the order of Orientation.all, leaving out each one in which
// the template and its mask look the same as in an earlier one.
pub fn Template.distinct_orientations(
  self,
  allowed: [Orientation] = Orientation.all,
) -> List<Orientation> {
  claim every orientation in result { allowed.has(orientation) }

  var distinct = List<Orientation>(), looks = List<Grid<T?>>()
  for orientation in Orientation.all {
    if not allowed.has(orientation) { continue }
    look = orientation.apply(@cells)
    if not looks.has(look) {
      distinct.push(orientation)
      looks.push(look)
    }
  }

  distinct
}

// Returns the smallest rectangle around the upright template's compared cells.
internal fn Template.core(self) -> Rect {
  var left = @cells.width, top = @cells.height, right = 0, bottom = 0
  for cell in @compared() {
    (left, top) = (min(left, cell.x), min(top, cell.y))
    (right, bottom) = (max(right, cell.x + 1), max(bottom, cell.y + 1))
  }

  Rect { x: left, y: top, width: right - left, height: bottom - top }
}
