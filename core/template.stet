// The pattern to look for, with its mask.

part proofs/template

import ./grid { Frame, Grid, Rect }
import ./orientation { Orientation }

// A masked cell's value is dropped as the template is made, so nothing can depend on it.
pub type Template<T: Owned + Copy + Equal> { pub readonly cells: Grid<T?> }
  claim @cells.cells.any(cell => cell is not none)

// A cell of the upright template that isn't masked.
pub data Cell<T: Owned + Copy> { x: Size, y: Size, value: T }

// `not_finite` holds the cell's column and row.
pub type TemplateError = wrong_mask_size | nothing_to_compare | not_finite(Size, Size) | flat

pub TemplateError is Shown {
  fn text(self) -> Text {
    match self {
      :wrong_mask_size => "the mask doesn't have the template's width and height"
      :nothing_to_compare => "the template has no cell that isn't masked"
      :not_finite(x, y) =>
        "the template's cell at ({x}, {y}) isn't masked, and isn't a finite number"
      :flat => "the template's compared cells are all equal, so nothing can correlate with them"
    }
  }
}

// Makes a template in which every cell counts.
pub fn Template.new(pattern: Grid<T>) -> Template<T> fails TemplateError {
  claim fails == pattern.cells.is_empty()
  claim if succeeds {
    result.cells.width == pattern.width
      and result.cells.height == pattern.height
      and every i, cell in result.cells.cells { identical(cell, some(pattern.cells[i])) }
  }

  Template<T>.of_cells(pattern.map(value => some(value)))
}

// Makes a template that ignores each cell for which `ignore` holds true.
pub fn Template.masked(pattern: Grid<T>, ignore: Grid<Bool>) -> Template<T> fails TemplateError {
  claim fails
    == (ignore.width != pattern.width
      or ignore.height != pattern.height
      or ignore.cells.all(is_masked => is_masked))

  // The template has each cell that isn't masked, and nothing of those that are.
  claim if succeeds {
    result.cells.width == pattern.width
      and result.cells.height == pattern.height
      and every i, cell in result.cells.cells {
        if ignore.cells[i] { cell is none } else { identical(cell, some(pattern.cells[i])) }
      }
  }

  if ignore.width != pattern.width or ignore.height != pattern.height { fail :wrong_mask_size }
  cells = List.filled_by(pattern.cells.size, i => unless(ignore.cells[i], pattern.cells[i]))
  Template<T>.of_cells(pattern.with_cells(cells))
}

// Makes a template that ignores each cell that equals the wildcard.
pub fn Template.with_wildcard(pattern: Grid<T>, wildcard: T) -> Template<T> fails TemplateError {
  claim fails == pattern.cells.all(value => value == wildcard)
  claim if succeeds {
    result.cells.width == pattern.width
      and result.cells.height == pattern.height
      and every i, cell in result.cells.cells {
        if pattern.cells[i] == wildcard {
          cell is none
        } else {
          identical(cell, some(pattern.cells[i]))
        }
      }
  }

  Template<T>.masked(pattern, pattern.map(value => value == wildcard))
}

fn unless<T: Owned + Copy>(is_masked: Bool, value: T) -> T? {
  if is_masked { none } else { some(value) }
}

fn Template.of_cells(take cells: Grid<T?>) -> Template<T> fails TemplateError {
  // Such a template would match everywhere, which is never what its maker meant.
  if cells.cells.all(cell => cell is none) { fail :nothing_to_compare }
  Template { cells }
}

// Lists the cells that aren't masked, row by row.
internal fn Template.compared(self) -> List<Cell<T>> {
  claim @has_cells(result) and result.size <= @cells.cells.size
  claim every x in 0..@cells.width {
    every y in 0..@cells.height {
      if @compares(x, y) {
        any cell in result { (cell.x, cell.y) == (x, y) }
      }
    }
  }

  claim every each in @cells.cells {
    if each is some(value) {
      any cell in result { identical(cell.value, value) }
    }
  }

  claim every i in 1..result.size {
    (result[i - 1].y, result[i - 1].x) < (result[i].y, result[i].x)
  }

  var compared = List<Cell<T>>()
  for y in 0..@cells.height {
    for x in 0..@cells.width {
      if @cells.at(x, y) is some(value) { compared.push(Cell { x, y, value }) }
    }
  }

  compared
}

internal spec fn Template.has_cells(self, cells: [Cell<T>]) -> Bool {
  every cell in cells {
    cell.x < @cells.width
      and cell.y < @cells.height
      and identical(@cells.cells.get(cell.y * @cells.width + cell.x), some(some(cell.value)))
  }
}

// Where the upright template's cell (x, y) ends up in an orientation, counted from the new top left
// corner.
internal spec fn Template.landing(self, x: Int, y: Int, orientation: Orientation) -> (Int, Int) {
  (column, row, width, height) = if orientation.is_sideways {
    (y, x, @cells.height, @cells.width)
  } else {
    (x, y, @cells.width, @cells.height)
  }

  (
    if orientation.flips_x { width - 1 - column } else { column },
    if orientation.flips_y { height - 1 - row } else { row },
  )
}

internal fn Template.position(self, cell: Cell<T>, orientation: Orientation) -> (Size, Size) {
  claim cell.x < @cells.width and cell.y < @cells.height
  claim result == @landing(cell.x, cell.y, orientation)

  part = Rect { x: cell.x, y: cell.y, width: 1, height: 1 }
  moved = orientation.move(part, @cells.width, @cells.height)
  (moved.x, moved.y)
}

// The index of the grid's cell that's under one of the template's, for a placement at (x, y). It's
// none if that's outside the grid.
internal spec fn Template.index_under(
  self,
  grid: Grid<T>,
  cell: Cell<T>,
  x: Int,
  y: Int,
  orientation: Orientation,
) -> Int? {
  (across, down) = @landing(cell.x, cell.y, orientation)
  if 0 <= x + across < grid.width and 0 <= y + down < grid.height {
    (y + down) * grid.width + x + across
  } else {
    none
  }
}

internal inline fn Template.locate(
  self,
  grid: Grid<T>,
  cell: Cell<T>,
  x: Int,
  y: Int,
  orientation: Orientation,
) -> Int? {
  claim result == @index_under(grid, cell, x, y, orientation)

  (across, down) = @position(cell, orientation)
  (column, row) = (x + across, y + down)
  if 0 <= column < grid.width and 0 <= row < grid.height { row * grid.width + column } else { none }
}

// Returns the whole rectangle of a placement whose top left corner is at (x, y).
internal fn Template.frame_at(self, x: Int, y: Int, orientation: Orientation) -> Frame {
  (width, height) = orientation.size_of(@cells.width, @cells.height)
  Frame { x, y, width, height }
}

// Returns the allowed orientations in the order of Orientation.all, leaving out each one in which
// the template and its mask look the same as in an earlier one.
pub fn Template.distinct_orientations(
  self,
  allowed: [Orientation] = Orientation.all,
) -> List<Orientation> {
  claim every orientation in result { allowed.has(orientation) }
  claim every orientation in allowed {
    any kept in result {
      kept == orientation or kept.apply(@cells) == orientation.apply(@cells)
    }
  }

  var distinct = List<Orientation>(), looks = List<Grid<T?>>()
  for i, orientation in Orientation.all {
    invariant looks.size == distinct.size
      and every j, look in looks { identical(look, distinct[j].apply(@cells)) }
    invariant every done in allowed {
      if Int(done) < i {
        any kept in distinct { kept == done or kept.apply(@cells) == done.apply(@cells) }
      }
    }

    if not allowed.has(orientation) { continue }
    look = orientation.apply(@cells)
    if not looks.has(look) {
      distinct.push(orientation)
      looks.push(look)
    }
  }

  distinct
}

// Returns the smallest rectangle around the upright template's compared cells.
internal fn Template.core(self) -> Rect {
  claim (result.x, result.x + result.width) == @compared_columns()
  claim (result.y, result.y + result.height) == @compared_rows()

  var left = @cells.width, top = @cells.height, right = 0, bottom = 0
  cells = @compared()
  for i, cell in cells {
    invariant every done in cells[..i] { left <= done.x < right and top <= done.y < bottom }
    invariant if i == 0 {
      (left, top, right, bottom) == (@cells.width, @cells.height, 0, 0)
    } else {
      @has_column(left) and @has_column(right - 1) and @has_row(top) and @has_row(bottom - 1)
    }

    prove @compares(cell.x, cell.y)
    (left, top) = (min(left, cell.x), min(top, cell.y))
    (right, bottom) = (max(right, cell.x + 1), max(bottom, cell.y + 1))
  }

  prove every x in 0..@cells.width {
    if @has_column(x) { left <= x < right }
  }

  prove every y in 0..@cells.height {
    if @has_row(y) { top <= y < bottom }
  }

  prove any cell in cells { @compares(cell.x, cell.y) } by { has_a_cell(self) }
  prove @has_column(left) and @has_column(right - 1) and @has_row(top) and @has_row(bottom - 1)
  proof has_span(@used_columns(), left, right)
  proof has_span(@used_rows(), top, bottom)
  Rect { x: left, y: top, width: right - left, height: bottom - top }
}

internal spec fn Template.compares(self, x: Int, y: Int) -> Bool {
  0 <= x < @cells.width
    and 0 <= y < @cells.height
    and @cells.cells.get(y * @cells.width + x) is some(some(_))
}

// The first column that has a compared cell, and the one after the last.
internal spec fn Template.compared_columns(self) -> (Int, Int) { span_of(@used_columns()) }

internal spec fn Template.compared_rows(self) -> (Int, Int) { span_of(@used_rows()) }

// The left, top, right and bottom of the grid's cells that a placement at (x, y) compares.
internal spec fn Template.compared_bounds(
  self,
  x: Int,
  y: Int,
  orientation: Orientation,
) -> (Int, Int, Int, Int) {
  (columns, rows) = (@compared_columns(), @compared_rows())
  (a, b) =
    (@landing(columns.0, rows.0, orientation), @landing(columns.1 - 1, rows.1 - 1, orientation))
  (x + min(a.0, b.0), y + min(a.1, b.1), x + max(a.0, b.0), y + max(a.1, b.1))
}
