// The eight ways to lay a rectangle on a grid.

import ./grid { Grid, Rect }

// Turns are clockwise. The mirrored cases swap left and right first, and then turn.
// Each amounts to swapping rows with columns or not, and then flipping either axis or not.
pub table Orientation | is_sideways: Bool | flips_x: Bool | flips_y: Bool {
  upright             | false             | false         | false
  turned_90           | true              | true          | false
  turned_180          | false             | true          | true
  turned_270          | true              | false         | true
  mirrored            | false             | true          | false
  mirrored_90         | true              | true          | true
  mirrored_180        | false             | false         | true
  mirrored_270        | true              | false         | false
}

// Returns the width and height that a rectangle has in this orientation.
pub fn Orientation.size_of(self, width: Size, height: Size) -> (Size, Size) {
  if @is_sideways { (height, width) } else { (width, height) }
}

// Returns where part of a rectangle ends up when the whole is put in this orientation.
internal fn Orientation.move(self, part: Rect, width: Size, height: Size) -> Rect {
  require part.x + part.width <= width, part.y + part.height <= height

  (x, y) = @size_of(part.x, part.y)
  (part_width, part_height) = @size_of(part.width, part.height)
  (new_width, new_height) = @size_of(width, height)
  Rect {
    x: if @flips_x { new_width - part_width - x } else { x },
    y: if @flips_y { new_height - part_height - y } else { y },
    width: part_width,
    height: part_height,
  }
}

internal type Steps { start: Int, across: Int, down: Int }

// Returns the index of the upright rectangle's cell (x, y).
internal inline fn Steps.to(self, x: Size, y: Size) -> Int { @start + x * @across + y * @down }

// Says where a rectangle's cells end up when it's put in this orientation, at the start of a list
// that has `stride` cells in each row.
internal fn Orientation.steps(self, width: Size, height: Size, stride: Size) -> Steps {
  (new_width, new_height) = @size_of(width, height)
  (first_column, next_column) = if @flips_x { (new_width - 1, -1) } else { (0, 1) }
  (first_row, next_row) = if @flips_y { (new_height - 1, -stride) } else { (0, stride) }
  (across, down) = if @is_sideways { (next_row, next_column) } else { (next_column, next_row) }
  Steps { start: first_row * stride + first_column, across, down }
}

// Returns a copy of the grid in this orientation.
pub fn Orientation.apply<T: Owned + Copy>(self, grid: Grid<T>) -> Grid<T> {
  (width, height) = @size_of(grid.width, grid.height)
  Grid<T>.filled_by(width, height, (x, y) => {
    column = if @flips_x { width - 1 - x } else { x }
    row = if @flips_y { height - 1 - y } else { y }
    if @is_sideways { grid.at(row, column) } else { grid.at(column, row) }
  })
}
