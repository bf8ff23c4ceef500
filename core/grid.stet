// Rectangles of cells. x counts columns from the left, and y counts rows from the top.

pub data Rect { x: Size, y: Size, width: Size, height: Size }

// A rectangle that may hang over a grid's edges.
internal data Frame { x: Int, y: Int, width: Size, height: Size }

// Returns the part that's inside a grid of this size.
internal fn Frame.clipped(self, width: Size, height: Size) -> Rect {
  (x, y) = (@x.clamp(0, width), @y.clamp(0, height))
  (right, bottom) = ((@x + @width).clamp(0, width), (@y + @height).clamp(0, height))
  Rect { x, y, width: right - x, height: bottom - y }
}

internal fn Frame.is_inside(self, width: Size, height: Size) -> Bool {
  0 <= @x <= width - @width and 0 <= @y <= height - @height
}

// The cells are stored row by row.
pub type Grid<T: Owned + Copy> {
  pub readonly width: Size,
  pub readonly height: Size,
  pub readonly cells: List<T>,
} where cells.size == width * height

pub type GridError = wrong_cell_count(Size) | uneven_row(Size) | outside_grid(Rect)

pub GridError is Shown {
  fn text(self) -> Text {
    match self {
      :wrong_cell_count(count) => "{count} cells don't make a grid of that width and height"
      :uneven_row(y) => "row {y} isn't as long as row 0"
      :outside_grid(area) => {
        "the {area.width} by {area.height} area at ({area.x}, {area.y}) isn't inside the grid"
      }
    }
  }
}

// Makes a grid from its cells, which are listed row by row.
pub fn Grid.new(width: Size, height: Size, take cells: List<T>) -> Grid<T> fails GridError {
  if width.checked_mul(height) != cells.size { fail :wrong_cell_count(cells.size) }
  Grid { width, height, cells }
}

// Makes a grid by calling cell_at(x, y) for each cell.
pub fn Grid.filled_by(width: Size, height: Size, cell_at: fn(Size, Size) -> T) -> Grid<T> {
  var x = -1, y = 0
  cells = List.filled_by(width * height, _ => {
    x += 1
    if x == width { (x, y) = (0, y + 1) }
    cell_at(x, y)
  })

  Grid { width, height, cells }
}

pub fn Grid.from_rows(rows: [List<T>]) -> Grid<T> fails GridError {
  width = rows.first()?.size else 0
  if rows.find_where(row => row.size != width) is some(y) { fail :uneven_row(y) }
  Grid<T>.filled_by(width, rows.size, (x, y) => rows[y][x])
}

// Makes a grid with a row for each line, and a cell for each character.
pub fn from_text(text: Str) -> Grid<Char> fails GridError {
  Grid<Char>.from_rows(text.lines().map(line => line.char_list()))
}

// Returns the cell in column x of row y, which has to be inside the grid.
pub fn Grid.at(self, x: Size, y: Size) -> read T {
  require x < @width, y < @height

  @cells[y * @width + x]
}

internal fn Grid.row(self, y: Size) -> [T] {
  require y < @height

  @cells[y * @width..y * @width + @width]
}

// Copies part of the grid, such as a selection that's to become a template.
pub fn Grid.crop(self, area: Rect) -> Grid<T> fails GridError {
  if area.x + area.width > @width or area.y + area.height > @height { fail :outside_grid(area) }
  Grid<T>.filled_by(area.width, area.height, (x, y) => @at(area.x + x, area.y + y))
}

// Converts each cell, as in `pixels.map(level => F64(level))`.
pub fn Grid.map<T: Owned + Copy, U: Owned + Copy>(self, convert: fn(T) -> U) -> Grid<U> {
  @with_cells(@cells.map(convert))
}

// Returns a grid of the same shape that has other cells.
internal fn Grid.with_cells<T: Owned + Copy, U: Owned + Copy>(
  self,
  take cells: List<U>,
) -> Grid<U> {
  require cells.size == @cells.size

  Grid { width: @width, height: @height, cells }
}
