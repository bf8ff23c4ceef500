test "cells are listed row by row" {
  grid = Grid<Int>.new(3, 2, [1, 2, 3, 4, 5, 6])
  expect grid.at(2, 0) == 3 and grid.at(0, 1) == 4
  expect grid == Grid<Int>.from_rows([[1, 2, 3], [4, 5, 6]])
  expect grid == Grid<Int>.filled_by(3, 2, (x, y) => 1 + x + 3 * y)
  expect grid.map(n => n > 2).cells == [false, false, true, true, true, true]
}

test "cells that don't make a rectangle are refused" {
  expect Grid<Int>.new(2, 2, [1, 2, 3]) fails :wrong_cell_count(3)
  expect Grid<Int>.new(1 << 32, 1 << 32, []) fails :wrong_cell_count(0)
  expect Grid<Int>.from_rows([[1, 2], [3, 4], [5]]) fails :uneven_row(2)
  expect from_text("ab\nabc") fails :uneven_row(1)
}

test "text has a cell for each character, whatever ends its lines" {
  grid = from_text(each("é█\n.#", "é█\n.#\n", "é█\r\n.#\r\n"))
  expect grid.width == 2 and grid.cells == "é█.#".char_list()
}

test "a grid may be empty" {
  expect from_text("").cells.is_empty()
  expect Grid<Int>.from_rows([[], []]).height == 2
}

test "a crop has to be inside the grid" {
  grid = from_text("abc\ndef\nghi")
  expect grid.crop(Rect { x: 1, y: 1, width: 2, height: 2 }) == from_text("ef\nhi")
  expect grid.crop(Rect { x: 2, y: 0, width: 2, height: 1 }) fails :outside_grid(_)
  expect grid.crop(Rect { x: 0, y: 1, width: 1, height: 3 }) fails :outside_grid(_)
}

test "a grid's error says what's wrong" {
  area = Rect { x: 1, y: 2, width: 3, height: 4 }
  expect "{GridError.outside_grid(area)}" == "the 3 by 4 area at (1, 2) isn't inside the grid"
  expect "{GridError.uneven_row(2)}" == "row 2 isn't as long as row 0"
  expect "{GridError.wrong_cell_count(3)}" == "3 cells don't make a grid of that width and height"
}

test "a frame is cut by each edge that it hangs over" {
  frame = Frame { x: -1, y: 2, width: 5, height: 3 }
  expect frame.clipped(3, 4) == Rect { x: 0, y: 2, width: 3, height: 2 }
  expect frame.clipped(9, 1).height == 0
  expect not frame.is_inside(9, 9) and Frame { ..frame, x: 0 }.is_inside(5, 5)
}
