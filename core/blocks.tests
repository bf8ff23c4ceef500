test "each block has a quarter of its cells' sum, and a missing cell spoils only its own" {
  (width, height) = (each(1, 4, 35, 64, 70), each(3, 4, 37))
  grid = Grid<F64>.filled_by(width, height, (x, y) => {
    if (x, y) == (9, 1) { F64.infinity() } else { -F64(x + 100 * y) }
  })

  var expected = List.filled(width.ceil_div(4) * height.ceil_div(4), 0.0)
  for i, cell in grid.cells {
    expected[i / width / 4 * width.ceil_div(4) + i % width / 4] += cell / 4.0
  }

  blocks = Blocks.of(grid)
  expect blocks.sums.cells == expected
  expect blocks.has_gap == (width > 9)
  expect blocks.blur == 10.0 * F64.epsilon() * F64(width - 1 + 100 * (height - 1))
}
