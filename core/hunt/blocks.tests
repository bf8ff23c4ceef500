import random

test "each block has a quarter of its cells' sum, and a missing cell spoils only its own" {
  (width, height) = (each(1, 4, 35, 64, 70), each(3, 4, 37))
  grid = Grid<F64>.filled_by(width, height, (x, y) => {
    if (x, y) == (9, 1) { F64.infinity() } else { -F64(x + 100 * y) }
  })

  var expected = List.filled(width.ceil_div(4) * height.ceil_div(4), 0.0)
  for i, cell in grid.cells {
    expected[i / width / 4 * width.ceil_div(4) + i % width / 4] += cell / 4.0
  }

  blocks = Blocks.of(grid)
  expect blocks.sums.cells == expected
  expect blocks.has_gap == (width > 9)
  expect blocks.blur == 10.0 * F64.epsilon() * F64(width - 1 + 100 * (height - 1))
}

test "a block's rounding uses under a third of the blur" {
  // Whole numbers this large are exact, and their sums aren't.
  var rng = random.new(1)
  whole = Grid<Int>.filled_by(100, 100, (_, _) => (1 << 52) + rng.below(1 << 52))
  blocks = Blocks.of(whole.map(cell => F64(cell)))
  var exact = List.filled(25 * 25, 0)
  for i, cell in whole.cells { exact[i / 100 / 4 * 25 + i % 100 / 4] += cell }
  for i, sum in blocks.sums.cells {
    rounded = (4.0 * sum).to_int() else panic("it's finite")
    expect F64((rounded - exact[i]).abs()) / 4.0 < blocks.blur / 3.0
  }
}
