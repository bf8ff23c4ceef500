import random

test "windows with one name have the same cells" (seed: u64) {
  set_time_limit(120s)
  var rng = random.new(seed)
  (across, down, flaws) = (rng.below(3), rng.below(3), [0.0, 0.02, 0.5][rng.below(3)])
  grid = Grid<F64>.filled_by(rng.between(1, 20), rng.between(1, 20), (x, y) => {
    if rng.chance(flaws) {
      [0.5, F64.nan()][rng.below(2)]
    } else {
      F64((across * x + down * y) % 5)
    }
  })

  (width, height) = (rng.between(1, 5), rng.between(1, 5))
  corners = Frame { x: -rng.below(4), y: -rng.below(4), width: grid.width, height: grid.height }
  twins = Twins.new(grid, corners, width, height)
  var windows = Map<u64, List<u64>>()
  for top in corners.y..corners.y + corners.height {
    for left in corners.x..corners.x + corners.width {
      cells = List.filled_by(width * height, i => {
        (x, y) = (left + i % width, top + i / width)
        (if 0 <= x < grid.width and 0 <= y < grid.height {
          grid.at(x, y)
        } else {
          F64.nan()
        }).bits()
      })

      expect windows.get_or_insert(twins.name(left, top), cells) == cells
    }
  }
}

test "a plain background has one name, and a gradient has about one for each step" {
  (across, down, count) = each((0, 0, 1), (0, 1, 20), (1, 0, 30), (1, 1, 49))
  grid = Grid<F64>.filled_by(35, 24, (x, y) => 0.1 * F64(across * x + down * y))
  twins = Twins.new(grid, Frame { x: 0, y: 0, width: 30, height: 20 }, 6, 5)
  names = Set.of(List.filled_by(600, i => twins.name(i % 30, i / 30)))

  // A run gets a second name if another's hash has taken its slot.
  expect count <= names.size <= count + count / 20
}

// The halves of a long Thue-Morse sequence have the same hash, whatever the multiplier.
test "runs that only have the same hash get different names" {
  items = List.filled_by(4096, i => u64(u64(i).count_ones() % 2))
  names = names_of_runs(items, 2048)
  expect names[0] != names[2048]
}
