// Tells which windows of a grid have the same cells, as most do on a plain background, a gradient
// or a repeating pattern. Placements on such *twins* have exactly the same score.

import ../grid { Frame, Grid }

// A name for each window of one size, by its top left corner in `area`. Windows with one name are
// twins. A few twins may have different names.
internal type Twins { pub readonly width: Size, area: Frame, names: List<u64> }

// Names the windows that have these corners. What's outside the grid is like any missing cell.
internal fn Twins.new(grid: Grid<F64>, corners: Frame, width: Size, height: Size) -> Twins {
  area = Frame { ..corners, width: corners.width + width - 1, height: corners.height + height - 1 }
  var columns = List.filled(area.width * area.height, F64.nan().bits())
  inside = area.clipped(grid.width, grid.height)
  for x in inside.x..inside.x + inside.width {
    for y in inside.y..inside.y + inside.height {
      columns[(x - area.x) * area.height + y - area.y] = grid.at(x, y).bits()
    }
  }

  // A window is a run of columns, each of which is a run of cells.
  columns = names_of_runs(columns, height)
  var rows = List<u64>()
  rows.reserve(area.width * corners.height)
  for y in 0..corners.height {
    for x in 0..area.width { rows.push(columns[x * area.height + y]) }
  }

  Twins { width, area, names: names_of_runs(rows, width) }
}

internal fn Twins.name(self, x: Int, y: Int) -> u64 {
  @names[(y - @area.y) * @area.width + x - @area.x]
}

const multiplier: u64 = 0x9e37_79b9_7f4a_7c15

// How many hashes are remembered at most.
const most_slots = 1 << 20

// Names the run of `length` items from each index, by the index of an equal run. A hash only
// suggests an earlier run, which is then compared. While the items go on repeating at that
// distance, only each run's last has to be.
fn names_of_runs(items: [u64], length: Size) -> List<u64> {
  require 0 < length <= items.size

  var hash: u64 = 0, oldest: u64 = 1
  for item in items[..length - 1] {
    (hash, oldest) = (hash *% multiplier +% scrambled(item), oldest *% multiplier)
  }

  var latest = List<(u64, Int)>.filled(min(items.size, most_slots), (0, -1))
  var names = List<u64>(), distance = 0
  names.reserve(items.size)
  for at in 0..items.size - length + 1 {
    last = at + length - 1
    hash = hash *% multiplier +% scrambled(items[last])
    slot = (Int(hash >> 32) * latest.size) >> 32
    (other, earlier) = replace(edit latest[slot], (hash, at))
    if distance == 0 or items[last] != items[last - distance] {
      is_repeat = other == hash and earlier >= 0 and items[earlier..][..length] == items[at..=last]
      distance = if is_repeat { at - earlier } else { 0 }
    }

    names.push(if distance == 0 { u64(at) } else { names[at - distance] })
    hash = hash -% oldest *% scrambled(items[at])
  }

  names
}

// A whole number's bits end in zeros, which multiplying alone would keep.
inline fn scrambled(item: u64) -> u64 {
  product = (item ^ (item >> 32)) *% multiplier
  product ^ (product >> 32)
}
