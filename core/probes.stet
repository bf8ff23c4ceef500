// Plans which cells a search by mismatches compares, and in what order. No plan changes the counts,
// only the time that they take.

import ./chosen { Chosen }
import ./grid { Grid }
import ./orientation { Orientation }
import ./template { Cell, Template }

// A cell's distance from a placement's top left corner in the grid's list of cells, and its
// symbol's index.
pub data Probe { offset: Size, symbol: Size }

pub spec fn differs<T: Equal>(cells: [T], at: Int, symbol: T) -> Bool {
  0 <= at < cells.size and cells[at] != symbol
}

// How many of the probes don't find their symbols, for the placement at this index.
pub spec fn wrong_probes<T: Equal>(probes: [Probe], symbols: [T], cells: [T], at: Int) -> Int {
  probes.count(
    probe => probe.symbol < symbols.size
      and differs(cells, at + probe.offset, symbols[probe.symbol])
  )
}

// One orientation of the template. The symbols of `packed` are indexes into Plan.packed, and those
// of `direct` into Plan.direct.
pub data Pose { orientation: Orientation, packed: List<Probe>, direct: List<Probe> }

// Orientations with one footprint. `shared` has packed cells that they all agree on, which are left
// out of each pose.
pub data Family { width: Size, height: Size, shared: List<Probe>, poses: List<Pose> }

// The grid is compared with each of the `packed` symbols once, giving a bit for each cell. Their
// cells rule out nearly every placement, so the others are compared directly, where it's needed.
// `is_dense` says that it's mostly the commonest symbol, so that few placements are ruled out
// early.
pub data Plan<T: Owned + Copy> {
  packed: List<T>,
  direct: List<T>,
  families: List<Family>,
  is_dense: Bool,
}

// How many of the grid's cells are sampled to tell common symbols from rare ones.
const samples = 32

// Symbols can only be told apart by `==`, so finding more than this would take too long.
const most_packed = 64

// One of the template's symbols, the cells that have it, and the part of the grid that doesn't.
data Usage<T: Owned + Copy> { symbol: T, cells: List<Cell<T>>, rarity: F64 }

// The mismatches that these cells are expected to have, if the symbol isn't most of the grid.
fn Usage.telling_cells(self) -> F64 {
  if @rarity > 0.5 { @rarity * F64(@cells.size) } else { 0.0 }
}

// The grid can't be empty.
pub fn Plan.new<T: Owned + Copy + Equal>(
  grid: Grid<T>,
  template: Template<T>,
  orientations: [Orientation],
  limit: Size,
  chosen: Chosen,
) -> Plan<T> {
  var usages = List<Usage<T>>(), others = List<Cell<T>>()
  for cell in take template.compared() {
    if usages.find_where(usage => usage.symbol == cell.value) is some(i) {
      usages[i].cells.push(cell)
    } else if usages.size < most_packed {
      usages.push(Usage { symbol: cell.value, cells: [cell], rarity: rarity_in(grid, cell.value) })
    } else {
      others.push(cell)
    }
  }

  usages.sort_by(usage => -usage.telling_cells())
  var packed = List<Usage<T>>(), expected = 0.0
  for usage in take usages {
    if packed.size < 3 or expected < 1.25 * F64(limit) + 5.0 {
      expected += usage.telling_cells()
      packed.push(usage)
    } else {
      others.extend(usage.cells)
    }
  }

  is_dense = expected < F64(limit) + 2.5

  var families = List<Family>()
  for orientation in orientations {
    (width, height) = orientation.size_of(template.cells.width, template.cells.height)
    if width > grid.width or height > grid.height { continue }
    steps = orientation.steps(template.cells.width, template.cells.height, grid.width)
    var pose = Pose { orientation, packed: [], direct: [] }
    for symbol, usage in packed {
      for cell in usage.cells {
        pose.packed.push(Probe { offset: steps.to(cell.x, cell.y), symbol })
      }
    }

    for symbol, cell in others {
      pose.direct.push(Probe { offset: steps.to(cell.x, cell.y), symbol })
    }

    footprint = chosen.footprint(orientation)
    if families.find_where(family => chosen.footprint(family.poses[0].orientation) == footprint)
        is some(i) {
      families[i].poses.push(pose)
    } else {
      families.push(Family { width, height, shared: [], poses: [pose] })
    }
  }

  if is_dense {
    for edit family in families { family.share() }
  }

  Plan {
    packed: packed.map(usage => usage.symbol),
    direct: others.map(cell => cell.value),
    families,
    is_dense,
  }
}

fn rarity_in<T: Owned + Copy + Equal>(grid: Grid<T>, symbol: T) -> F64 {
  // A large prime step keeps the samples from lining up in one column.
  var others = 0
  for i in 0..samples {
    others += Int(grid.cells[i * 2_654_435_761 % grid.cells.size] != symbol)
  }

  F64(others) / F64(samples)
}

fn Family.share(edit self) {
  var uses = Map<Probe, Int>()
  for pose in @poses {
    for probe in pose.packed { uses.increment(probe) }
  }

  count = @poses.size
  @shared = @poses[0].packed.filter(probe => uses.get(probe) == count)
  for edit pose in @poses { pose.packed.retain(probe => uses.get(probe) != count) }
}
