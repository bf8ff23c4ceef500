// Plans which cells a search by mismatches compares, and in what order. No plan changes the counts,
// only the time that they take.

part proofs/probes

import ../chosen { have_one_footprint }
import ../grid { Grid }
import ../orientation { Orientation }
import ../template { Cell, Template }
import ../terms { Terms }

// A cell's distance from a placement's top left corner in the grid's list of cells, and its
// symbol's index.
pub data Probe { offset: Size, symbol: Size }

pub spec fn differs<T: Equal>(cells: [T], at: Int, symbol: T) -> Bool {
  0 <= at < cells.size and cells[at] != symbol
}

// How many of the probes don't find their symbols, for the placement at this index.
pub spec fn wrong_probes<T: Equal>(probes: [Probe], symbols: [T], cells: [T], at: Int) -> Int {
  probes.count(probe => {
    probe.symbol < symbols.size and differs(cells, at + probe.offset, symbols[probe.symbol])
  })
}

// What's counted. `cells` are the template's compared cells.
pub data Counting<T: Owned + Copy + Equal> {
  grid: read Grid<T>,
  template: read Template<T>,
  cells: [Cell<T>],
  terms: read Terms,
}

// Whether the placement at this index is inside the grid, in one of the orientations.
pub spec fn Counting.has_placement(self, orientation: Orientation, at: Int) -> Bool {
  (width, height) = orientation.size_of(@terms.spacing.width, @terms.spacing.height)
  @terms.orientations.has(orientation) and fits(width, height, @grid.width, @grid.height, at)
}

pub spec fn Family.fits(self, grid_width: Int, grid_height: Int, at: Int) -> Bool {
  fits(@width, @height, grid_width, grid_height, at)
}

// The mismatches of the placement at this index.
pub spec fn Counting.wrong(self, orientation: Orientation, at: Int) -> Int {
  @cells.count(cell => @differs(cell, orientation, at))
}

// One orientation of the template. The symbols of `packed` are indexes into Plan.packed, and those
// of `direct` into Plan.direct.
pub data Pose { orientation: Orientation, packed: List<Probe>, direct: List<Probe> }

// Orientations with one footprint, of which `leader` is the first. `shared` has packed cells that
// they all agree on, which are left out of each pose.
pub data Family {
  leader: Orientation,
  width: Size,
  height: Size,
  shared: List<Probe>,
  poses: List<Pose>,
}

// The grid is compared with each of the `packed` symbols once, giving a bit for each cell. Their
// cells rule out nearly every placement, so the others are compared directly, where it's needed.
// `is_dense` says that it's mostly the commonest symbol, so that few placements are ruled out
// early.
pub data Plan<T: Owned + Copy + Equal> {
  packed: List<T>,
  direct: List<T>,
  families: List<Family>,
  is_dense: Bool,
}

// Each orientation that fits the grid has a pose, and each pose's probes count its mismatches.
pub spec fn Plan.is_for(self, counting: Counting<T>) -> Bool {
  (every family in @families { family.is_for(counting, @packed, @direct) })
    and every orientation in counting.terms.orientations {
      if counting.terms.have_placement(0, 0, orientation) { has_pose(@families, orientation) }
    }
}

pub spec fn Family.is_for<T: Owned + Copy + Equal>(
  self,
  counting: Counting<T>,
  packed: [T],
  direct: [T],
) -> Bool {
  (terms, cells, reach) = (counting.terms, counting.grid.cells, @reach(counting.grid.width))
  (@width, @height) == @leader.size_of(terms.spacing.width, terms.spacing.height)
    and terms.have_placement(0, 0, @leader)
    and are_within(@shared, packed.size, reach)
    and every pose in @poses {
      terms.orientations.has(pose.orientation)
        and have_one_footprint(terms.spacing, @leader, pose.orientation)
        and are_within(pose.packed, packed.size, reach)
        and every at: Size {
          wrong_probes(@shared, packed, cells, at)
              + wrong_probes(pose.packed, packed, cells, at)
              + wrong_probes(pose.direct, direct, cells, at)
            == counting.wrong(pose.orientation, at)
        }
    }
}

// How far a placement's last cell is from its first, in the grid's list of cells.
pub spec fn Family.reach(self, grid_width: Int) -> Int { (@height - 1) * grid_width + @width - 1 }

pub spec fn are_within(probes: [Probe], symbols: Int, reach: Int) -> Bool {
  every probe in probes { probe.symbol < symbols and probe.offset <= reach }
}

// The grid can't be empty.
internal fn Plan.new<T: Owned + Copy + Equal>(counting: Counting<T>, limit: Size) -> Plan<T> {
  proved require counting.terms.are_about(counting.grid, counting.template)
  proved require counting.template.has_cells(counting.cells)
  claim result.is_for(counting)

  Ranking { symbols, packed: packed_count, is_dense } =
    rank_symbols(counting.grid, counting.cells, limit)
  packed = copy symbols[..packed_count]
  ranked = counting.cells
    .map(cell => Ranked { cell, rank: symbols.find(cell.value) else symbols.size })
    .sorted_by(each => each.rank)
  (telling, others) = (
    ranked.filter(each => each.rank < packed.size),
    ranked.filter(each => each.rank >= packed.size),
  )
  direct = others.map(each => each.cell.value)
  prove every orientation: Orientation {
    every at: Size {
      wrong_ranked(counting, telling, orientation, at)
          + wrong_ranked(counting, others, orientation, at)
        == counting.wrong(orientation, at)
    }
  }

  terms = counting.terms
  var families = List<Family>()
  for done, orientation in terms.orientations {
    invariant every family in families {
      family.shared.is_empty() and family.is_for(counting, packed, direct)
    }

    invariant every earlier in terms.orientations[..done] {
      if terms.have_placement(0, 0, earlier) { has_pose(families, earlier) }
    }

    if not terms.have_placement(0, 0, orientation) { continue }
    pose = Pose.new(counting, orientation, telling, others)
    proof probes_count_cells(counting, pose, telling, packed, others, direct)
    if families.find_where(family => have_one_footprint(terms.spacing, family.leader, orientation))
        is some(i) {
      families[i].poses.push(pose)
    } else {
      (width, height) = orientation.size_of(terms.spacing.width, terms.spacing.height)
      families.push(Family { leader: orientation, width, height, shared: [], poses: [pose] })
    }
  }

  if not is_dense { return Plan { packed, direct, families, is_dense } }
  sharing = families.map(family => family.sharing())
  prove every i, family in sharing { family.is_for(counting, packed, direct) } by {
    sharing_changes_no_count(counting, families[i], family, packed, direct)
  }

  prove every orientation: Orientation {
    if has_pose(families, orientation) { has_pose(sharing, orientation) }
  }

  Plan { packed, direct, families: sharing, is_dense }
}

// A compared cell, and its symbol's index.
data Ranked<T: Owned + Copy> { cell: Cell<T>, rank: Size }

fn Pose.new<T: Owned + Copy + Equal>(
  counting: Counting<T>,
  orientation: Orientation,
  packed: [Ranked<T>],
  direct: [Ranked<T>],
) -> Pose {
  claim result.orientation == orientation and result.has_probes(counting, packed, direct)

  upright = counting.template.cells
  steps = orientation.steps(upright.width, upright.height, counting.grid.width)
  Pose {
    orientation,
    packed: packed.map(each => Probe {
      offset: steps.to(each.cell.x, each.cell.y),
      symbol: each.rank,
    }),
    direct: List.filled_by(direct.size, symbol => {
      Probe { offset: steps.to(direct[symbol].cell.x, direct[symbol].cell.y), symbol }
    }),
  }
}

// Moves the probes that every pose has into `shared`.
fn Family.sharing(self) -> Family {
  claim result.regroups(self)

  var uses = Map<Probe, Int>()
  for pose in @poses {
    for probe in pose.packed { uses.increment(probe) }
  }

  // Every pose has the same common probes, since none has a probe twice.
  count = @poses.size
  common = @poses.map(pose => {
    pose.packed
      .filter(probe => uses.get(probe) == count)
      .sorted_by(probe => (probe.symbol, probe.offset))
  })

  if not common.all(probes => probes == common[0]) { return self }
  poses = @poses.map(pose => Pose {
    ..pose,
    packed: pose.packed.filter(probe => uses.get(probe) != count),
  })

  Family { ..self, shared: @shared + common[0], poses }
}

// How many of the grid's cells are sampled to tell common symbols from rare ones.
const samples = 32

// Symbols can only be told apart by `==`, so finding more than this would take too long.
const most_packed = 64

// One of the template's symbols, how many cells have it, and the part of the grid that doesn't.
data Usage<T: Owned + Copy> { symbol: T, cells: Size, rarity: F64 }

// The mismatches that these cells are expected to have, if the symbol isn't most of the grid.
fn Usage.telling_cells(self) -> F64 {
  if @rarity > 0.5 { @rarity * F64(@cells) } else { 0.0 }
}

// Symbols with the most telling first, and how many of them are worth packing.
data Ranking<T: Owned + Copy> { symbols: List<T>, packed: Size, is_dense: Bool }

fn rank_symbols<T: Owned + Copy + Equal>(
  grid: Grid<T>,
  cells: [Cell<T>],
  limit: Size,
) -> Ranking<T> {
  claim result.packed <= result.symbols.size

  var usages = List<Usage<T>>()
  for cell in cells {
    if usages.find_where(usage => usage.symbol == cell.value) is some(i) {
      usages[i].cells += 1
    } else if usages.size < most_packed {
      usages.push(Usage { symbol: cell.value, cells: 1, rarity: rarity_in(grid, cell.value) })
    }
  }

  usages.sort_by(usage => -usage.telling_cells())
  var packed = 0, expected = 0.0
  while packed < usages.size and (packed < 3 or expected < 1.25 * F64(limit) + 5.0) {
    expected += usages[packed].telling_cells()
    packed += 1
  }

  Ranking {
    symbols: usages.map(usage => usage.symbol),
    packed,
    is_dense: expected < F64(limit) + 2.5,
  }
}

fn rarity_in<T: Owned + Copy + Equal>(grid: Grid<T>, symbol: T) -> F64 {
  // A large prime step keeps the samples from lining up in one column.
  var others = 0
  for i in 0..samples {
    others += Int(grid.cells[i * 2_654_435_761 % grid.cells.size] != symbol)
  }

  F64(others) / F64(samples)
}
