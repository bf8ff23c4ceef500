// Lemmas and private definitions for probes.stet.

part of probes

spec fn Counting.differs(self, cell: Cell<T>, orientation: Orientation, at: Int) -> Bool {
  differs(@grid.cells, at + @offset_of(cell, orientation), cell.value)
}

spec fn Counting.offset_of(self, cell: Cell<T>, orientation: Orientation) -> Int {
  (across, down) = @template.landing(cell.x, cell.y, orientation)
  down * @grid.width + across
}

spec fn fits(width: Int, height: Int, grid_width: Int, grid_height: Int, at: Int) -> Bool {
  grid_width > 0
    and at >= 0
    and at % grid_width + width <= grid_width
    and at / grid_width + height <= grid_height
}

spec fn has_pose(families: [Family], orientation: Orientation) -> Bool {
  any family in families {
    any pose in family.poses { pose.orientation == orientation }
  }
}

// A placement's last cell is in the grid, and is as far from its first as in some family.
pub proof fn ends_inside<T: Owned + Copy + Equal>(
  plan: Plan<T>,
  counting: Counting<T>,
  orientation: Orientation,
  at: Size,
) {
  require plan.is_for(counting), counting.terms.are_about(counting.grid, counting.template)
  claim if counting.has_placement(orientation, at) {
    any family in plan.families {
      at + family.reach(counting.grid.width) < counting.grid.cells.size
    }
  }
}

spec fn wrong_ranked<T: Owned + Copy + Equal>(
  counting: Counting<T>,
  ranked: [Ranked<T>],
  orientation: Orientation,
  at: Int,
) -> Int {
  ranked.count(each => counting.differs(each.cell, orientation, at))
}

spec fn Pose.has_probes<T: Owned + Copy + Equal>(
  self,
  counting: Counting<T>,
  packed: [Ranked<T>],
  direct: [Ranked<T>],
) -> Bool {
  (@packed.size, @direct.size) == (packed.size, direct.size)
    and (every i, probe in @packed {
      probe.symbol == packed[i].rank
        and probe.offset == counting.offset_of(packed[i].cell, @orientation)
    })
    and every i, probe in @direct {
      probe.symbol == i and probe.offset == counting.offset_of(direct[i].cell, @orientation)
    }
}

proof fn probes_count_cells<T: Owned + Copy + Equal>(
  counting: Counting<T>,
  pose: Pose,
  telling: [Ranked<T>],
  packed: [T],
  others: [Ranked<T>],
  direct: [T],
) {
  spec cells = counting.grid.cells
  spec upright = counting.template.cells
  spec size = pose.orientation.size_of(upright.width, upright.height)

  require pose.has_probes(counting, telling, others)
  require every each in telling {
    each.cell.x < upright.width
      and each.cell.y < upright.height
      and each.rank < packed.size
      and packed[each.rank] == each.cell.value
  }

  require identical(direct, others.map(each => each.cell.value))

  claim are_within(pose.packed, packed.size, (size.1 - 1) * counting.grid.width + size.0 - 1)
  claim every at: Size {
    wrong_probes(pose.packed, packed, cells, at)
      == wrong_ranked(counting, telling, pose.orientation, at)
  }

  claim every at: Size {
    wrong_probes(pose.direct, direct, cells, at)
      == wrong_ranked(counting, others, pose.orientation, at)
  }
}

// It has the same poses, and each has the same probes once the shared ones are counted.
spec fn Family.regroups(self, other: Family) -> Bool {
  (@leader, @width, @height, @poses.size)
      == (other.leader, other.width, other.height, other.poses.size)
    and (@poses.size > 0 or @shared == other.shared)
    and every i, pose in @poses {
      before = other.poses[i]
      pose.orientation == before.orientation
        and pose.direct == before.direct
        and is_permutation(@shared + pose.packed, other.shared + before.packed)
    }
}

proof fn sharing_changes_no_count<T: Owned + Copy + Equal>(
  counting: Counting<T>,
  before: Family,
  after: Family,
  packed: [T],
  direct: [T],
) {
  require before.is_for(counting, packed, direct), after.regroups(before)
  claim after.is_for(counting, packed, direct)

  prove every i, pose in after.poses {
    every at: Size {
      wrong_probes(after.shared + pose.packed, packed, counting.grid.cells, at)
        == wrong_probes(before.shared + before.poses[i].packed, packed, counting.grid.cells, at)
    }
  } by {
    order_changes_no_count(
      after.shared + pose.packed,
      before.shared + before.poses[i].packed,
      packed,
      counting.grid.cells,
      at,
    )
  }
}

proof fn order_changes_no_count<T: Equal>(
  a: [Probe],
  b: [Probe],
  symbols: [T],
  cells: [T],
  at: Int,
) {
  require is_permutation(a, b)
  claim wrong_probes(a, symbols, cells, at) == wrong_probes(b, symbols, cells, at)
}
