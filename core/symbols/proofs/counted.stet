// Lemmas and private definitions for counted.stet.

part of counted

spec fn FamilyLookups.is_for(self, packed: Packed, family: Family) -> Bool {
  packed.has_lookups(@shared)
    and identical(@shared.probes, family.shared)
    and @own.size == family.poses.size
    and every p, lookups in @own {
      packed.has_lookups(lookups) and identical(lookups.probes, family.poses[p].packed)
    }
}

// For each of a block's placements that's inside the grid, the packed bits and the direct probes
// add up to its mismatches.
spec fn FamilyLookups.adds_up<T: Owned + Copy + Equal>(
  self,
  counting: Counting<T>,
  plan: Plan<T>,
  family: Family,
  packed: Packed,
  first: Int,
  offset: Int,
  inside: Plane,
) -> Bool {
  every p, pose in family.poses {
    every k in 0..block {
      is_set(inside, k) == counting.has_placement(pose.orientation, first + k)
        and if is_set(inside, k) and p < @own.size {
          packed.wrong(@shared, offset + k)
              + packed.wrong(@own[p], offset + k)
              + wrong_probes(pose.direct, plan.direct, counting.grid.cells, first + k)
            == counting.wrong(pose.orientation, first + k)
        }
    }
  }
}

proof fn lookups_add_up<T: Owned + Copy + Equal>(
  counting: Counting<T>,
  plan: Plan<T>,
  family: Family,
  packed: Packed,
  lookups: FamilyLookups,
  start: Size,
  cells: [T],
  first: Size,
  inside: Plane,
) {
  spec grid = counting.grid

  require counting.terms.are_about(grid, counting.template), grid.width > 0
  require family.is_for(counting, plan.packed, plan.direct), lookups.is_for(packed, family)
  require start <= first, start + cells.size <= grid.cells.size
  require identical(cells, grid.cells[start..start + cells.size]), packed.shows(cells, plan.packed)
  require start + cells.size >= min(first + block + family.reach(grid.width), grid.cells.size)
  require every k in 0..block {
    is_set(inside, k) == family.fits(grid.width, grid.height, first + k)
  }

  claim lookups.adds_up(counting, plan, family, packed, first, first - start, inside)

  prove every p, pose in family.poses {
    every k in 0..block {
      if is_set(inside, k) {
        packed.wrong(lookups.shared, first - start + k)
            + packed.wrong(lookups.own[p], first - start + k)
            + wrong_probes(pose.direct, plan.direct, grid.cells, first + k)
          == counting.wrong(pose.orientation, first + k)
      }
    }
  } by {
    at = first + k
    prove at + family.reach(grid.width) < grid.cells.size
    counts_the_probes(packed, cells, plan.packed, lookups.shared, at - start)
    counts_the_probes(packed, cells, plan.packed, lookups.own[p], at - start)
    prove wrong_probes(family.shared, plan.packed, cells, at - start)
      == wrong_probes(family.shared, plan.packed, grid.cells, at)
    prove wrong_probes(pose.packed, plan.packed, cells, at - start)
      == wrong_probes(pose.packed, plan.packed, grid.cells, at)
  }
}

spec fn wrong_among<T: Equal>(
  probes: [Probe],
  count: Int,
  symbols: [T],
  cells: [T],
  at: Int,
) -> Int {
  claim 0 <= result <= wrong_probes(probes, symbols, cells, at)
  claim if count >= probes.size { result == wrong_probes(probes, symbols, cells, at) }

  wrong_probes(probes[..max(0, min(count, probes.size))], symbols, cells, at)
}
