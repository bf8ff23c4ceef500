// Counts the mismatches of a stretch of placements, a block at a time.
//
// The grid is treated as one long row, in which a placement is the index of its top left corner.

part proofs/counted

import parallel
import ../bitmap { Plane, block, is_set, set_bits, words }
import ../chosen { have_one_footprint }
import ../orientation { Orientation }
import ../suppression { Spacing }
import ./packed { Packed, Lookups, counts_the_probes, differing }
import ./probes { Counting, Family, Plan, Probe, differs, wrong_probes }
import ./tally { Adder, Format, level, top }

// The placements from `start` on, in one family. `counts` is a tally of each one's lowest count,
// and `orientations` spells the first orientation that has it. None that's left is below `lowest`.
pub data Block {
  start: Size,
  family: Orientation,
  counts: List<Plane>,
  orientations: [Plane; 3],
  lowest: Size = 0,
}

// This is past the limit if placement k is out.
pub spec fn Block.count(self, format: Format, k: Int) -> Int { level(@counts, k) - format.zero }

pub spec fn spelled(digits: [Plane; 3], k: Int) -> Orientation {
  Orientation.all[
    Int(is_set(digits[0], k)) + 2 * Int(is_set(digits[1], k)) + 4 * Int(is_set(digits[2], k))
  ]
}

pub inline fn Block.orientation_number(self, k: Size) -> Size {
  claim result == Int(spelled(@orientations, k))

  digits = @orientations
  Int(tally.has(digits[0], k)) + 2 * Int(tally.has(digits[1], k)) + 4 * Int(tally.has(digits[2], k))
}

// Each placement that's left is inside the grid, and has its true count.
pub spec fn Block.is_true<T: Owned + Copy + Equal>(
  self,
  counting: Counting<T>,
  format: Format,
) -> Bool {
  @counts.size == format.planes and @start % block == 0 and every k in 0..block {
    if @count(format, k) <= format.limit {
      orientation = spelled(@orientations, k)
      counting.has_placement(orientation, @start + k)
        and have_one_footprint(counting.terms.spacing, @family, orientation)
        and @lowest <= @count(format, k)
        and @count(format, k) == counting.wrong(orientation, @start + k)
    }
  }
}

// It has a placement left at this index that's no worse than `count`, and clashes with the same
// detections as one in this orientation.
pub spec fn Block.stands_for(
  self,
  spacing: Spacing,
  format: Format,
  orientation: Orientation,
  at: Int,
  count: Int,
) -> Bool {
  @start <= at < @start + block
    and have_one_footprint(spacing, @family, orientation)
    and @count(format, at - @start) <= count <= format.limit
}

// Some block stands for this placement, if it qualifies.
pub spec fn cover<T: Owned + Copy + Equal>(
  blocks: [Block],
  counting: Counting<T>,
  format: Format,
  orientation: Orientation,
  at: Int,
) -> Bool {
  count = counting.wrong(orientation, at)
  if counting.has_placement(orientation, at) and count <= format.limit {
    any each in blocks {
      each.stands_for(counting.terms.spacing, format, orientation, at, count)
    }
  }
}

// Returns the blocks that have a placement within the limit, in order of their starts. No placement
// reaches further than `reach` from its first cell.
internal simd fn count<T: Owned + Copy + Equal>(
  counting: Counting<T>,
  plan: Plan<T>,
  format: Format,
  start: Size,
  blocks: Size,
  reach: Size,
) -> List<Block> {
  proved require counting.terms.are_about(counting.grid, counting.template), plan.is_for(counting)
  proved require start % block == 0, counting.grid.width > 0
  proved require every family in plan.families { family.reach(counting.grid.width) <= reach }
  claim every each in result { each.is_true(counting, format) }
  claim every orientation: Orientation {
    every at in start..start + block * blocks { cover(result, counting, format, orientation, at) }
  }

  all = counting.grid.cells[start..]
  cells = all[..min(block * blocks + reach, all.size)]
  packed = Packed.of(cells, plan.packed, block * blocks + reach, plan.is_dense)
  all_lookups = plan.families.map(family => FamilyLookups {
    shared: packed.lookups_of(family.shared),
    own: family.poses.map(pose => packed.lookups_of(pose.packed)),
  })

  tally = List<Plane>.filled(format.planes, [0; words])
  var found = List<Block>(), shared = copy tally, own = copy tally
  for done in 0..blocks {
    invariant every each in found { each.is_true(counting, format) }
    invariant every orientation: Orientation {
      every at in start..start + block * done { cover(found, counting, format, orientation, at) }
    }

    spec before = found
    first = start + block * done
    for i, family in plan.families {
      invariant every each in found { each.is_true(counting, format) }
      invariant every each in before { found.has(each) }
      invariant every earlier in plan.families[..i] {
        every pose in earlier.poses {
          every at in first..first + block { cover(found, counting, format, pose.orientation, at) }
        }
      }

      inside = placements_at(counting.grid.width, counting.grid.height, family, first)
      proof lookups_add_up(
        counting,
        plan,
        family,
        packed,
        all_lookups[i],
        start,
        cells,
        first,
        inside,
      )
      if count_block(
        counting,
        plan,
        family,
        packed,
        all_lookups[i],
        format,
        first,
        first - start,
        inside,
        edit shared,
        edit own,
      ) is some(each) {
        found.push(each)
      }
    }
  }

  found
}

// The lookups of a family's shared probes, and those of each pose's own.
data FamilyLookups { shared: Lookups, own: List<Lookups> }

// The block starts at the grid's cell `first`, which is `offset` into what's packed. Returns none
// if none of its placements is within the limit. `shared` and `own` are scratch space.
inline fn count_block<T: Owned + Copy + Equal>(
  counting: Counting<T>,
  plan: Plan<T>,
  family: Family,
  packed: Packed,
  lookups: FamilyLookups,
  format: Format,
  first: Size,
  offset: Size,
  inside: Plane,
  edit shared: [Plane],
  edit own: [Plane],
) -> Block? {
  require own.size == format.planes
  proved require first % block == 0, offset % block == 0, lookups.is_for(packed, family)
  proved require every pose in family.poses {
    have_one_footprint(counting.terms.spacing, family.leader, pose.orientation)
  }

  proved require lookups.adds_up(counting, plan, family, packed, first, offset, inside)
  claim if result is some(each) {
    each.is_true(counting, format) and (each.start, each.family) == (first, family.leader)
  }

  claim every pose in family.poses {
    every k in 0..block {
      count = counting.wrong(pose.orientation, first + k)
      if is_set(inside, k) and count <= format.limit {
        result is some(each) and each.count(format, k) <= count
      }
    }
  }

  format.reset(edit shared, inside)
  if not packed.add(edit shared, lookups.shared, offset) { return none }
  var best: Block? = none
  for p, pose in family.poses {
    invariant if best is some(each) {
      each.is_true(counting, format)
        and (each.start, each.family, each.lowest) == (first, family.leader, 0)
    }

    // `best` stands for every placement that qualifies in the poses so far.
    invariant every earlier in family.poses[..p] {
      every k in 0..block {
        count = counting.wrong(earlier.orientation, first + k)
        if is_set(inside, k) and count <= format.limit {
          best is some(each) and each.count(format, k) <= count
        }
      }
    }

    for plane in 0..format.planes { own[plane] = shared[plane] }
    prove own == shared
    if not packed.add(edit own, lookups.own[p], offset) { continue }
    if not add_direct(edit own, pose.direct, plan.direct, counting.grid.cells, first) { continue }
    prove every k in 0..block {
      level(own, k)
        == if is_set(inside, k) {
          min(format.zero + counting.wrong(pose.orientation, first + k), top(format.planes))
        } else {
          top(format.planes)
        }
    }

    if edit best is some(each) {
      each.keep_lower(own, pose.orientation)
    } else {
      best = Block {
        start: first,
        family: family.leader,
        counts: copy own,
        orientations: spelling(pose.orientation),
      }
    }
  }

  best
}

inline fn Block.keep_lower(edit self, counts: [Plane], orientation: Orientation) {
  claim (@start, @family, @lowest, @counts.size) == old (@start, @family, @lowest, @counts.size)
  claim every k in 0..block {
    if level(counts, k) < level(old @counts, k) {
      level(@counts, k) == level(counts, k) and spelled(@orientations, k) == orientation
    } else {
      level(@counts, k) == level(old @counts, k)
        and spelled(@orientations, k) == spelled(old @orientations, k)
    }
  }

  (are_better, digits) = (tally.keep_lower(edit @counts, counts), spelling(orientation))
  tally.copy_where(edit @orientations[0], digits[0], are_better)
  tally.copy_where(edit @orientations[1], digits[1], are_better)
  tally.copy_where(edit @orientations[2], digits[2], are_better)
}

inline fn spelling(orientation: Orientation) -> [Plane; 3] {
  claim every k in 0..block { spelled(result, k) == orientation }

  number = Int(orientation)
  [tally.filled(number % 2 == 1), tally.filled(number / 2 % 2 == 1), tally.filled(number >= 4)]
}

// Adds the probes' mismatches to the tally of the block that starts at this cell. Returns false if
// every placement is then out, and may then leave anything in the tally.
simd fn add_direct<T: Equal>(
  edit counts: [Plane],
  probes: [Probe],
  symbols: [T],
  cells: [T],
  first: Size,
) -> Bool {
  claim every k in 0..block {
    sum = level(old counts, k) + wrong_probes(probes, symbols, cells, first + k)
    if result { level(counts, k) == min(sum, top(counts.size)) } else { sum >= top(counts.size) }
  }

  var adder = Adder.of(counts)
  for step in 0..probes.size.ceil_div(4) {
    invariant every k in 0..block {
      adder.level(counts, k) == min(
        level(old counts, k) + wrong_among(probes, 4 * step, symbols, cells, first + k),
        top(counts.size),
      )
    }

    (i, are_out) = (4 * step, adder.are_out)
    a = plane_of(probes, i, symbols, cells, first, are_out)
    b = plane_of(probes, i + 1, symbols, cells, first, are_out)
    c = plane_of(probes, i + 2, symbols, cells, first, are_out)
    d = plane_of(probes, i + 3, symbols, cells, first, are_out)
    if not adder.add(edit counts, a, b, c, d) { return false }
  }

  adder.store(edit counts)
  true
}

// Returns probe i's mismatches, if there's such a probe. It may give anything for placements that
// are out.
inline fn plane_of<T: Equal>(
  probes: [Probe],
  i: Size,
  symbols: [T],
  cells: [T],
  first: Size,
  are_out: Plane,
) -> Plane {
  claim every k in 0..block {
    is_set(are_out, k)
      or wrong_among(probes, i + 1, symbols, cells, first + k)
        == wrong_among(probes, i, symbols, cells, first + k) + Int(is_set(result, k))
  }

  var plane = tally.filled(false)
  probe = probes.get(i) else return plane
  symbol = symbols[probe.symbol]
  for word in 0..words {
    invariant every k in 0..64 * word {
      is_set(are_out, k) or is_set(plane, k) == differs(cells, first + k + probe.offset, symbol)
    }

    if are_out[word] == ~u64(0) { continue }
    plane[word] = differing(cells[first + probe.offset + 64 * word..], symbol)
  }

  plane
}

// Says which of a block's placements lie inside the grid.
fn placements_at(width: Size, height: Size, family: Family, start: Size) -> Plane {
  proved require 0 < family.width <= width
  claim every k in 0..block { is_set(result, k) == family.fits(width, height, start + k) }

  var inside = tally.filled(false)
  for y in start / width..min((start + block).ceil_div(width), height - family.height + 1) {
    invariant every k in 0..block {
      is_set(inside, k) == (family.fits(width, height, start + k) and (start + k) / width < y)
    }

    left = y * width - start
    set_bits(edit inside, max(left, 0), min(left + width - family.width + 1, block))
  }

  inside
}

// Counts the whole grid, in parallel stretches of at least `least_stretch` blocks.
internal fn count_all<T: Owned + Copy + Equal>(
  counting: Counting<T>,
  format: Format,
  least_stretch: Size,
) -> List<Block> {
  proved require counting.terms.are_about(counting.grid, counting.template), counting.grid.width > 0
  proved require counting.template.has_cells(counting.cells)
  claim every each in result { each.is_true(counting, format) }
  claim every orientation: Orientation {
    every at: Size { cover(result, counting, format, orientation, at) }
  }

  (grid, plan) = (counting.grid, Plan<T>.new(counting, format.limit))

  // A stretch also reads as far past its end as a placement reaches, so it should be much longer.
  reaches = plan.families.map(family => (family.height - 1) * grid.width + family.width - 1)
  (least_reach, reach) = (reaches.min() else grid.cells.size, reaches.max() else 0)
  end = grid.cells.size - least_reach
  prove every orientation: Orientation {
    every at: Size {
      if counting.has_placement(orientation, at) { at < end }
    }
  } by {
    probes.ends_inside(plan, counting, orientation, at)
  }

  (all, length) = (end.ceil_div(block), max(least_stretch, min(6 * reach, end / 8) / block))
  stretches = parallel.filled_by(all.ceil_div(length), i => {
    count(counting, plan, format, block * (i * length), min(length, all - i * length), reach)
  })

  var blocks = List<Block>()
  for i, stretch in take stretches {
    invariant every orientation: Orientation {
      every at in 0..block * min(i * length, all) {
        cover(blocks, counting, format, orientation, at)
      }
    }

    blocks.append(stretch)
  }

  blocks
}
