// Lemmas and private definitions for offers.stet.

part of offers

// It's for this search, and has taken only rivals and true detections, none worse than `wrong`.
spec fn is_up_to<T: Owned + Copy + Equal>(
  chosen: Chosen,
  counting: Counting<T>,
  format: Format,
  wrong: Size,
) -> Bool {
  (chosen.width, chosen.height) == (counting.grid.width, counting.grid.height)
    and (chosen.spacing, chosen.max_matches) == (counting.terms.spacing, counting.terms.max_matches)
    and counting.terms.are_about(counting.grid, counting.template)
    and chosen.width > 0
    and every taken in chosen.detections {
      (is_exact(counting, format, taken) or chosen.rivals.has(taken)) and taken.cost <= F64(wrong)
    }
}

// No placement at this index, in an orientation of this family, can be taken any more.
spec fn is_shut(chosen: Chosen, family: Orientation, at: Int) -> Bool {
  chosen.max_matches == chosen.detections.size
    or (chosen.width > 0
      and at >= 0
      and at / chosen.width < chosen.height
      and chosen.has_clash(at % chosen.width, at / chosen.width, family))
}

// It has all that `before` had, so whatever was shut still is.
spec fn extends(chosen: Chosen, before: Chosen) -> Bool {
  (chosen.width, chosen.height, chosen.spacing, chosen.max_matches)
      == (before.width, before.height, before.spacing, before.max_matches)
    and identical(chosen.rivals, before.rivals)
    and identical(chosen.left_out, before.left_out)
    and (every taken in before.detections { chosen.detections.has(taken) })
    and if before.max_matches == before.detections.size { chosen.detections == before.detections }
}

// The block is as it was, apart from placements that have been put out because they're shut.
spec fn follows(now: Block, before: Block, format: Format, chosen: Chosen) -> Bool {
  (now.start, now.family) == (before.start, before.family) and every k in 0..block {
    now.count(format, k) == before.count(format, k)
      or (now.count(format, k) > format.limit and is_shut(chosen, now.family, now.start + k))
  }
}

spec fn has_none_below(each: Block, format: Format, least: Int) -> Bool {
  every k in 0..block { each.count(format, k) >= least }
}

proof fn stays_covered<T: Owned + Copy + Equal>(
  counting: Counting<T>,
  format: Format,
  wrong: Size,
  blocks_before: [Block],
  blocks: [Block],
  chosen_before: Chosen,
  chosen: Chosen,
  other: Detection,
) {
  spec at = other.y * counting.grid.width + other.x
  spec is_accounted = accounts_for(chosen, other)

  require is_up_to(chosen, counting, format, wrong),
    extends(chosen, chosen_before),
    blocks.size == blocks_before.size
  require every i, before in blocks_before {
    has_none_below(before, format, wrong) and follows(blocks[i], before, format, chosen)
  }

  claim if accounts_for(chosen_before, other) { is_accounted }

  claim if is_exact(counting, format, other)
      and cover(blocks_before, counting, format, other.orientation, at) {
    is_accounted
      or (not chosen.is_full() and cover(blocks, counting, format, other.orientation, at))
  }

  if not is_exact(counting, format, other) { return }
  count = counting.wrong(other.orientation, at)
  prove at % chosen.width == other.x and at / chosen.width == other.y
  if blocks_before.find_where(
    each => each.stands_for(chosen.spacing, format, other.orientation, at, count)
  ) is some(i) {
    prove wrong <= count and F64(wrong) <= other.cost
    footprints_clash_alike(chosen.spacing, blocks[i].family, other.orientation, other.x, other.y)
    prove if is_shut(chosen, blocks[i].family, at) { is_accounted }
  }
}

proof fn stays_shut(chosen: Chosen, before: Chosen, family: Orientation) {
  require extends(chosen, before)
  claim every at: Int {
    if is_shut(before, family, at) { is_shut(chosen, family, at) }
  }
}

// The placements of `due` have this count and have been put out, and the block has none left that
// does.
spec fn has_set_aside<T: Owned + Copy + Equal>(
  counting: Counting<T>,
  format: Format,
  wrong: Size,
  now: Block,
  before: Block,
  due: Plane,
  chosen: Chosen,
) -> Bool {
  now.is_true(counting, format)
    and has_none_below(now, format, wrong + 1)
    and are_due(counting, wrong, now, due)
    and (now.start, now.family) == (before.start, before.family)
    and every k in 0..block {
      now.count(format, k) == before.count(format, k)
        or (now.count(format, k) > format.limit
          and (is_set(due, k) or is_shut(chosen, now.family, now.start + k)))
    }
}

spec fn are_due<T: Owned + Copy + Equal>(
  counting: Counting<T>,
  wrong: Size,
  each: Block,
  due: Plane,
) -> Bool {
  every k in 0..block {
    if is_set(due, k) {
      orientation = spelled(each.orientations, k)
      counting.has_placement(orientation, each.start + k)
        and have_one_footprint(counting.terms.spacing, each.family, orientation)
        and counting.wrong(orientation, each.start + k) == wrong
    }
  }
}

spec fn are_shut_before(blocks: [Block], due: [Plane], chosen: Chosen, end: Int) -> Bool {
  due.size == blocks.size and every i, each in blocks {
    every k in 0..end {
      if is_set(due[i], k) { is_shut(chosen, each.family, each.start + k) }
    }
  }
}
