// Offers counted placements for suppression, in order of their counts and then in reading order.

part proofs/offers

import masks
import ../bitmap { Plane, block, is_set, words }
import ../chosen { Chosen, footprints_clash_alike, have_one_footprint }
import ../orientation { Orientation }
import ../suppression { Detection }
import ./counted { Block, cover, spelled }
import ./probes { Counting }
import ./tally { Format, out }

// The detection is a whole placement within the limit, and has its true count.
pub spec fn is_exact<T: Owned + Copy + Equal>(
  counting: Counting<T>,
  format: Format,
  detection: Detection,
) -> Bool {
  count = counting.wrong(detection.orientation, detection.y * counting.grid.width + detection.x)
  counting.terms.have_placement(detection.x, detection.y, detection.orientation)
    and detection.unseen == 0
    and count <= format.limit
    and detection.cost == F64(count)
}

// The detection is exact, and some block stands for it.
pub spec fn cover_detection<T: Owned + Copy + Equal>(
  blocks: [Block],
  counting: Counting<T>,
  format: Format,
  detection: Detection,
) -> Bool {
  at = detection.y * counting.grid.width + detection.x
  is_exact(counting, format, detection)
    and cover(blocks, counting, format, detection.orientation, at)
}

pub spec fn accounts_for(chosen: Chosen, detection: Detection) -> Bool {
  chosen.leaves_out(detection)
    or chosen.spacing.accounts_for(chosen.detections, chosen.max_matches, detection)
}

// Blocks with one start have to be next to each other, and in order, for ties to go the right way.
internal simd fn choose<T: Owned + Copy + Equal>(
  counting: Counting<T>,
  format: Format,
  edit blocks: [Block],
  edit chosen: Chosen,
) {
  proved require chosen.detections.is_empty() and is_up_to(chosen, counting, format, 0)
  proved require every each in blocks { each.is_true(counting, format) }
  claim chosen.spacing == old chosen.spacing and chosen.max_matches == old chosen.max_matches
  claim identical(chosen.rivals, old chosen.rivals)
    and identical(chosen.left_out, old chosen.left_out)
  claim every taken in chosen.detections {
    is_exact(counting, format, taken) or chosen.rivals.has(taken)
  }

  claim every other: Detection {
    if cover_detection(old blocks, counting, format, other) { accounts_for(chosen, other) }
  }

  var next: Size = 0
  for wrong in 0..format.limit + 1 {
    invariant is_up_to(chosen, counting, format, wrong)
    invariant every each in blocks {
      each.is_true(counting, format) and has_none_below(each, format, max(wrong, next))
    }

    invariant every other: Detection {
      if cover_detection(old blocks, counting, format, other) {
        cover_detection(blocks, counting, format, other) or accounts_for(chosen, other)
      }
    }

    if wrong < next { continue }
    spec blocks_before = blocks
    spec chosen_before = chosen
    next = offer_count(counting, format, wrong, edit blocks, edit chosen)
    prove every other: Detection {
      if cover_detection(old blocks, counting, format, other) {
        (not chosen.is_full() and cover_detection(blocks, counting, format, other))
          or accounts_for(chosen, other)
      }
    } by {
      stays_covered(counting, format, wrong, blocks_before, blocks, chosen_before, chosen, other)
    }

    if chosen.is_full() { return }
  }
}

// Offers the placements that have this count, which is the lowest. Returns a count that none of the
// rest is below, unless the list is full.
inline fn offer_count<T: Owned + Copy + Equal>(
  counting: Counting<T>,
  format: Format,
  wrong: Size,
  edit blocks: [Block],
  edit chosen: Chosen,
) -> Size {
  proved require is_up_to(chosen, counting, format, wrong), wrong <= format.limit
  proved require every each in blocks {
    each.is_true(counting, format) and has_none_below(each, format, wrong)
  }

  claim is_up_to(chosen, counting, format, wrong) and extends(chosen, old chosen)
  claim every i, each in blocks {
    each.is_true(counting, format) and follows(each, (old blocks)[i], format, chosen)
  }

  claim chosen.is_full()
    or every each in blocks { has_none_below(each, format, max(wrong + 1, result)) }

  var first = 0, next = format.limit + 1, due = [tally.filled(false); 8]
  while first < blocks.size and not chosen.is_full() {
    invariant every i in first..blocks.size { blocks[i] == (old blocks)[i] }
    invariant every i in 0..first {
      blocks[i].is_true(counting, format)
        and follows(blocks[i], (old blocks)[i], format, chosen)
        and has_none_below(blocks[i], format, max(wrong + 1, next))
    }

    // A block is listed once for each family, and their placements have to be merged.
    var end = first + 1
    while end < min(blocks.size, first + due.size) and blocks[end].start == blocks[first].start {
      invariant every i in first..end { blocks[i].start == blocks[first].start }

      end += 1
    }

    least = offer_alike(
      counting,
      format,
      wrong,
      edit blocks[first..end],
      edit due[..end - first],
      edit chosen,
    )

    (first, next) = (end, min(next, least))
  }

  next
}

// Does that for blocks that have one start. `due` is scratch space, with a plane for each.
inline fn offer_alike<T: Owned + Copy + Equal>(
  counting: Counting<T>,
  format: Format,
  wrong: Size,
  edit blocks: [Block],
  edit due: [Plane],
  edit chosen: Chosen,
) -> Size {
  require due.size == blocks.size, blocks.size > 0
  proved require is_up_to(chosen, counting, format, wrong), wrong <= format.limit
  proved require every each in blocks {
    each.is_true(counting, format)
      and has_none_below(each, format, wrong)
      and each.start == blocks[0].start
  }

  claim is_up_to(chosen, counting, format, wrong) and extends(chosen, old chosen)
  claim every i, each in blocks {
    each.is_true(counting, format)
      and follows(each, (old blocks)[i], format, chosen)
      and has_none_below(each, format, max(wrong + 1, result))
  }

  var least = format.limit + 1, has_due = false
  for i in 0..blocks.size {
    invariant least <= format.limit + 1
    invariant every j in 0..i {
      has_set_aside(counting, format, wrong, blocks[j], (old blocks)[j], due[j], chosen)
        and has_none_below(blocks[j], format, least)
    }

    invariant has_due or every j in 0..i {
      every k in 0..block { not is_set(due[j], k) }
    }

    due[i] = take_due(counting, format, wrong, edit blocks[i], chosen)
    has_due = has_due or not tally.is_clear(due[i])
    least = min(least, blocks[i].lowest)
  }

  for word in 0..if has_due { words } else { 0 } {
    offer_word(counting, format, wrong, blocks, due, word, edit chosen)
  }

  prove every i, each in blocks { follows(each, (old blocks)[i], format, chosen) } by {
    stays_shut(chosen, old chosen, each.family)
  }

  least
}

// Puts out the block's placements that have this count, and returns those that aren't suppressed.
inline fn take_due<T: Owned + Copy + Equal>(
  counting: Counting<T>,
  format: Format,
  wrong: Size,
  edit each: Block,
  chosen: Chosen,
) -> Plane {
  proved require is_up_to(chosen, counting, format, wrong), wrong <= format.limit
  proved require each.is_true(counting, format), has_none_below(each, format, wrong)
  claim has_set_aside(counting, format, wrong, each, old each, result, chosen)
  claim has_none_below(each, format, min(each.lowest, format.limit + 1))

  if each.lowest > wrong { return tally.filled(false) }
  suppressed = chosen.suppressed_block(each.family, each.start)
  prove every k in 0..block {
    if is_set(suppressed, k) and each.count(format, k) <= format.limit {
      is_shut(chosen, each.family, each.start + k)
    }
  }

  tally.put_out(edit each.counts, suppressed)
  due = update_lowest(edit each, format)
  if each.lowest > wrong { return tally.filled(false) }
  tally.put_out(edit each.counts, due)
  _ = update_lowest(edit each, format)
  due
}

// Returns the placements that have the lowest count.
inline fn update_lowest(edit each: Block, format: Format) -> Plane {
  proved require each.counts.size == format.planes, has_none_below(each, format, 0)
  claim each == Block { ..old each, lowest: each.lowest }
  claim has_none_below(each, format, each.lowest)
    and any k in 0..block { each.count(format, k) == each.lowest }
  claim if each.lowest <= format.limit {
    every k in 0..block { is_set(result, k) == (each.count(format, k) == each.lowest) }
  }

  if tally.is_full(each.counts[out]) {
    each.lowest = format.limit + 1
    return tally.filled(false)
  }

  (level, which) = tally.lowest(each.counts)
  each.lowest = level - format.zero
  which
}

// Offers what's due in one word of the blocks, passing over what's suppressed by then.
inline fn offer_word<T: Owned + Copy + Equal>(
  counting: Counting<T>,
  format: Format,
  wrong: Size,
  blocks: [Block],
  due: [Plane],
  word: Size,
  edit chosen: Chosen,
) {
  proved require is_up_to(chosen, counting, format, wrong),
    wrong <= format.limit,
    word < words,
    blocks.size > 0
  proved require are_shut_before(blocks, due, chosen, 64 * word)
  proved require every i, each in blocks {
    are_due(counting, wrong, each, due[i]) and each.start == blocks[0].start
  }

  claim is_up_to(chosen, counting, format, wrong) and extends(chosen, old chosen)
  claim are_shut_before(blocks, due, chosen, 64 * word + 64)

  var next: Size = 0
  for pass in 0..64 {
    invariant pass <= next <= 64

    if next == 64 or chosen.is_full() { return }
    bit = first_open(counting, format, wrong, blocks, due, word, next, chosen)
    if bit == 64 { return }
    offer_position(counting, format, wrong, blocks, due, 64 * word + bit, edit chosen)
    next = bit + 1
  }
}

// Returns the word's first bit from `next` on that's due and isn't suppressed in some block, or 64.
inline fn first_open<T: Owned + Copy + Equal>(
  counting: Counting<T>,
  format: Format,
  wrong: Size,
  blocks: [Block],
  due: [Plane],
  word: Size,
  next: Size,
  chosen: Chosen,
) -> Size {
  proved require is_up_to(chosen, counting, format, wrong), word < words, next < 64
  proved require are_shut_before(blocks, due, chosen, 64 * word + next)
  proved require every i, each in blocks { are_due(counting, wrong, each, due[i]) }
  claim next <= result <= 64 and are_shut_before(blocks, due, chosen, 64 * word + result)

  var first: Size = 64
  for i, each in blocks {
    invariant next <= first <= 64
    invariant every j in 0..i {
      every k in 64 * word + next..64 * word + first {
        if is_set(due[j], k) { is_shut(chosen, blocks[j].family, blocks[j].start + k) }
      }
    }

    if due[i][word] >> next == 0 { continue }
    suppressed = chosen.suppressed_from(each.family, each.start + 64 * word)
    first = min(first, first_bit_from(due[i][word], suppressed, next))
  }

  first
}

inline fn first_bit_from(bits: u64, except: u64, next: Size) -> Size {
  proved require next < 64
  claim next <= result <= 64
    and every k in next..result { not has_bit(bits, k) or has_bit(except, k) }

  masks.first_set_bit(bits & ~except & (~u64(0) <<% next))
}

// Offers each block's placement k if it's due, with the earliest orientation first.
inline fn offer_position<T: Owned + Copy + Equal>(
  counting: Counting<T>,
  format: Format,
  wrong: Size,
  blocks: [Block],
  due: [Plane],
  k: Size,
  edit chosen: Chosen,
) {
  proved require is_up_to(chosen, counting, format, wrong),
    wrong <= format.limit,
    k < block,
    blocks.size > 0,
    due.size == blocks.size
  proved require every i, each in blocks {
    are_due(counting, wrong, each, due[i]) and each.start == blocks[0].start
  }

  claim is_up_to(chosen, counting, format, wrong) and extends(chosen, old chosen)
  claim every i, each in blocks {
    if is_set(due[i], k) { is_shut(chosen, each.family, each.start + k) }
  }

  at = blocks[0].start + k
  var turns: u64 = 0
  for i, each in blocks {
    invariant every number in 0..64 {
      has_bit(turns, number) == any j in 0..i {
        is_set(due[j], k) and Int(spelled(blocks[j].orientations, k)) == number
      }
    }

    (is_due, number) = (tally.has(due[i], k), each.orientation_number(k))
    turns |= if is_due { u64(1) <<% number } else { 0 }
  }

  (x, y) = (at % chosen.width, at / chosen.width)
  prove at == y * chosen.width + x
  spec all_turns = turns
  while turns != 0 {
    invariant is_up_to(chosen, counting, format, wrong) and extends(chosen, old chosen)
    invariant every number in 0..64 {
      if has_bit(turns, number) { has_bit(all_turns, number) }
    }

    invariant every i, each in blocks {
      if is_set(due[i], k) {
        has_bit(turns, Int(spelled(each.orientations, k))) or is_shut(chosen, each.family, at)
      }
    }

    orientation = Orientation.all[masks.first_set_bit(turns)]
    turns = masks.clear_first_set_bit(turns)
    prove counting.has_placement(orientation, at) and counting.wrong(orientation, at) == wrong
    spec before = chosen
    chosen.offer(Detection { cost: F64(wrong), x, y, orientation })
    prove every i, each in blocks {
      if is_set(due[i], k) {
        has_bit(turns, Int(spelled(each.orientations, k))) or is_shut(chosen, each.family, at)
      }
    } by {
      stays_shut(chosen, before, each.family)
      if is_set(due[i], k) {
        footprints_clash_alike(chosen.spacing, each.family, spelled(each.orientations, k), x, y)
      }
    }
  }
}

// Returns the detections to report, best first, out of the whole placements and the rivals.
internal fn choose_best<T: Owned + Copy + Equal>(
  counting: Counting<T>,
  format: Format,
  take blocks: List<Block>,
  rivals: [Detection],
) -> List<Detection> {
  spec terms = counting.terms

  proved require terms.are_about(counting.grid, counting.template), counting.grid.width > 0
  proved require counting.template.has_cells(counting.cells)
  proved require every each in blocks { each.is_true(counting, format) }
  proved require every orientation: Orientation {
    every at: Size { cover(blocks, counting, format, orientation, at) }
  }

  claim terms.spacing.is_selection(result, terms.max_matches)
  claim every detection in result {
    (is_exact(counting, format, detection) and not terms.leave_out(detection))
      or rivals.has(detection)
  }

  claim every other: Detection {
    if is_exact(counting, format, other) and not terms.leave_out(other) {
      terms.spacing.accounts_for(result, terms.max_matches, other)
    }
  }

  var chosen = Chosen.new(
    counting.terms.spacing, counting.grid.width, counting.grid.height, counting.terms.max_matches,
    rivals, counting.terms.left_out,
  )
  choose(counting, format, edit blocks, edit chosen)
  chosen.finish()
}
