// Scores a placement by how many compared cells differ.
//
// The grid is treated as one long row, in which a placement is the index of its top left corner.
// Stretches of that row are counted in parallel, a block of placements at a time. The placements
// that are within the limit are then offered in order of their counts.

import masks
import parallel
import ./bitmap { set_bits }
import ./chosen { Chosen }
import ./grid { Grid }
import ./orientation { Orientation }
import ./packed { Packed, differing }
import ./probes { Counting, Family, Plan, Probe }
import ./report { Match, describe, describe_all }
import ./suppression { Detection }
import ./tally { Adder, Format, Plane, block, out, words }
import ./template { Template }
import ./terms { Options, Terms }

// A stretch has at least this many blocks, unless a test asks for fewer.
const usual_stretch = 128

pub fn find<T: Owned + Copy + Equal>(
  grid: Grid<T>,
  template: Template<T>,
  max_mismatches: Size,
  options: Options,
  least_stretch: Size = usual_stretch,
) -> List<Match> {
  claim if options.max_matches is some(most) { result.size <= most }
  claim report.are_distinct(result, options.max_overlap_percent)
  claim report.compare_different_cells(result, template)
  claim every i in 1..result.size { result[i - 1].score <= result[i].score }
  claim every found in result {
    report.is_placement(grid, template, options, found) and found.score <= F64(max_mismatches)
  }

  if options.max_matches == 0 or grid.cells.is_empty() { return [] }
  limit = min(max_mismatches, template.cells.cells.size)
  format = Format.new(limit)
  terms = Terms.new(grid, template, options, F64(max_mismatches))
  var chosen = Chosen.new(terms.spacing, grid.width, grid.height, terms.max_matches)
  cells = template.compared()
  counting = Counting { grid, template, cells, terms }
  plan = Plan<T>.new(counting, limit)

  // A stretch also reads as far past its end as a placement reaches, so it should be much longer.
  reaches = plan.families.map(family => (family.height - 1) * grid.width + family.width - 1)
  reach = reaches.max() else return []
  end = grid.cells.size - (reaches.min() else reach)
  length = block * max(least_stretch, min(6 * reach, end / 8) / block)
  var stretches = parallel.filled_by(end.ceil_div(length), i => {
    count(grid, plan, format, i * length, min((i + 1) * length, end), reach)
  })

  choose(edit stretches, format, edit chosen)
  detections = chosen.finish()
  if not detections.all(detection => terms.allow(detection)) {
    panic("only placements are counted")
  }

  matches = describe_all(template, detections, detection => match_at(grid, template, detection))
  proof report.matches_meet_terms(grid, template, options, terms, detections, matches)
  matches
}

fn match_at<T: Owned + Copy + Equal>(
  grid: Grid<T>,
  template: Template<T>,
  detection: Detection,
) -> Match {
  claim report.shows(result, template, detection) and result.score == detection.cost

  wrong = detection.cost.to_int() else panic("a count is finite")
  describe(grid, template, detection, detection.cost, wrong, (at, found) => {
    template.cells.cells[at] is some(value) and found != value
  })
}

// The blocks of a stretch that have a placement within the limit. Each has a tally in `planes`, of
// its placements' lowest counts in one family, and then three planes that spell the orientations.
type Stretch { blocks: List<Block> = [], planes: List<Plane> = [] }

// No placement that's left has a count below `lowest`, which is none once they're all out.
data Block { start: Size, family: Orientation, planes: Size, lowest: Size? = 0 }

const orientation_planes = 3

// Counts the mismatches of placements start..end.
simd fn count<T: Owned + Copy + Equal>(
  grid: Grid<T>,
  plan: Plan<T>,
  format: Format,
  start: Size,
  end: Size,
  reach: Size,
) -> Stretch {
  cells = grid.cells[start..min(end + reach, grid.cells.size)]
  packed = Packed.of(cells, plan.packed, (end - start).round_up(block) + reach, plan.is_dense)
  var stretch = Stretch {}
  var shared = List<Plane>.filled(format.planes, [0; words]), own = copy shared, best = copy shared
  for family in plan.families {
    shared_steps = packed.steps_of(family.shared)
    own_steps = family.poses.map(pose => packed.steps_of(pose.packed))
    direct_steps = family.poses.map(pose => pose.direct.chunks(4).list())
    for at in start..end by block {
      format.reset(edit shared, placements_at(grid.width, grid.height, family, at))
      if not packed.add(edit shared, shared_steps, at - start) { continue }

      var orientations = [[u64(0); words]; orientation_planes]
      best[out] = [~u64(0); words]
      for p, pose in family.poses {
        for plane in 0..format.planes { own[plane] = shared[plane] }
        if not packed.add(edit own, own_steps[p], at - start) { continue }

        if not add_direct(edit own, direct_steps[p], plan.direct, grid.cells[at..]) { continue }
        are_better = tally.keep_lower(edit best, own)
        for digit in 0..orientation_planes {
          bit = if (Int(pose.orientation) >> digit) & 1 == 1 { ~u64(0) } else { 0 }
          tally.copy_where(edit orientations[digit], [bit; words], are_better)
        }
      }

      if tally.is_full(best[out]) { continue }
      stretch.blocks.push(Block { start: at, family: family.leader, planes: stretch.planes.size })

      stretch.planes.extend(best)
      stretch.planes.extend(orientations)
    }
  }

  stretch.blocks.sort_by(each => each.start)
  stretch
}

simd fn add_direct<T: Equal>(
  edit counts: [Plane],
  steps: [[Probe]],
  symbols: [T],
  cells: [T],
) -> Bool {
  var adder = Adder.of(counts)
  for step in steps {
    var planes = [tally.filled(false); 4]
    for i, probe in step {
      for k in 0..words {
        if adder.are_out[k] == ~u64(0) { continue }
        planes[i][k] = differing(cells[probe.offset + 64 * k..], symbols[probe.symbol])
      }
    }

    if not adder.add(edit counts, planes[0], planes[1], planes[2], planes[3]) { return false }
  }

  adder.store(edit counts)
  true
}

// Says which of a block's placements lie inside the grid.
fn placements_at(width: Size, height: Size, family: Family, start: Size) -> Plane {
  var inside: Plane = [0; words]
  for y in start / width..min((start + block).ceil_div(width), height - family.height + 1) {
    left = y * width - start
    set_bits(edit inside, max(left, 0), min(left + width - family.width + 1, block))
  }

  inside
}

// Offers the placements that have each count in turn, in reading order.
simd fn choose(edit stretches: [Stretch], format: Format, edit chosen: Chosen) {
  proved require chosen.detections.is_empty()
  claim chosen.spacing == old chosen.spacing and chosen.max_matches == old chosen.max_matches

  var next: Size? = 0, due = List<Plane>.filled(Orientation.all.size, [0; words])
  for wrong in 0..=format.limit {
    invariant not chosen.has_passed(F64(wrong))

    if next != wrong { continue }
    next = none
    for edit stretch in stretches {
      edit planes = stretch.planes[..]
      edit blocks = stretch.blocks[..]
      var first = 0
      while first < blocks.size {
        // A block is listed once for each family, and their placements have to be merged.
        var end = first + 1
        while end < blocks.size and blocks[end].start == blocks[first].start { end += 1 }
        edit alike = blocks[first..end]
        if alike.any(each => each.lowest == wrong) {
          offer_all(edit alike, edit planes, format, wrong, edit due, edit chosen)
        }

        if chosen.is_full() { return }
        for each in alike { next = lower(next, each.lowest) }
        first = end
      }
    }
  }
}

fn lower(a: Size?, b: Size?) -> Size? {
  if a is some(first) and b is some(second) { min(first, second) } else { a else b }
}

// Offers the placements that have this count, from blocks that have one start, and puts them out.
// `due` is scratch space, with a plane for each block.
inline fn offer_all(
  edit blocks: [Block],
  edit planes: [Plane],
  format: Format,
  wrong: Size,
  edit due: [Plane],
  edit chosen: Chosen,
) {
  proved require not chosen.has_passed(F64(wrong))
  claim not chosen.has_passed(F64(wrong))
  claim chosen.spacing == old chosen.spacing and chosen.max_matches == old chosen.max_matches

  for i, edit each in blocks {
    due[i] = [0; words]
    if each.lowest != wrong { continue }
    edit counts = planes[each.planes..each.planes + format.planes]
    tally.put_out(edit counts, chosen.suppressed_block(each.family, each.start))
    each.lowest = none
    if tally.is_full(counts[out]) { continue }
    (level, which) = tally.lowest(counts)
    count = level - format.zero
    each.lowest = count
    if count > wrong { continue }
    due[i] = which
    tally.put_out(edit counts, which)
    each.lowest = if tally.is_full(counts[out]) {
      none
    } else {
      tally.lowest(counts).0 - format.zero
    }
  }

  for word in 0..words {
    // A placement that's taken suppresses itself, so each pass clears a bit.
    start = blocks[0].start + 64 * word
    for _ in 0..64 * blocks.size {
      for i, each in blocks {
        if due[i][word] != 0 { due[i][word] &= ~chosen.suppressed_from(each.family, start) }
      }

      (k, orientation) = first_due(blocks, due, planes[format.planes..], word) else break
      (x, y) = ((start + k) % chosen.width, (start + k) / chosen.width)
      chosen.offer(Detection { cost: F64(wrong), x, y, orientation })
      if chosen.is_full() { return }
    }
  }
}

// Returns the first of a word's placements that's due in some block, in its earliest orientation.
// Each block's index into `planes` gives its orientations.
inline fn first_due(
  blocks: [Block],
  due: [Plane],
  planes: [Plane],
  word: Size,
) -> (Size, Orientation)? {
  var first = 64 * 8
  for i, each in blocks {
    if due[i][word] == 0 { continue }
    (k, digits) =
      (masks.first_set_bit(due[i][word]), planes[each.planes..each.planes + orientation_planes])
    var number: u64 = 0
    for digit in 0..orientation_planes { number |= ((digits[digit][word] >> k) & 1) << digit }
    first = min(first, 8 * k + Int(number))
  }

  if first < 64 * 8 { (first / 8, Orientation.all[first % 8]) } else { none }
}
