// Scores a placement by how many compared cells differ.
//
// The grid is treated as one long row, in which a placement is the index of its top left corner.
// Stretches of that row are counted in parallel, a block of placements at a time. The placements
// that are within the limit are then offered in order of their counts.

import masks
import parallel
import ./chosen { Chosen, set_bits }
import ./grid { Grid }
import ./orientation { Orientation }
import ./probes { Family, Plan, Probe }
import ./report { Match, describe, describe_all }
import ./search { Options, spacing_of }
import ./suppression { Detection }
import ./tally { Format, Plane, block, out, words }
import ./template { Template }

// A stretch has at least this many blocks, unless a test asks for fewer.
const usual_stretch = 128

pub fn find<T: Owned + Copy + Equal>(
  grid: Grid<T>,
  template: Template<T>,
  max_mismatches: Size,
  options: Options,
  least_stretch: Size = usual_stretch,
) -> List<Match> {
  if options.max_matches == 0 or grid.cells.is_empty() { return [] }
  limit = min(max_mismatches, template.cells.cells.size)
  format = Format.new(limit)
  var chosen =
    Chosen.new(spacing_of(template, options), grid.width, grid.height, options.max_matches)
  plan =
    Plan<T>.new(grid, template, template.distinct_orientations(options.orientations), limit, chosen)

  // A stretch also reads as far past its end as a placement reaches, so it should be much longer.
  reaches = plan.families.map(family => (family.height - 1) * grid.width + family.width - 1)
  reach = reaches.max() else return []
  end = grid.cells.size - (reaches.min() else reach)
  length = block * max(least_stretch, min(6 * reach, end / 8) / block)
  var stretches = parallel.filled_by(end.ceil_div(length), i => {
    count(grid, plan, format, i * length, min((i + 1) * length, end), reach)
  })

  choose(edit stretches, format, grid.width, edit chosen)
  describe_all(template, chosen.finish(), detection => {
    wrong = detection.cost.to_int() else panic("a count is finite")
    describe(grid, template, detection, detection.cost, wrong, (at, found) => {
      template.cells.cells[at] is some(value) and found != value
    })
  })
}

// The blocks of a stretch that have a placement within the limit. Each has a tally in `planes`, of
// its placements' lowest counts in one family, and then three planes that spell the orientations.
type Stretch { blocks: List<Block> = [], planes: List<Plane> = [] }

// No placement that's left has a count below `lowest`, which is none once they're all out.
data Block { start: Size, family: Orientation, planes: Size, lowest: Size? = 0 }

const orientation_planes = 3

// Where four probes' bits start, in a stretch's packed cells.
type PackedStep = [Size; 4]

// Counts the mismatches of placements start..end.
simd fn count<T: Owned + Copy + Equal>(
  grid: Grid<T>,
  plan: Plan<T>,
  format: Format,
  start: Size,
  end: Size,
  reach: Size,
) -> Stretch {
  // Each symbol has a row of bits that are set where the grid differs. A last row of zeros is for
  // the probes that fill up a step.
  stride = ((end - start).round_up(block) + reach) / 64 + 2
  var bits = List.filled((plan.packed.size + 1) * stride, u64(0))
  pack(grid.cells[start..min(end + reach, grid.cells.size)], plan.packed, edit bits, stride)

  var stretch = Stretch {}
  var shared = List<Plane>.filled(format.planes, [0; words]), own = copy shared, best = copy shared
  for family in plan.families {
    shared_steps = steps_of(family.shared, stride, plan.packed.size)
    own_steps = family.poses.map(pose => steps_of(pose.packed, stride, plan.packed.size))
    direct_steps = family.poses.map(pose => pose.direct.chunks(4).list())
    for at in start..end by block {
      window = bits[(at - start) / 64..]
      format.reset(edit shared, placements_at(grid.width, grid.height, family, at))
      if not tally.add(edit shared, shared_steps, (step, i, _) => bits_from(window, step[i])) {
        continue
      }

      var orientations = [[u64(0); words]; orientation_planes]
      best[out] = [~u64(0); words]
      for p, pose in family.poses {
        for plane in 0..format.planes { own[plane] = shared[plane] }
        if not tally.add(edit own, own_steps[p], (step, i, _) => bits_from(window, step[i])) {
          continue
        }

        if not add_direct(edit own, direct_steps[p], plan.direct, grid.cells[at..]) { continue }
        are_better = tally.keep_lower(edit best, own)
        for digit in 0..orientation_planes {
          bit = if (Int(pose.orientation) >> digit) & 1 == 1 { ~u64(0) } else { 0 }
          tally.copy_where(edit orientations[digit], [bit; words], are_better)
        }
      }

      if tally.is_full(best[out]) { continue }
      stretch.blocks.push(Block {
        start: at,
        family: family.poses[0].orientation,
        planes: stretch.planes.size,
      })

      stretch.planes.extend(best)
      stretch.planes.extend(orientations)
    }
  }

  stretch.blocks.sort_by(each => each.start)
  stretch
}

simd fn pack<T: Equal>(cells: [T], symbols: [T], edit bits: [u64], stride: Size) {
  for word in 0..cells.size / 64 {
    part = cells[64 * word..64 * word + 64]
    for line in 0..4 { cells.prefetch(64 * word + 1024 + 16 * line) }
    for i, symbol in symbols { bits[i * stride + word] = differing(part, symbol) }
  }

  whole = cells.size / 64
  for i, symbol in symbols {
    bits[i * stride + whole] = differing(cells[64 * whole..], symbol)
  }
}

// Returns a bit for each of the first 64 cells, which is set if it isn't the symbol.
inline fn differing<T: Equal>(cells: [T], symbol: T) -> u64 {
  var bits: u64 = 0
  if cells.size < 64 {
    for k, cell in cells { bits |= u64(Int(cell != symbol)) << k }
  } else {
    for part in 0..4 {
      bits |= u64(masks.bitmask_x16(k => cells[16 * part + k] != symbol)) << (16 * part)
    }
  }

  bits
}

fn steps_of(probes: [Probe], stride: Size, zero_row: Size) -> List<PackedStep> {
  var steps = List<PackedStep>.filled(probes.size.ceil_div(4), [64 * stride * zero_row; 4])
  for i, probe in probes {
    steps[i / 4][i % 4] = 64 * stride * probe.symbol + probe.offset
  }

  steps
}

inline fn bits_from(bits: [u64], start: Size) -> Plane {
  (part, shift) = (bits[start / 64..start / 64 + words + 1], start % 64)
  var plane: Plane = [0; words]
  for k in 0..words {
    plane[k] = (part[k] >> shift) | ((part[k + 1] <<% 1) <<% (63 - shift))
  }

  plane
}

simd fn add_direct<T: Equal>(
  edit counts: [Plane],
  steps: [[Probe]],
  symbols: [T],
  cells: [T],
) -> Bool {
  tally.add(edit counts, steps, (step, i, are_out) => {
    var plane: Plane = [0; words]
    probe = step.get(i) else return plane
    for k in 0..words {
      if are_out[k] == ~u64(0) { continue }
      plane[k] = differing(cells[probe.offset + 64 * k..], symbols[probe.symbol])
    }

    plane
  })
}

// Says which of a block's placements lie inside the grid.
fn placements_at(width: Size, height: Size, family: Family, start: Size) -> Plane {
  var inside: Plane = [0; words]
  for y in start / width..min((start + block).ceil_div(width), height - family.height + 1) {
    left = y * width - start
    set_bits(edit inside, max(left, 0), min(left + width - family.width + 1, block))
  }

  inside
}

// Offers the placements that have each count in turn, in reading order.
fn choose(edit stretches: [Stretch], format: Format, width: Size, edit chosen: Chosen) {
  var next: Size? = 0, offers = List<(Size, Orientation)>()
  while next.take() is some(wrong) {
    for edit stretch in stretches {
      for i in 0..stretch.blocks.size {
        edit each = stretch.blocks[i]
        if each.lowest == wrong {
          edit planes =
            stretch.planes[each.planes..each.planes + format.planes + orientation_planes]
          each.take_lowest(edit planes, format, chosen, edit offers)
        }

        next = lower(next, each.lowest)

        // A block is listed once for each family, and their placements have to be merged.
        start = each.start
        if offers.is_empty() or stretch.blocks.get(i + 1)?.start == start { continue }
        if i > 0 and stretch.blocks[i - 1].start == start {
          offers.sort_by(offer => (offer.0, Int(offer.1)))
        }

        var y = start / width
        for (at, orientation) in offers {
          while at >= (y + 1) * width { y += 1 }
          chosen.offer(Detection { cost: F64(wrong), x: at - y * width, y, orientation })
        }

        if chosen.is_full() { return }
        offers.clear()
      }
    }
  }
}

fn lower(a: Size?, b: Size?) -> Size? {
  if a is some(first) and b is some(second) { min(first, second) } else { a else b }
}

// Moves the placements whose count is `lowest` to `offers`, apart from those that are suppressed.
fn Block.take_lowest(
  edit self,
  edit planes: [Plane],
  format: Format,
  chosen: Chosen,
  edit offers: List<(Size, Orientation)>,
) {
  wanted = @lowest.take()
  for word in 0..words {
    if planes[out][word] == ~u64(0) { continue }
    start = @start + 64 * word
    planes[out][word] |= chosen.suppressed_from(@family, start)
    if format.lowest(planes[..format.planes], word) is some((wrong, which)) and wrong == wanted {
      planes[out][word] |= which
      digits = planes[format.planes..format.planes + orientation_planes]
      var left = which
      while left != 0 {
        k = masks.first_set_bit(left)
        left = masks.clear_first_set_bit(left)
        var number: u64 = 0
        for digit in 0..orientation_planes { number |= ((digits[digit][word] >> k) & 1) << digit }
        offers.push((start + k, Orientation.all[Int(number)]))
      }
    }

    @lowest = lower(@lowest, format.lowest(planes[..format.planes], word)?.0)
  }
}
