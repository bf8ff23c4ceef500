// Suppresses detections as they come, for a search that meets them best first.
//
// It keeps a bit for each placement, so a search can ask about many at once, and needn't score
// those that could no longer be reported.

import ./orientation { Orientation }
import ./suppression { Detection, Spacing }
import ./tally { Plane, words }

pub type Chosen {
  spacing: Spacing,
  pub readonly width: Size,
  height: Size,
  // The first orientation of each footprint. Orientations share one if they clash with the same
  // detections, as all eight do for a square template that may not overlap.
  footprints: List<Orientation>,
  footprint_of: [Size; 8],
  // For each footprint, a bit for each cell of the grid. It's set if a placement with its top left
  // corner there would clash with a detection that's been taken. There are some
  // to spare, so that a square or a block of bits can be read at the bottom edge.
  clashing: List<List<u64>>,
  max_matches: Size?,
  pub readonly detections: List<Detection> = [],
}

// `width` and `height` are the grid's.
pub fn Chosen.new(spacing: Spacing, width: Size, height: Size, max_matches: Size?) -> Chosen {
  var footprints = List<Orientation>(), footprint_of: [Size; 8] = [0; 8]
  for i, orientation in Orientation.all {
    footprint_of[i] = footprints.find_where(
      other => have_one_footprint(spacing, other, orientation)
    ) else footprints.size
    if footprint_of[i] == footprints.size { footprints.push(orientation) }
  }

  clashing = footprints.map(_ => List.filled(width * (height + 3) / 64 + words + 1, u64(0)))
  Chosen { spacing, width, height, footprints, footprint_of, clashing, max_matches }
}

fn have_one_footprint(spacing: Spacing, a: Orientation, b: Orientation) -> Bool {
  (first, second) = (at_origin(a), at_origin(b))
  spacing.area(first) == spacing.area(second)
    and (spacing.max_overlap == 0 or spacing.compared_area(first) == spacing.compared_area(second))
}

fn at_origin(orientation: Orientation) -> Detection {
  Detection { cost: 0.0, x: 0, y: 0, orientation }
}

// At one position, only the best of the orientations that share a footprint can be reported.
pub fn Chosen.footprint(self, orientation: Orientation) -> Size { @footprint_of[Int(orientation)] }

// Returns how many more detections may be taken, if there's a limit.
pub fn Chosen.room(self) -> Size? { @max_matches.map(most => most - @detections.size) }

pub fn Chosen.is_full(self) -> Bool { @max_matches == @detections.size }

// Returns a bit for each of the 64 placements from this index into the grid's cells, which is set
// if the placement is suppressed.
pub inline fn Chosen.suppressed_from(self, orientation: Orientation, at: Size) -> u64 {
  bits_from(@clashing[@footprint(orientation)], at)
}

// Returns those bits for a block of placements, which starts at a multiple of its size.
pub inline fn Chosen.suppressed_block(self, orientation: Orientation, at: Size) -> Plane {
  part = @clashing[@footprint(orientation)][at / 64..at / 64 + words]
  var plane: Plane = [0; words]
  for k in 0..words { plane[k] = part[k] }
  plane
}

// Returns those bits for 4 by 4 placements, row by row.
pub inline fn Chosen.suppressed_square(self, orientation: Orientation, at: Size) -> u16 {
  bits = @clashing[@footprint(orientation)][..]
  var square: u16 = 0
  for row in 0..4 {
    square |= u16(bits_from(bits, at + row * @width) & 15) << (4 * row)
  }

  square
}

inline fn bits_from(bits: [u64], at: Size) -> u64 {
  (pair, shift) = (bits[at / 64..at / 64 + 2], at % 64)
  (pair[0] >> shift) | ((pair[1] <<% 1) <<% (63 - shift))
}

pub fn Chosen.suppresses(self, x: Size, y: Size, orientation: Orientation) -> Bool {
  at = y * @width + x
  (@clashing[@footprint(orientation)][at / 64] >> (at % 64)) & 1 == 1
}

// Takes a detection, unless it's suppressed or there's no room. It mustn't rank before any that
// was offered earlier.
pub fn Chosen.offer(edit self, detection: Detection) {
  if @is_full() or @suppresses(detection.x, detection.y, detection.orientation) { return }
  @detections.push(detection)
  for footprint in 0..@footprints.size { @mark_clashes(footprint, detection) }
}

pub fn Chosen.finish(take self) -> List<Detection> { take @detections }

fn Chosen.mark_clashes(edit self, footprint: Size, detection: Detection) {
  taken = @spacing.area(detection)
  other = at_origin(@footprints[footprint])
  (width, height) = other.orientation.size_of(@spacing.width, @spacing.height)
  (top, bottom) = (taken.y - height + 1, taken.y + taken.height)
  allowed = @spacing.max_overlap * (width * height) / 100
  if allowed == 0 {
    return @mark(footprint, taken.x - width + 1, taken.x + taken.width, top, bottom)
  }

  if allowed < width * height {
    for y in top..bottom {
      columns = allowed / (min(y + height, bottom) - max(y, taken.y)) + 1
      if columns <= min(width, taken.width) {
        @mark(footprint, taken.x + columns - width, taken.x + taken.width - columns + 1, y, y + 1)
      }
    }
  }

  // One place is reported once, however much overlap is allowed.
  if width == taken.width { @mark(footprint, taken.x, taken.x + 1, taken.y, taken.y + 1) }
  (core, other_core) = (@spacing.compared_area(detection), @spacing.compared_area(other))
  (x, y) = (core.x - other_core.x, core.y - other_core.y)
  if core.width == other_core.width { @mark(footprint, x, x + 1, y, y + 1) }
}

// Marks the part of a rectangle that's inside the grid.
fn Chosen.mark(edit self, footprint: Size, left: Int, right: Int, top: Int, bottom: Int) {
  (width, first) = (@width, max(left, 0))
  length = min(right, width) - first
  edit bits = @clashing[footprint][..]
  var start: Size = max(top, 0) * width + first
  for _ in max(top, 0)..min(bottom, @height) {
    if 0 < length < 64 {
      run = (u64(1) << length) - 1
      edit pair = bits[start / 64..start / 64 + 2]
      pair[0] |= run <<% (start % 64)
      pair[1] |= (run >> 1) >> (63 - start % 64)
    } else {
      set_bits(edit bits, start, start + length)
    }

    start += width
  }
}

// Sets bits start..end, if there are any.
pub inline fn set_bits(edit bits: [u64], start: Int, end: Int) {
  if start >= end { return }
  (first, last) = (start >> 6, (end - 1) >> 6)
  from_start = ~u64(0) <<% (start & 63)
  to_end = ~u64(0) >> (63 - ((end - 1) & 63))
  if first == last {
    bits[first] |= from_start & to_end
  } else {
    bits[first] |= from_start
    for word in first + 1..last { bits[word] = ~u64(0) }
    bits[last] |= to_end
  }
}
