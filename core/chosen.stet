// Suppresses detections as they come, for a search that meets them best first.
//
// It keeps a bit for each placement, so a search can ask about many at once, and needn't score
// those that could no longer be reported. Those that the caller leaves out count as suppressed from
// the start.
//
// Such a search only meets whole placements. Partly seen ones are found beforehand, and are given
// as *rivals*, each of which gets its turn just before the first detection that it outranks.

import ./bitmap { Bitmap, Plane, block, is_set }
import ./grid { Frame, Rect }
import ./left_out { corners_left_out, is_left_out }
import ./orientation { Orientation }
import ./suppression { Detection, Extent, Neighbors, Spacing, cells_in_common, ranks_before }

pub type Chosen {
  pub readonly spacing: Spacing,
  pub readonly width: Extent,
  pub readonly height: Extent,
  // The first orientation of each footprint. Orientations share one if they clash with the same
  // detections, as all eight do for a square template that may not overlap.
  footprints: List<Orientation>,
  footprint_of: [Size; 8],
  // For each footprint, a bit for each cell of the grid. It's set if a placement with its top left
  // corner there is left out, or would clash with a detection that's been taken.
  clashing: List<Bitmap>,
  pub readonly max_matches: Size?,
  pub readonly left_out: List<Rect>,
  pub readonly detections: List<Detection> = [],
  pub readonly offered: ProofOnly<List<Detection>> = proof_only([]),
  // These are best first, and the first `turns` of them have had their turn.
  pub readonly rivals: List<Detection>,
  turns: Size = 0,
  // A rival's corner may be outside the grid, and have no bit. So if there are rivals, the
  // detections are filed here too.
  neighbors: Neighbors,
}
  claim @spacing.is_selection(@detections, @max_matches)
  claim every taken in @detections { not @leaves_out(taken) or @rivals.has(taken) }
  claim every detection in @offered {
    @leaves_out(detection) or @spacing.accounts_for(@detections, @max_matches, detection)
  }

  claim @turns <= @rivals.size and every i, rival in @rivals {
    if i < @turns {
      @spacing.accounts_for(@detections, @max_matches, rival)
    } else {
      every taken in @detections { taken.cost <= rival.cost }
    }
  }

  claim every i in 0..@rivals.size {
    every j in 0..i { @rivals[j].cost <= @rivals[i].cost }
  }

  claim @neighbors.spacing == @spacing
    and (@rivals.is_empty() or @neighbors.holds_just(@detections))
  claim every orientation: Orientation {
    @footprint_of[Int(orientation)] < @footprints.size
      and have_one_footprint(@spacing, @footprints[@footprint_of[Int(orientation)]], orientation)
  }

  claim @clashing.size == @footprints.size and every i, bits in @clashing {
    bits.width == @width
      and bits.height == @height
      and shows_clashes(bits, @spacing, @detections, @left_out, @footprints[i])
  }

pub spec fn Chosen.leaves_out(self, detection: Detection) -> Bool {
  is_left_out(@spacing.area(detection), @left_out)
}

// Whether a placement is left out, or is at the place of a detection that's been taken, or overlaps
// it too much.
pub spec fn Chosen.has_clash(self, x: Extent, y: Extent, orientation: Orientation) -> Bool {
  @leaves_out(placed(x, y, orientation))
    or any taken in @detections { not @spacing.are_apart(taken, placed(x, y, orientation)) }
}

spec fn shows_clashes(
  bits: Bitmap,
  spacing: Spacing,
  detections: [Detection],
  left_out: [Rect],
  orientation: Orientation,
) -> Bool {
  every x: Extent {
    every y: Extent {
      if x < bits.width and y < bits.height {
        bits.has(x, y)
          == (is_left_out(spacing.area(placed(x, y, orientation)), left_out)
            or any taken in detections { not spacing.are_apart(taken, placed(x, y, orientation)) })
      }
    }
  }
}

// `width` and `height` are the grid's. It's for the caller to drop any rivals that are left out.
pub fn Chosen.new(
  spacing: Spacing,
  width: Extent,
  height: Extent,
  max_matches: Size?,
  take rivals: List<Detection> = [],
  left_out: [Rect] = [],
) -> Chosen {
  claim result.spacing == spacing and result.max_matches == max_matches
  claim result.width == width and result.height == height
  claim result.detections.is_empty() and result.offered.is_empty()
  claim is_permutation(result.rivals, old rivals) and result.left_out == left_out

  rivals.sort_with(ranks_before)
  var footprints = List<Orientation>(), footprint_of: [Size; 8] = [0; 8]
  for i, orientation in Orientation.all {
    invariant every done: Orientation {
      if Int(done) < i {
        footprint_of[Int(done)] < footprints.size
          and have_one_footprint(spacing, footprints[footprint_of[Int(done)]], done)
      }
    }

    footprint_of[i] = footprints.find_where(
      other => have_one_footprint(spacing, other, orientation)
    ) else footprints.size
    if footprint_of[i] == footprints.size { footprints.push(orientation) }
  }

  clashing = footprints.map(footprint => {
    (across, down) = footprint.size_of(spacing.width, spacing.height)
    corners_left_out(width, height, across, down, left_out)
  })

  neighbors = Neighbors.new(spacing)
  Chosen {
    spacing,
    width,
    height,
    footprints,
    footprint_of,
    clashing,
    max_matches,
    left_out,
    rivals,
    neighbors,
  }
}

// At one position, only the best of the orientations that share a footprint can be reported.
pub fn have_one_footprint(spacing: Spacing, a: Orientation, b: Orientation) -> Bool {
  (first, second) = (placed(0, 0, a), placed(0, 0, b))
  spacing.area(first) == spacing.area(second)
    and (spacing.max_overlap == 0 or spacing.compared_area(first) == spacing.compared_area(second))
}

pub proof fn footprints_clash_alike(
  spacing: Spacing,
  a: Orientation,
  b: Orientation,
  x: Extent,
  y: Extent,
) {
  require have_one_footprint(spacing, a, b)
  claim every taken: Detection {
    spacing.are_apart(taken, placed(x, y, a)) == spacing.are_apart(taken, placed(x, y, b))
  }
}

// Costs play no part in a clash.
fn placed(x: Extent, y: Extent, orientation: Orientation) -> Detection {
  Detection { cost: 0.0, x, y, orientation }
}

fn Chosen.footprint(self, orientation: Orientation) -> Size { @footprint_of[Int(orientation)] }

// Returns how many more detections may be taken, if there's a limit.
pub fn Chosen.room(self) -> Size? { @max_matches.map(most => most - @detections.size) }

pub fn Chosen.is_full(self) -> Bool { @max_matches == @detections.size }

// If this is false, no placement is suppressed yet.
pub fn Chosen.may_suppress(self) -> Bool { not (@detections.is_empty() and @left_out.is_empty()) }

proof fn bits_are_clashes(chosen: Chosen, orientation: Orientation) {
  claim every x in 0..chosen.width {
    every y in 0..chosen.height {
      chosen.clashing[chosen.footprint(orientation)].has(x, y)
        == chosen.has_clash(x, y, orientation)
    }
  } by {
    footprints_clash_alike(
      chosen.spacing,
      chosen.footprints[chosen.footprint(orientation)],
      orientation,
      x,
      y,
    )
  }
}

// Returns a bit for each of the 64 placements from this index into the grid's cells, which is set
// if the placement is suppressed.
pub inline fn Chosen.suppressed_from(self, orientation: Orientation, at: Size) -> u64 {
  claim every x in 0..@width {
    every y in 0..@height {
      if at <= y * @width + x < at + 64 {
        has_bit(result, y * @width + x - at) == @has_clash(x, y, orientation)
      }
    }
  }

  proof bits_are_clashes(self, orientation)
  @clashing[@footprint(orientation)].run_from(at)
}

// Returns those bits for a block of placements, which starts at a multiple of its size.
pub inline fn Chosen.suppressed_block(self, orientation: Orientation, at: Size) -> Plane {
  claim every x in 0..@width {
    every y in 0..@height {
      if at % block == 0 and at <= y * @width + x < at + block {
        is_set(result, y * @width + x - at) == @has_clash(x, y, orientation)
      }
    }
  }

  proof bits_are_clashes(self, orientation)
  @clashing[@footprint(orientation)].block_from(at)
}

// Returns those bits for 4 by 4 placements, row by row.
pub inline fn Chosen.suppressed_square(self, x: Size, y: Size, orientation: Orientation) -> u16 {
  claim every k in 0..16 {
    if x + k % 4 < @width and y + k / 4 < @height {
      has_bit(result, k) == @has_clash(x + k % 4, y + k / 4, orientation)
    }
  }

  proof bits_are_clashes(self, orientation)
  @clashing[@footprint(orientation)].square_from(x, y)
}

pub fn Chosen.suppresses(self, x: Size, y: Size, orientation: Orientation) -> Bool {
  claim if x < @width and y < @height { result == @has_clash(x, y, orientation) }

  proof bits_are_clashes(self, orientation)
  @clashing[@footprint(orientation)].at(x, y)
}

// Whether a detection of this cost would come too late, since a worse one has been taken.
pub fn Chosen.has_passed(self, cost: F64) -> Bool {
  @detections.last() is some(latest) and latest.cost > cost
}

// It has all that `before` had. Whatever else it has is this detection, or a rival that's as good.
pub spec fn Chosen.follows(self, before: Chosen, detection: Detection?) -> Bool {
  (every taken in before.detections { @detections.has(taken) })
    and (if before.is_full() { @detections == before.detections })
    and every taken in @detections {
      before.detections.has(taken)
        or taken == detection
        or (@rivals.has(taken) and if detection is some(last) { taken.cost <= last.cost })
    }
}

// Takes a detection, unless it's suppressed or there's no room.
internal fn Chosen.offer(edit self, detection: Detection) {
  require 0 <= detection.x < @width, 0 <= detection.y < @height
  proved require not @has_passed(detection.cost)
  claim identical(@offered, old @offered + [detection])
  claim @is_full() or @has_clash(detection.x, detection.y, detection.orientation)
  claim @follows(old self, detection)
  claim if @rivals.is_empty() {
    @detections
      == if (old self).is_full()
          or (old self).has_clash(detection.x, detection.y, detection.orientation) {
            old @detections
          } else {
            old @detections + [detection]
          }
  }

  while @turns < @rivals.size and ranks_before(@rivals[@turns], detection) {
    invariant @follows(old self, detection) and not @has_passed(detection.cost)
    invariant if @rivals.is_empty() { @detections == old @detections }

    @offer_rival()
  }

  if not @is_full() and not @suppresses(detection.x, detection.y, detection.orientation) {
    prove not @spacing.are_apart(detection, placed(detection.x, detection.y, detection.orientation))
    @keep(detection)
  }

  // This step only makes the proof quicker.
  prove @leaves_out(detection) or @spacing.accounts_for(@detections, @max_matches, detection) by {
    prove every taken in @detections { taken.cost <= detection.cost }
    prove @is_full() or @has_clash(detection.x, detection.y, detection.orientation)
    prove every taken: Detection {
      @spacing.are_apart(taken, detection)
        == @spacing.are_apart(taken, placed(detection.x, detection.y, detection.orientation))
    }
  }

  @offered = proof_only(@offered + [detection])
}

fn Chosen.offer_rival(edit self) {
  require @turns < @rivals.size
  claim @turns == old @turns + 1
  claim @detections == old @detections
    or (not (old self).is_full() and @detections == old @detections + [@rivals[old @turns]])

  rival = @rivals[@turns]
  if not @is_full() and not @neighbors.has_clash(rival) { @keep(rival) }
  prove every taken in @detections { taken.cost <= rival.cost }
  prove @is_full() or any taken in @detections { not @spacing.are_apart(taken, rival) }
  prove @spacing.accounts_for(@detections, @max_matches, rival)
  @turns += 1
}

inline fn Chosen.keep(edit self, detection: Detection) {
  proved require not @is_full(), not @leaves_out(detection) or @rivals.has(detection)
  proved require every taken in @detections {
    taken.cost <= detection.cost and @spacing.are_apart(taken, detection)
  }

  proved require every i in @turns..@rivals.size { detection.cost <= @rivals[i].cost }
  claim @detections == old @detections + [detection]

  @detections.push(detection)
  if not @rivals.is_empty() { @neighbors.add(detection) }
  for i, edit bits in @clashing { mark_clashes(edit bits, @spacing, detection, @footprints[i]) }
}

// Gives the last rivals their turns, and returns the detections to report.
pub fn Chosen.finish(take self) -> List<Detection> {
  claim @spacing.is_selection(result, @max_matches)
  claim every taken in result { @detections.has(taken) or @rivals.has(taken) }
  claim every other: Detection {
    if @rivals.has(other) or @spacing.accounts_for(@detections, @max_matches, other) {
      @spacing.accounts_for(result, @max_matches, other)
    }
  }

  var rest = take self
  while rest.turns < rest.rivals.size {
    invariant rest.follows(old self, none)

    rest.offer_rival()
  }

  take rest.detections
}

// Sets the bit of each placement in this orientation that clashes with the detection.
fn mark_clashes(
  edit bits: Bitmap,
  spacing: Spacing,
  detection: Detection,
  orientation: Orientation,
) {
  claim bits.width == old bits.width and bits.height == old bits.height
  claim every x: Extent {
    every y: Extent {
      if x < bits.width and y < bits.height {
        bits.has(x, y)
          == ((old bits).has(x, y) or not spacing.are_apart(detection, placed(x, y, orientation)))
      }
    }
  }

  taken = spacing.area(detection)
  (width, height) = orientation.size_of(spacing.width, spacing.height)
  allowed = spacing.max_overlap * (width * height) / 100
  mark_overlaps(edit bits, taken, width, height, allowed)
  if allowed == 0 { return }

  // One place is reported once, however much overlap is allowed.
  if width == taken.width { bits.mark(taken.x, taken.x + 1, taken.y, taken.y + 1) }
  core = spacing.compared_area(detection)
  other_core = spacing.compared_area(placed(0, 0, orientation))
  (x, y) = (core.x - other_core.x, core.y - other_core.y)
  if core.width == other_core.width { bits.mark(x, x + 1, y, y + 1) }
}

// Sets the bit of each rectangle of this size that shares more than `allowed` cells with `taken`.
inline fn mark_overlaps(edit bits: Bitmap, taken: Frame, width: Size, height: Size, allowed: Size) {
  proved require width > 0, height > 0, taken.width > 0, taken.height > 0
  claim bits.width == old bits.width and bits.height == old bits.height
  claim every x in 0..bits.width {
    every y in 0..bits.height {
      bits.has(x, y)
        == ((old bits).has(x, y) or cells_in_common(taken, Frame { x, y, width, height }) > allowed)
    }
  }

  (top, bottom) = (taken.y - height + 1, taken.y + taken.height)
  if allowed == 0 {
    return bits.mark(taken.x - width + 1, taken.x + taken.width, top, bottom)
  }

  if allowed >= width * height { return }
  for row in top..bottom {
    invariant every x in 0..bits.width {
      every y in 0..bits.height {
        bits.has(x, y)
          == ((old bits).has(x, y)
            or (y < row and cells_in_common(taken, Frame { x, y, width, height }) > allowed))
      }
    }

    rows = min(row + height, bottom) - max(row, taken.y)
    columns = allowed / rows + 1

    // That's the fewest columns in common that make too many cells.
    prove every shared in 0..=width { (shared * rows > allowed) == (shared >= columns) }
    prove every x in 0..bits.width {
      if 0 <= row < bits.height {
        (cells_in_common(taken, Frame { x, y: row, width, height }) > allowed)
          == (min(taken.x + taken.width, x + width) - max(taken.x, x) >= columns)
      }
    }

    if columns <= min(width, taken.width) {
      bits.mark(taken.x + columns - width, taken.x + taken.width - columns + 1, row, row + 1)
    }
  }
}
