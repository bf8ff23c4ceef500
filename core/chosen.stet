// Suppresses detections as they come, for a search that meets them best first.
//
// It keeps a bit for each placement, so a search can ask about many at once, and needn't score
// those that could no longer be reported.

import ./bitmap { Bitmap }
import ./orientation { Orientation }
import ./suppression { Detection, Spacing }
import ./tally { Plane }

pub type Chosen {
  spacing: Spacing,
  pub readonly width: Size,
  height: Size,
  // The first orientation of each footprint. Orientations share one if they clash with the same
  // detections, as all eight do for a square template that may not overlap.
  footprints: List<Orientation>,
  footprint_of: [Size; 8],
  // For each footprint, a bit for each cell of the grid. It's set if a placement with its top left
  // corner there would clash with a detection that's been taken.
  clashing: List<Bitmap>,
  max_matches: Size?,
  pub readonly detections: List<Detection> = [],
}

// `width` and `height` are the grid's.
pub fn Chosen.new(spacing: Spacing, width: Size, height: Size, max_matches: Size?) -> Chosen {
  var footprints = List<Orientation>(), footprint_of: [Size; 8] = [0; 8]
  for i, orientation in Orientation.all {
    footprint_of[i] = footprints.find_where(
      other => have_one_footprint(spacing, other, orientation)
    ) else footprints.size
    if footprint_of[i] == footprints.size { footprints.push(orientation) }
  }

  clashing = footprints.map(_ => Bitmap.new(width, height))
  Chosen { spacing, width, height, footprints, footprint_of, clashing, max_matches }
}

fn have_one_footprint(spacing: Spacing, a: Orientation, b: Orientation) -> Bool {
  (first, second) = (at_origin(a), at_origin(b))
  spacing.area(first) == spacing.area(second)
    and (spacing.max_overlap == 0 or spacing.compared_area(first) == spacing.compared_area(second))
}

fn at_origin(orientation: Orientation) -> Detection {
  Detection { cost: 0.0, x: 0, y: 0, orientation }
}

// At one position, only the best of the orientations that share a footprint can be reported.
pub fn Chosen.footprint(self, orientation: Orientation) -> Size { @footprint_of[Int(orientation)] }

// Returns how many more detections may be taken, if there's a limit.
pub fn Chosen.room(self) -> Size? { @max_matches.map(most => most - @detections.size) }

pub fn Chosen.is_full(self) -> Bool { @max_matches == @detections.size }

// Returns a bit for each of the 64 placements from this index into the grid's cells, which is set
// if the placement is suppressed.
pub inline fn Chosen.suppressed_from(self, orientation: Orientation, at: Size) -> u64 {
  @clashing[@footprint(orientation)].run_from(at)
}

// Returns those bits for a block of placements, which starts at a multiple of its size.
pub inline fn Chosen.suppressed_block(self, orientation: Orientation, at: Size) -> Plane {
  @clashing[@footprint(orientation)].block_from(at)
}

// Returns those bits for 4 by 4 placements, row by row.
pub inline fn Chosen.suppressed_square(self, x: Size, y: Size, orientation: Orientation) -> u16 {
  @clashing[@footprint(orientation)].square_from(x, y)
}

pub fn Chosen.suppresses(self, x: Size, y: Size, orientation: Orientation) -> Bool {
  @clashing[@footprint(orientation)].at(x, y)
}

// Takes a detection, unless it's suppressed or there's no room. It mustn't rank before any that
// was offered earlier.
pub fn Chosen.offer(edit self, detection: Detection) {
  if @is_full() or @suppresses(detection.x, detection.y, detection.orientation) { return }
  @detections.push(detection)
  for footprint in 0..@footprints.size { @mark_clashes(footprint, detection) }
}

pub fn Chosen.finish(take self) -> List<Detection> { take @detections }

fn Chosen.mark_clashes(edit self, footprint: Size, detection: Detection) {
  taken = @spacing.area(detection)
  other = at_origin(@footprints[footprint])
  (width, height) = other.orientation.size_of(@spacing.width, @spacing.height)
  (top, bottom) = (taken.y - height + 1, taken.y + taken.height)
  allowed = @spacing.max_overlap * (width * height) / 100
  if allowed == 0 {
    return @clashing[footprint].mark(taken.x - width + 1, taken.x + taken.width, top, bottom)
  }

  if allowed < width * height {
    for y in top..bottom {
      columns = allowed / (min(y + height, bottom) - max(y, taken.y)) + 1
      if columns <= min(width, taken.width) {
        @clashing[footprint].mark(
          taken.x + columns - width,
          taken.x + taken.width - columns + 1,
          y,
          y + 1,
        )
      }
    }
  }

  // One place is reported once, however much overlap is allowed.
  if width == taken.width {
    @clashing[footprint].mark(taken.x, taken.x + 1, taken.y, taken.y + 1)
  }

  (core, other_core) = (@spacing.compared_area(detection), @spacing.compared_area(other))
  (x, y) = (core.x - other_core.x, core.y - other_core.y)
  if core.width == other_core.width { @clashing[footprint].mark(x, x + 1, y, y + 1) }
}
