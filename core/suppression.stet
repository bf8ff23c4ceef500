// Chooses which detections to report, when several of them overlap.

import ./grid { Frame, Rect }
import ./orientation { Orientation }

pub type Percent = Int where 0 <= it <= 100

// A score, negated if need be so that lower is always better.
pub type Cost = F64 where it.is_finite()

// No list, and so no grid, has more cells than this.
const max_cells = 1 << 48

pub type Extent = Int where 0 <= it <= max_cells

// A column or a row, which is negative if it's left of the grid or above it.
pub type Coordinate = Int where -max_cells <= it <= max_cells

// A placement that qualifies. x and y give the top left corner of the oriented template, and
// `unseen` counts its compared cells that are outside the grid or missing.
pub data Detection {
  cost: Cost,
  x: Coordinate,
  y: Coordinate,
  orientation: Orientation,
  unseen: u32 = 0,
}

// What suppression needs to know: the upright template's size, the rectangle around its compared
// cells, and how much of their rectangles two reported detections may share.
pub data Spacing { width: Extent, height: Extent, core: Rect, max_overlap: Percent }
  where width * height <= max_cells,
    core.width > 0,
    core.height > 0,
    core.x + core.width <= width,
    core.y + core.height <= height

// Returns the cells that a detection covers, whether or not they're masked.
pub fn Spacing.area(self, detection: Detection) -> Frame {
  (width, height) = detection.orientation.size_of(@width, @height)
  Frame { x: detection.x, y: detection.y, width, height }
}

// Returns the rectangle around the cells that a detection compares.
pub fn Spacing.compared_area(self, detection: Detection) -> Frame {
  core = detection.orientation.move(@core, @width, @height)
  Frame { x: detection.x + core.x, y: detection.y + core.y, width: core.width, height: core.height }
}

// Whether two detections can't both be reported. One place is reported once however much overlap
// is allowed, even if a masked margin on one side lets two different areas compare the same cells.
fn Spacing.clashes(self, a: Detection, b: Detection) -> Bool {
  claim never panics
  claim result == not @are_apart(a, b)

  shared = shared_cells(@area(a), @area(b))
  prove @area(a).width * @area(a).height == @width * @height
  if shared == 0 { return false }
  shared * 100 > @max_overlap * (@width * @height)
    or @area(a) == @area(b)
    or @compared_area(a) == @compared_area(b)
}

fn shared_cells(a: Frame, b: Frame) -> Int {
  claim 0 <= result <= a.width * a.height
  claim result == cells_in_common(a, b)

  columns = min(a.x + a.width, b.x + b.width) - max(a.x, b.x)
  rows = min(a.y + a.height, b.y + b.height) - max(a.y, b.y)
  if columns > 0 and rows > 0 { columns * rows } else { 0 }
}

// Ties go to the one that sees more, then the higher place, then the one further left, and then the
// earlier orientation.
pub fn ranks_before(a: Detection, b: Detection) -> Bool {
  if a.cost != b.cost { return a.cost < b.cost }
  if a.unseen != b.unseen { return a.unseen < b.unseen }
  if a.y != b.y { return a.y < b.y }
  if a.x != b.x { return a.x < b.x }
  Int(a.orientation) < Int(b.orientation)
}

// Sorts the detections best first, and returns up to `limit` of them. Each is taken unless it
// clashes with one that has been taken already.
pub fn select(edit detections: [Detection], spacing: Spacing, limit: Size?) -> List<Detection> {
  claim is_permutation(detections, old detections)
  claim every reported in result { (old detections).has(reported) }
  claim spacing.is_selection(result, limit)
  claim every detection in old detections { spacing.accounts_for(result, limit, detection) }

  detections.sort_with(ranks_before)

  var taken = List<Detection>(), neighbors = Neighbors.new(spacing)
  for at, detection in detections {
    invariant neighbors.spacing == spacing
    invariant every reported in taken { detections[..at].has(reported) }
    invariant every reported in taken {
      every later in detections[at..] { reported.cost <= later.cost }
    }

    invariant spacing.is_selection(taken, limit)
    invariant neighbors.holds_just(taken)
    invariant every earlier in detections[..at] {
      taken.has(earlier) or any reported in taken { spacing.suppresses(reported, earlier) }
    }

    if limit == taken.size { break }
    if neighbors.has_clash(detection) { continue }
    taken.push(detection)
    neighbors.add(detection)
  }

  taken
}

// Detections filed by the square block that their top left corner is in. Detections that clash are
// in the same block or in touching ones.
internal type Neighbors { pub readonly spacing: Spacing, blocks: Map<(Int, Int), List<Detection>> }

internal fn Neighbors.new(spacing: Spacing) -> Neighbors { Neighbors { spacing, blocks: Map() } }

// The corners of two detections that clash are less than this far apart, across and down. If any
// overlap is allowed, only a masked margin can come between them. Smaller blocks matter then, since
// every cell of a block may have a detection.
fn Spacing.reach(self) -> Int {
  if @max_overlap < 100 { return max(@width, @height) }
  max(@width - @core.width, @height - @core.height) + 1
}

fn Spacing.block(self, detection: Detection) -> (Int, Int) {
  (detection.x.floor_div(@reach()), detection.y.floor_div(@reach()))
}

spec fn Neighbors.holds(self, detection: Detection) -> Bool {
  @blocks.get(@spacing.block(detection)) is some(filed) and filed.has(detection)
}

internal spec fn Neighbors.holds_just(self, detections: [Detection]) -> Bool {
  (every detection in detections { @holds(detection) }) and every _, filed in @blocks {
    every other in filed { detections.has(other) }
  }
}

internal fn Neighbors.add(edit self, detection: Detection) {
  @blocks.get_or_insert(@spacing.block(detection), []).push(detection)
}

internal fn Neighbors.has_clash(self, detection: Detection) -> Bool {
  claim if result {
    any _, filed in @blocks {
      any other in filed { @spacing.clashes(other, detection) }
    }
  }

  claim every other: Detection {
    if @holds(other) and @spacing.clashes(other, detection) { result }
  } by {
    clashes_are_near(@spacing, other, detection)
  }

  (column, row) = @spacing.block(detection)

  // A clash is likeliest in the detection's own block.
  @has_clash_around(column, row, detection)
    or @has_clash_around(column, row - 1, detection)
    or @has_clash_around(column, row + 1, detection)
}

fn Neighbors.has_clash_around(self, column: Int, row: Int, detection: Detection) -> Bool {
  @has_clash_in((column, row), detection)
    or @has_clash_in((column - 1, row), detection)
    or @has_clash_in((column + 1, row), detection)
}

fn Neighbors.has_clash_in(self, block: (Int, Int), detection: Detection) -> Bool {
  @blocks.get(block) is some(filed) and filed.any(other => @spacing.clashes(other, detection))
}

// The claims above are written in terms of these definitions.

// Detections are best first, and no two are at one place or overlap by more than is allowed.
pub spec fn Spacing.is_well_spaced(self, reported: [Detection]) -> Bool {
  every i in 0..reported.size {
    every j in 0..i {
      reported[j].cost <= reported[i].cost and @are_apart(reported[j], reported[i])
    }
  }
}

// They're well spaced, and there are no more than are wanted.
pub spec fn Spacing.is_selection(self, reported: [Detection], limit: Size?) -> Bool {
  @is_well_spaced(reported) and if limit is some(most) { reported.size <= most }
}

pub spec fn Spacing.are_apart(self, a: Detection, b: Detection) -> Bool {
  is_apart(@area(a), @area(b), @max_overlap) and @compared_area(a) != @compared_area(b)
}

pub spec fn is_apart(a: Frame, b: Frame, max_overlap: Percent) -> Bool {
  a != b and 100 * cells_in_common(a, b) <= max_overlap * (a.width * a.height)
}

pub spec fn cells_in_common(a: Frame, b: Frame) -> Int {
  columns = max(0, min(a.x + a.width, b.x + b.width) - max(a.x, b.x))
  rows = max(0, min(a.y + a.height, b.y + b.height) - max(a.y, b.y))
  columns * rows
}

spec fn Spacing.suppresses(self, reported: Detection, other: Detection) -> Bool {
  reported.cost <= other.cost and not @are_apart(reported, other)
}

// A detection is left out only for one that overlaps it and is as good, or for lack of room.
pub spec fn Spacing.accounts_for(
  self,
  reported: [Detection],
  limit: Size?,
  detection: Detection,
) -> Bool {
  reported.has(detection)
    or (any other in reported { @suppresses(other, detection) })
    or (limit is some(most)
      and reported.size == most
      and every other in reported { other.cost <= detection.cost })
}

spec fn covers(area: Frame, x: Int, y: Int) -> Bool {
  area.x <= x < area.x + area.width and area.y <= y < area.y + area.height
}

// Ties `clashes`, which the code and its claims share, to the cells that detections cover.
pub proof fn clashing_means_overlapping(
  spacing: Spacing,
  a: Detection,
  b: Detection,
  x: Int,
  y: Int,
) {
  spec first = spacing.area(a)
  spec second = spacing.area(b)

  // Detections that clash have a cell in common.
  claim if spacing.clashes(a, b) {
    covers(first, max(a.x, b.x), max(a.y, b.y)) and covers(second, max(a.x, b.x), max(a.y, b.y))
  }

  // If no overlap is allowed, any cell in common is a clash.
  claim if spacing.max_overlap == 0 and covers(first, x, y) and covers(second, x, y) {
    spacing.clashes(a, b)
  }

  // However much is allowed, so is being at one place.
  claim if first == second or spacing.compared_area(a) == spacing.compared_area(b) {
    spacing.clashes(a, b)
  }
}

proof fn clashes_are_near(spacing: Spacing, a: Detection, b: Detection) {
  claim if spacing.clashes(a, b) {
    -1 <= spacing.block(a).0 - spacing.block(b).0 <= 1
      and -1 <= spacing.block(a).1 - spacing.block(b).1 <= 1
  }

  if not spacing.clashes(a, b) { return }
  blocks_are_near(a.x, b.x, spacing.reach())
  blocks_are_near(a.y, b.y, spacing.reach())
}

proof fn blocks_are_near(a: Coordinate, b: Coordinate, reach: Int) {
  require -reach < a - b < reach
  claim -1 <= a.floor_div(reach) - b.floor_div(reach) <= 1
}
