// Chooses which detections to report, when several of them overlap.

import ./grid { Rect }
import ./orientation { Orientation }

pub type Percent = Int where 0 <= it <= 100

// A score, negated if need be so that lower is always better.
pub type Cost = F64 where it.is_finite()

// A placement that qualifies. x and y give the top left corner of the oriented template.
pub data Detection { cost: Cost, x: Size, y: Size, orientation: Orientation }

// What suppression needs to know: the upright template's size, the rectangle around its compared
// cells, and how much of their rectangles two reported detections may share.
pub data Spacing { width: Size, height: Size, core: Rect, max_overlap: Percent }
  where core.width > 0,
    core.height > 0,
    core.x + core.width <= width,
    core.y + core.height <= height

// Returns the cells that a detection covers, whether or not they're masked.
pub fn Spacing.area(self, detection: Detection) -> Rect {
  (width, height) = detection.orientation.size_of(@width, @height)
  Rect { x: detection.x, y: detection.y, width, height }
}

// Returns the rectangle around the cells that a detection compares.
fn Spacing.compared_area(self, detection: Detection) -> Rect {
  core = detection.orientation.move(@core, @width, @height)
  Rect { ..core, x: detection.x + core.x, y: detection.y + core.y }
}

// Whether two detections can't both be reported. One place is reported once however much overlap
// is allowed, even if a masked margin on one side lets two different areas compare the same cells.
fn Spacing.clashes(self, a: Detection, b: Detection) -> Bool {
  shared = shared_cells(@area(a), @area(b))
  if shared == 0 { return false }
  shared * 100 > @max_overlap * @width * @height
    or @area(a) == @area(b)
    or @compared_area(a) == @compared_area(b)
}

fn shared_cells(a: Rect, b: Rect) -> Int {
  columns = min(a.x + a.width, b.x + b.width) - max(a.x, b.x)
  rows = min(a.y + a.height, b.y + b.height) - max(a.y, b.y)
  if columns > 0 and rows > 0 { columns * rows } else { 0 }
}

// Ties go to the higher place, then the one further left, and then the earlier orientation.
pub fn ranks_before(a: Detection, b: Detection) -> Bool {
  if a.cost != b.cost { return a.cost < b.cost }
  if a.y != b.y { return a.y < b.y }
  if a.x != b.x { return a.x < b.x }
  Int(a.orientation) < Int(b.orientation)
}

// Sorts the detections best first, and returns up to `limit` of them. Each is taken unless it
// clashes with one that has been taken already.
pub fn select(edit detections: [Detection], spacing: Spacing, limit: Size) -> List<Detection> {
  detections.sort_with(ranks_before)

  var taken = List<Detection>(), neighbors = Neighbors { spacing, blocks: Map() }
  for detection in detections {
    if taken.size == limit { break }
    if neighbors.has_clash(detection) { continue }
    taken.push(detection)
    neighbors.add(detection)
  }

  taken
}

// Detections filed by the square block that their top left corner is in. Detections that clash are
// in the same block or in touching ones.
type Neighbors { spacing: Spacing, blocks: Map<(Int, Int), List<Detection>> }

// The corners of two detections that clash are less than this far apart, across and down. If any
// overlap is allowed, only a masked margin can come between them. Smaller blocks matter then, since
// every cell of a block may have a detection.
fn Spacing.reach(self) -> Int {
  if @max_overlap < 100 { return max(@width, @height) }
  max(@width - @core.width, @height - @core.height) + 1
}

fn Spacing.block(self, detection: Detection) -> (Int, Int) {
  (detection.x / @reach(), detection.y / @reach())
}

fn Neighbors.add(edit self, detection: Detection) {
  @blocks.get_or_insert(@spacing.block(detection), []).push(detection)
}

fn Neighbors.has_clash(self, detection: Detection) -> Bool {
  (column, row) = @spacing.block(detection)

  // A clash is likeliest in the detection's own block.
  @has_clash_around(column, row, detection)
    or @has_clash_around(column, row - 1, detection)
    or @has_clash_around(column, row + 1, detection)
}

fn Neighbors.has_clash_around(self, column: Int, row: Int, detection: Detection) -> Bool {
  @has_clash_in((column, row), detection)
    or @has_clash_in((column - 1, row), detection)
    or @has_clash_in((column + 1, row), detection)
}

fn Neighbors.has_clash_in(self, block: (Int, Int), detection: Detection) -> Bool {
  @blocks.get(block) is some(filed) and filed.any(other => @spacing.clashes(other, detection))
}
