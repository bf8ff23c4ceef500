// Turns a detection into what the caller sees.

part proofs/report

import parallel
import ./grid { Frame, Grid, Rect }
import ./left_out { has_cell, is_left_out }
import ./orientation { Orientation }
import ./suppression { Detection, Percent, is_apart }
import ./template { Template }
import ./terms { Options, Terms }

pub data Match {
  // The cells of the grid that the oriented template covers, masked or not.
  area: Rect,
  orientation: Orientation,
  score: F64,
  // The seen cells that differ, in the grid's reading order.
  differences: List<Difference>,
  // A search always sets the rest. Their defaults are for programs that make their own matches.
  // The top left corner of the oriented template, which is the area's unless it overhangs.
  corner: Corner = Corner { x: 0, y: 0 },
  // How many of the template's compared cells were seen.
  seen: Size = 0,
}

pub data Corner { x: Int, y: Int }

// A cell of the grid, and the cell of the upright template that it was compared with.
pub data Difference { x: Size, y: Size, template_x: Size, template_y: Size }

// Matches are described in parallel if they have at least this many cells in all.
const least_parallel_cells = 10_000

internal inline fn describe_all<T: Owned + Copy + Equal>(
  template: Template<T>,
  detections: [Detection],
  describe_one: pure fn(Detection) -> Match,
) -> List<Match> {
  if detections.size < least_parallel_cells / template.cells.cells.size {
    detections.map(describe_one)
  } else {
    parallel.map(detections, describe_one)
  }
}

// differs(at, found) says whether a cell of the template differs from the grid's value, where `at`
// is its index among all of the upright template's cells. At most `count` do, and `compared` is
// how many cells the template compares.
internal inline fn describe<T: Owned + Copy + Equal>(
  grid: Grid<T>,
  template: Template<T>,
  compared: Size,
  detection: Detection,
  score: F64,
  count: Size,
  differs: fn(Size, T) -> Bool,
) -> Match {
  claim identical(result.score, score)
  claim shows(result, grid, template, compared, detection)

  (frame, orientation) = (frame_of(template, detection), detection.orientation)
  area = frame.clipped(grid.width, grid.height)
  (left, top) = (area.x - frame.x, area.y - frame.y)
  width = template.cells.width

  // Each step along a row of the grid is a step along a row or a column of the upright template.
  (first, next) = if orientation.flips_x { (frame.width - 1 - left, -1) } else { (left, 1) }
  (step_x, step_y) = orientation.size_of(1, 0)
  var differences = List<Difference>()
  differences.reserve(count)
  for y in 0..if count == 0 { 0 } else { min(area.height, 16) } {
    grid.cells.prefetch((area.y + y) * grid.width + area.x)
  }

  for y in 0..area.height {
    if differences.size == count { break }
    start = (area.y + y) * grid.width + area.x
    (first_x, first_y) = orientation.size_of(
      first,
      if orientation.flips_y { frame.height - 1 - top - y } else { top + y },
    )
    var at = first_y * width + first_x
    stride = next * (step_y * width + step_x)
    for x, found in grid.cells[start..start + area.width] {
      if differs(at, found) {
        (template_x, template_y) = (first_x + x * next * step_x, first_y + x * next * step_y)
        differences.push(Difference { x: area.x + x, y: area.y + y, template_x, template_y })
      }

      at += stride
    }
  }

  corner = Corner { x: frame.x, y: frame.y }
  Match { area, orientation, score, differences, corner, seen: compared - detection.unseen }
}

// Returns the cells that a detection covers, whether or not they're masked or seen.
internal fn frame_of<T: Owned + Copy + Equal>(
  template: Template<T>,
  detection: Detection,
) -> Frame {
  template.frame_at(detection.x, detection.y, detection.orientation)
}

spec fn uncut<T: Owned + Copy + Equal>(found: Match, template: Template<T>) -> Frame {
  template.frame_at(found.corner.x, found.corner.y, found.orientation)
}

// No two matches have the same rectangle, or share more of it than `max_overlap` percent.
pub spec fn are_distinct<T: Owned + Copy + Equal>(
  matches: [Match],
  template: Template<T>,
  max_overlap: Percent,
) -> Bool {
  every i in 0..matches.size {
    every j in 0..i {
      is_apart(uncut(matches[j], template), uncut(matches[i], template), max_overlap)
    }
  }
}

// No two matches compare the same cells, as a symmetric template with a masked margin on one side
// could from two different areas.
pub spec fn compare_different_cells<T: Owned + Copy + Equal>(
  matches: [Match],
  template: Template<T>,
) -> Bool {
  every i in 0..matches.size {
    every j in 0..i {
      bounds_of(matches[j], template) != bounds_of(matches[i], template)
    }
  }
}

// No cell of a match's whole rectangle, inside the grid or not, is in one of these rectangles.
pub spec fn keep_clear_of<T: Owned + Copy + Equal>(
  matches: [Match],
  template: Template<T>,
  left_out: [Rect],
) -> Bool {
  every found in matches {
    whole = uncut(found, template)
    every rect in left_out {
      every x in whole.x..whole.x + whole.width {
        every y in whole.y..whole.y + whole.height { not has_cell(rect, x, y) }
      }
    }
  }
}

spec fn bounds_of<T: Owned + Copy + Equal>(
  found: Match,
  template: Template<T>,
) -> (Int, Int, Int, Int) {
  template.compared_bounds(found.corner.x, found.corner.y, found.orientation)
}

// The match has an allowed orientation, and its area is the part of the template's rectangle that's
// inside the grid. It sees enough of the template's cells, of which `compared` aren't masked.
pub spec fn is_placement<T: Owned + Copy + Equal>(
  grid: Grid<T>,
  template: Template<T>,
  compared: Int,
  options: Options,
  found: Match,
) -> Bool {
  (area, corner, upright) = (found.area, found.corner, template.cells)
  width = if found.orientation.is_sideways { upright.height } else { upright.width }
  height = if found.orientation.is_sideways { upright.width } else { upright.height }
  options.orientations.has(found.orientation)
    and if options.min_seen_percent is some(percent) {
      100 * found.seen >= percent * compared
        and is_cut(area.x, area.width, corner.x, width, grid.width)
        and is_cut(area.y, area.height, corner.y, height, grid.height)
    } else {
      found.seen == compared
        and (area.x, area.y, area.width, area.height) == (corner.x, corner.y, width, height)
        and area.x + area.width <= grid.width
        and area.y + area.height <= grid.height
    }
}

// The first span is the part of the second that's within 0..end.
spec fn is_cut(start: Int, length: Int, whole_start: Int, whole_length: Int, end: Int) -> Bool {
  start == min(max(whole_start, 0), end)
    and start + length == min(max(whole_start + whole_length, 0), end)
}

// The match's whole rectangle is inside the grid, and it sees every compared cell.
pub spec fn is_whole<T: Owned + Copy + Equal>(
  grid: Grid<T>,
  template: Template<T>,
  compared: Int,
  found: Match,
) -> Bool {
  uncut(found, template).is_inside(grid.width, grid.height) and found.seen == compared
}

// A placement that has this score is reported, or is too close to a match that's as good, or is no
// better than any in a list that's full, or is one that the caller leaves out.
pub spec fn accounts_for<T: Owned + Copy + Equal>(
  matches: [Match],
  template: Template<T>,
  options: Options,
  area: Frame,
  orientation: Orientation,
  score: F64,
  best: Best,
) -> Bool {
  bounds = template.compared_bounds(area.x, area.y, orientation)
  (any found in matches {
    best.is_as_good(found.score, score)
      and (not is_apart(uncut(found, template), area, options.max_overlap_percent)
        or bounds_of(found, template) == bounds)
  })
    or (options.max_matches is some(most)
      and matches.size == most
      and every found in matches { best.is_as_good(found.score, score) })
    or is_left_out(area, options.leave_out)
}

pub type Best = lowest | highest

spec fn Best.is_as_good(self, score: F64, other: F64) -> Bool {
  if self is :lowest { score <= other } else { score >= other }
}

// The area of a placement at (x, y), if that's inside the grid.
pub spec fn area_at<T: Owned + Copy + Equal>(
  grid: Grid<T>,
  template: Template<T>,
  x: Size,
  y: Size,
  orientation: Orientation,
) -> Frame? {
  (width, height) = orientation.size_of(template.cells.width, template.cells.height)
  if x + width <= grid.width and y + height <= grid.height {
    Frame { x, y, width, height }
  } else {
    none
  }
}

// The match is where the detection is, and sees as much.
pub spec fn shows<T: Owned + Copy + Equal>(
  found: Match,
  grid: Grid<T>,
  template: Template<T>,
  compared: Int,
  detection: Detection,
) -> Bool {
  (found.corner.x, found.corner.y) == (detection.x, detection.y)
    and found.orientation == detection.orientation
    and found.area == frame_of(template, detection).clipped(grid.width, grid.height)
    and found.seen == compared - detection.unseen
}
