// What a search has to return, apart from anything that depends on the values of the cells.

import ./grid { Grid, Rect }
import ./left_out { is_left_out }
import ./orientation { Orientation }
import ./suppression { Detection, Percent, Spacing }
import ./template { Template }

pub type SeenPercent = Int where 1 <= it <= 100

pub data Options {
  // The ways in which the template may lie. Their order doesn't matter.
  orientations: List<Orientation> = Orientation.all,
  // The most matches to return. Without a limit, all that qualify and aren't suppressed are.
  max_matches: Size? = none,
  // How much of its area a match may share with any one other match.
  max_overlap_percent: Percent = 0,
  // The least share of the template's compared cells that have to be seen. With it, the template
  // may overhang the grid, and a search over numbers passes over each NaN and infinity.
  min_seen_percent: SeenPercent? = none,
  // No match's rectangle shares a cell with any of these, even a masked one or one beyond the edge.
  leave_out: List<Rect> = [],
}

pub data Terms {
  // The grid's.
  width: Size,
  height: Size,
  spacing: Spacing,
  // The allowed orientations, less those that look like an earlier one.
  orientations: List<Orientation>,
  max_cost: F64,
  max_matches: Size?,
  left_out: List<Rect> = [],
}

pub fn Terms.new<T: Owned + Copy + Equal>(
  grid: Grid<T>,
  template: Template<T>,
  options: Options,
  max_cost: F64,
) -> Terms {
  claim result.are_for(grid, template, options) and identical(result.max_cost, max_cost)
  claim result.orientations == template.distinct_orientations(options.orientations)

  Terms {
    width: grid.width,
    height: grid.height,
    spacing: Spacing {
      width: template.cells.width,
      height: template.cells.height,
      core: template.core(),
      max_overlap: options.max_overlap_percent,
    },
    orientations: template.distinct_orientations(options.orientations),
    max_cost,
    max_matches: options.max_matches,
    left_out: options.leave_out,
  }
}

pub spec fn Terms.are_for<T: Owned + Copy + Equal>(
  self,
  grid: Grid<T>,
  template: Template<T>,
  options: Options,
) -> Bool {
  @are_about(grid, template)
    and (@spacing.core.x, @spacing.core.x + @spacing.core.width) == template.compared_columns()
    and (@spacing.core.y, @spacing.core.y + @spacing.core.height) == template.compared_rows()
    and @spacing.max_overlap == options.max_overlap_percent
    and @max_matches == options.max_matches
    and @left_out == options.leave_out
    and every orientation in @orientations { options.orientations.has(orientation) }
}

pub spec fn Terms.leave_out(self, detection: Detection) -> Bool {
  is_left_out(@spacing.area(detection), @left_out)
}

pub spec fn Terms.allow(self, detection: Detection) -> Bool {
  @would_allow(detection) and not @leave_out(detection)
}

// Whether a detection is whole, in one of the orientations, and meets the limit.
pub fn Terms.would_allow(self, detection: Detection) -> Bool {
  @have_placement(detection.x, detection.y, detection.orientation)
    and detection.unseen == 0
    and detection.cost <= @max_cost
}

// Whether it qualifies as a partly seen one, for a template that compares this many cells.
pub spec fn Terms.allow_partial(
  self,
  detection: Detection,
  compared: Int,
  min_seen_percent: SeenPercent?,
) -> Bool {
  min_seen_percent is some(percent)
    and 100 * (compared - detection.unseen) >= percent * compared
    and @orientations.has(detection.orientation)
    and detection.cost <= @max_cost
    and not @leave_out(detection)
}

pub fn Terms.have_placement(self, x: Int, y: Int, orientation: Orientation) -> Bool {
  (width, height) = orientation.size_of(@spacing.width, @spacing.height)
  0 <= x <= @width - width and 0 <= y <= @height - height and @orientations.has(orientation)
}

pub spec fn Terms.are_about<T: Owned + Copy + Equal>(
  self,
  grid: Grid<T>,
  template: Template<T>,
) -> Bool {
  (@width, @height) == (grid.width, grid.height)
    and (@spacing.width, @spacing.height) == (template.cells.width, template.cells.height)
}

// `rivals` are the partly seen placements that compete with the whole ones.
pub spec fn Terms.are_met_by(self, detections: [Detection], rivals: [Detection]) -> Bool {
  @spacing.is_selection(detections, @max_matches)
    and every detection in detections { @allow(detection) or rivals.has(detection) }
}
