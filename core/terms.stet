// What a search has to return, apart from anything that depends on the values of the cells.

import ./orientation { Orientation }
import ./suppression { Detection, Percent, Spacing }
import ./template { Template }

pub data Options {
  // The ways in which the template may lie. Their order doesn't matter.
  orientations: List<Orientation> = Orientation.all,
  // The most matches to return. Without a limit, all that qualify and aren't suppressed are.
  max_matches: Size? = none,
  // How much of its area a match may share with any one other match.
  max_overlap_percent: Percent = 0,
}

pub data Terms {
  spacing: Spacing,
  // The allowed orientations, less those that look like an earlier one.
  orientations: List<Orientation>,
  max_cost: F64,
  max_matches: Size?,
}

pub fn Terms.new<T: Owned + Copy + Equal>(
  template: Template<T>,
  options: Options,
  max_cost: F64,
) -> Terms {
  claim result.are_for(template, options) and identical(result.max_cost, max_cost)

  Terms {
    spacing: Spacing {
      width: template.cells.width,
      height: template.cells.height,
      core: template.core(),
      max_overlap: options.max_overlap_percent,
    },
    orientations: template.distinct_orientations(options.orientations),
    max_cost,
    max_matches: options.max_matches,
  }
}

pub spec fn Terms.are_for<T: Owned + Copy + Equal>(
  self,
  template: Template<T>,
  options: Options,
) -> Bool {
  @spacing.width == template.cells.width
    and @spacing.height == template.cells.height
    and @spacing.max_overlap == options.max_overlap_percent
    and @max_matches == options.max_matches
}

pub spec fn Terms.are_met_by(self, detections: [Detection]) -> Bool {
  @spacing.is_selection(detections, @max_matches)
}
