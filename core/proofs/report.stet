// Lemmas for report.stet.

part of report

pub proof fn matches_meet_terms<T: Owned + Copy + Equal>(
  grid: Grid<T>,
  template: Template<T>,
  compared: Size,
  options: Options,
  terms: Terms,
  detections: [Detection],
  matches: [Match],
) {
  require terms.are_for(grid, template, options),
    terms.spacing.is_selection(detections, terms.max_matches)
  require every each in detections {
    terms.allow(each) or terms.allow_partial(each, compared, options.min_seen_percent)
  }

  require matches.size == detections.size
  require every i, found in matches { shows(found, grid, template, compared, detections[i]) }
  claim are_distinct(matches, template, options.max_overlap_percent)
  claim compare_different_cells(matches, template)
  claim keep_clear_of(matches, template, options.leave_out)
  claim every found in matches { is_placement(grid, template, compared, options, found) }

  prove every i, found in matches { uncut(found, template) == terms.spacing.area(detections[i]) }
  prove every i, found in matches {
    core = terms.spacing.compared_area(detections[i])
    bounds_of(found, template)
      == (core.x, core.y, core.x + core.width - 1, core.y + core.height - 1)
  }
}

pub proof fn matches_account_for<T: Owned + Copy + Equal>(
  grid: Grid<T>,
  template: Template<T>,
  compared: Size,
  options: Options,
  terms: Terms,
  detections: [Detection],
  matches: [Match],
  other: Detection,
) {
  require terms.are_for(grid, template, options), matches.size == detections.size
  require every i, found in matches {
    shows(found, grid, template, compared, detections[i]) and found.score == detections[i].cost
  }

  require terms.leave_out(other) or terms.spacing.accounts_for(detections, terms.max_matches, other)
  claim accounts_for(
    matches,
    template,
    options,
    frame_of(template, other),
    other.orientation,
    other.cost,
    :lowest,
  )

  prove every each: Detection {
    core = terms.spacing.compared_area(each)
    template.compared_bounds(each.x, each.y, each.orientation)
      == (core.x, core.y, core.x + core.width - 1, core.y + core.height - 1)
  }
}
