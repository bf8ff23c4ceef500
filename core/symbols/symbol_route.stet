// Decides how a search by mismatches is run. Every way gives the same detections.
//
// 1. A long search for the best few first tries a far lower limit, and is done if that fills the
//    list.
// 2. At either limit, the whole placements are counted.
// 3. Those that overhang are surveyed if the template is large, and otherwise scanned.

import ../grid { Grid }
import ../partial { Share }
import ../suppression { Detection }
import ../template { Cell, Template }
import ../terms { Options, Terms }
import ../numbers/gauge { most_cells }
import ../survey/symbol_survey
import ./counted { count_all }
import ./offers { choose_best, is_exact }
import ./partial_symbols { SymbolViewer }
import ./probes { Counting }
import ./tally { Format }

// Where one way gives way to another. Tests move the lines, to reach every way in a small grid.
pub data Settings {
  // With a loose limit, counting takes about a second if the grid's cells times the template's are
  // this many.
  long_count: F64 = 5e10,
  // Each stretch that's counted in parallel has at least this many blocks.
  least_stretch: Size = 128,
  // A scan is quicker than a survey for a template with fewer cells than this.
  least_surveyed: Size = 256,
}

// `cells` are the template's compared cells.
internal data Search<T: Owned + Copy + Equal> {
  grid: read Grid<T>,
  template: read Template<T>,
  cells: [Cell<T>],
  options: read Options,
}

// Returns the detections to report, best first, and the limit that they were found with.
internal fn detect<T: Owned + Copy + Equal>(
  search: Search<T>,
  limit: Size,
  settings: Settings,
) -> (List<Detection>, Size) {
  proved require search.grid.width > 0, search.template.has_cells(search.cells)
  claim search.is_answered_by(result.0, result.1)
  claim result.1 == limit or (result.1 < limit and result.0.size == search.options.max_matches)

  // If a lower limit fills the list, nothing above it could be reported.
  if promising_limit(search, limit, settings) is some(lower) {
    closest = detect_within(search, lower, settings)
    if closest.size == search.options.max_matches { return (closest, lower) }
  }

  (detect_within(search, limit, settings), limit)
}

// Returns a far lower limit if enough whole placements meet it, as when a large piece of a map is
// being lined up. Finding out is quick, since nearly all are abandoned early.
fn promising_limit<T: Owned + Copy + Equal>(
  search: Search<T>,
  limit: Size,
  settings: Settings,
) -> Size? {
  proved require search.grid.width > 0, search.template.has_cells(search.cells)
  claim if result is some(lower) { lower <= limit }

  wanted = try search.options.max_matches
  cells = search.template.cells.cells.size
  is_long = F64(search.grid.cells.size) * F64(cells) >= settings.long_count and limit >= cells / 8
  if not is_long { return none }

  (strict, options) = (cells / 128, Options { ..search.options, min_seen_percent: none })
  whole = detect_within(Search { ..search, options }, strict, settings)
  if whole.size == wanted { strict } else { none }
}

fn detect_within<T: Owned + Copy + Equal>(
  search: Search<T>,
  limit: Size,
  settings: Settings,
) -> List<Detection> {
  proved require search.grid.width > 0, search.template.has_cells(search.cells)
  claim search.is_answered_by(result, limit)

  Search { grid, template, cells, options } = search
  (terms, format) = (search.terms(limit), search.format(limit))
  counting = Counting { grid, template, cells, terms }
  blocks = count_all(counting, format, settings.least_stretch)
  percent = options.min_seen_percent else return choose_best(counting, format, blocks, [])

  (viewer, share) = (SymbolViewer { grid, template, cells }, Share.new(cells.size, percent))
  if settings.least_surveyed <= template.cells.cells.size <= most_cells
      and symbol_survey.rivals(viewer, terms, share, format, blocks) is some(surveyed) {
    return choose_best(counting, format, blocks, surveyed)
  }

  partial.run(
    viewer,
    terms,
    share,
    _ => {},
    rivals => choose_best(counting, format, blocks, rivals),
  )
}

internal fn Search.terms(self, limit: Size) -> Terms {
  Terms.new(@grid, @template, @options, F64(limit))
}

internal fn Search.format(self, limit: Size) -> Format {
  Format.new(min(limit, @template.cells.cells.size))
}

// Each detection qualifies at this limit, and they account for every whole placement that does.
internal spec fn Search.is_answered_by(self, detections: [Detection], limit: Size) -> Bool {
  (terms, format) = (@terms(limit), @format(limit))
  counting = Counting { grid: @grid, template: @template, cells: @cells, terms }
  viewer = SymbolViewer { grid: @grid, template: @template, cells: @cells }
  terms.spacing.is_selection(detections, terms.max_matches)
    and every each in detections {
      (is_exact(counting, format, each) and not terms.leave_out(each))
        or (terms.allow_partial(each, @cells.size, @options.min_seen_percent)
          and viewer.sees(each.x, each.y, each.orientation, each.cost, @cells.size - each.unseen))
    }
    and every other: Detection {
      if is_exact(counting, format, other) and not terms.leave_out(other) {
        terms.spacing.accounts_for(detections, terms.max_matches, other)
      }
    }
}
