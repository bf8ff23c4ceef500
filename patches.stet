// Finds the places in a large grid that resemble a small masked pattern.
//
// x counts columns from the left, and y counts rows from the top. Each search returns its matches
// best first, and leaves out any that overlaps a better one that it returns.

pub module

// Every loop is proved to end.
must terminate

import ./core/grid as grids
import ./core/orientation as orientations
import ./core/report
import ./core/suppression
import ./core/template as templates
import ./core/terms
import ./core/numbers/correlation
import ./core/numbers/number_route
import ./core/numbers/numbers { extremes_first }
import ./core/numbers/squared_difference
import ./core/symbols/mismatches { compared_cells }

pub type Grid<T: Owned + Copy> = grids.Grid<T>
pub type GridError = grids.GridError
pub type Rect = grids.Rect
pub type Orientation = orientations.Orientation
pub type Template<T: Owned + Copy + Equal> = templates.Template<T>
pub type TemplateError = templates.TemplateError
pub type Options = terms.Options
pub type Percent = suppression.Percent
pub type SeenPercent = terms.SeenPercent
pub type NonNegative = numbers.NonNegative
pub type Correlation = correlation.Correlation
pub type Match = report.Match
pub type Corner = report.Corner
pub type Difference = report.Difference

// For Options.orientations, to allow quarter turns but not mirror images.
pub const turns: List<Orientation> = [:upright, :turned_90, :turned_180, :turned_270]

// Makes a grid with a row for each line, and a cell for each character.
pub fn text_grid(text: Str) -> Grid<Char> fails GridError { grids.from_text(text) }

// Finds the places where at most `max_mismatches` cells differ from the template's. A match's score
// is the number that do. If it overhangs the grid, that's scaled up from the cells that are seen to
// all that are compared, and the limit applies to the result.
pub fn find_by_mismatches<T: Owned + Copy + Equal>(
  grid: Grid<T>,
  template: Template<T>,
  max_mismatches: Size,
  options: Options = Options {},
) -> List<Match> {
  claim if options.max_matches is some(most) { result.size <= most }
  claim report.are_distinct(result, template, options.max_overlap_percent)
  claim report.compare_different_cells(result, template)
  claim report.keep_clear_of(result, template, options.leave_out)
  claim every i in 1..result.size { result[i - 1].score <= result[i].score }
  claim every found in result {
    report.is_placement(grid, template, compared_cells(template).size, options, found)
      and found.score <= F64(max_mismatches)
  }

  claim every found in result {
    mismatches.is_true(grid, template, compared_cells(template), options, found)
  }

  claim mismatches.misses_nothing(
    result,
    grid,
    template,
    compared_cells(template),
    template.distinct_orientations(options.orientations),
    options,
    max_mismatches,
  )

  mismatches.find(grid, template, max_mismatches, options)
}

// Finds the places where the squares of the cells' differences add up to at most `max_total`, which
// may be infinity. A match's score is that sum.
//
// A placement has no score if it compares a NaN or an infinity, or if its sum overflows. With
// `min_seen_percent`, the sum is over the seen cells, and is scaled up to all that are compared.
// `tolerance` only affects a match's differences: it's how far off a cell may be and not be listed.
pub fn find_by_squared_difference(
  grid: Grid<F64>,
  template: Template<F64>,
  max_total: NonNegative,
  options: Options = Options {},
  tolerance: NonNegative = 0.0,
) -> List<Match> fails TemplateError {
  claim fails == numbers.has_odd_value(template)
  claim if succeeds {
    if options.max_matches is some(most) { result.size <= most }
  }

  claim if succeeds {
    report.are_distinct(result, template, options.max_overlap_percent)
  }

  claim if succeeds { report.compare_different_cells(result, template) }
  claim if succeeds { report.keep_clear_of(result, template, options.leave_out) }
  claim if succeeds {
    every i in 1..result.size { result[i - 1].score <= result[i].score }
  }

  claim if succeeds {
    every found in result {
      report.is_placement(grid, template, extremes_first(template).size, options, found)
        and found.score <= max_total
    }
  }

  claim if succeeds {
    every found in result {
      squared_difference.is_true(grid, template, extremes_first(template), options, found)
    }
  }

  // A large search is only tested, since it rests on margins for rounding.
  claim if succeeds and grid.cells.size * template.cells.cells.size <= number_route.small_search {
    squared_difference.misses_nothing(
      result,
      grid,
      template,
      extremes_first(template),
      template.distinct_orientations(options.orientations),
      options,
      max_total,
    )
  }

  tested claim if succeeds {
    squared_difference.misses_nothing(
      result,
      grid,
      template,
      extremes_first(template),
      template.distinct_orientations(options.orientations),
      options,
      max_total,
    )
  }

  squared_difference.find(grid, template, max_total, options, tolerance)
}

// Finds the places whose cells have a correlation of at least `min_correlation` with the
// template's. A match's score is that correlation, to 12 places: 1 for a copy at any brightness and
// contrast, and -1 for a negative image.
//
// A placement has no score if its compared cells are all equal, or include a NaN or an infinity.
// With `min_seen_percent`, only its seen cells are compared, in both the template and the grid.
// A match's differences are the cells that are off by more than `tolerance`, in the grid's units,
// once the template has been given the brightness and contrast that suit most of them.
pub fn find_by_correlation(
  grid: Grid<F64>,
  template: Template<F64>,
  min_correlation: Correlation,
  options: Options = Options {},
  tolerance: NonNegative = 0.0,
) -> List<Match> fails TemplateError {
  claim fails == (numbers.has_odd_value(template) or numbers.is_flat(template))
  claim if succeeds {
    if options.max_matches is some(most) { result.size <= most }
  }

  claim if succeeds {
    report.are_distinct(result, template, options.max_overlap_percent)
  }

  claim if succeeds { report.compare_different_cells(result, template) }
  claim if succeeds { report.keep_clear_of(result, template, options.leave_out) }
  claim if succeeds {
    every i in 1..result.size { result[i - 1].score >= result[i].score }
  }

  claim if succeeds {
    every found in result {
      report.is_placement(grid, template, extremes_first(template).size, options, found)
        and found.score >= min_correlation
    }
  }

  claim if succeeds {
    every found in result {
      correlation.is_true(grid, template, extremes_first(template), options, found)
    }
  }

  tested claim if succeeds {
    correlation.misses_nothing(
      result,
      grid,
      template,
      extremes_first(template),
      template.distinct_orientations(options.orientations),
      options,
      min_correlation,
    )
  }

  correlation.find(grid, template, min_correlation, options, tolerance)
}
