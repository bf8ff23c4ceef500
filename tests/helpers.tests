// Shorthand for the tests that write out a small search and its answer.

import patches { Grid, Match, Options, SeenPercent, Template, find_by_mismatches, text_grid }

pub const upright = Options { orientations: [:upright] }

pub fn upright_seeing(min_seen_percent: SeenPercent) -> Options {
  Options { ..upright, min_seen_percent }
}

pub fn row(take cells: List<F64>) -> Grid<F64> { Grid<F64>.new(cells.size, 1, cells) }

// Counts mismatches between two grids of characters. A `?` in the template is masked.
pub fn find_in_text(
  grid: Str,
  template: Str,
  max_mismatches: Size,
  options: Options = Options {},
) -> List<Match> {
  pattern = Template<Char>.with_wildcard(text_grid(template), '?')
  find_by_mismatches(text_grid(grid), pattern, max_mismatches, options)
}

pub fn corners(matches: [Match]) -> List<(Int, Int)> {
  matches.map(found => (found.corner.x, found.corner.y))
}

// Each match's column and score.
pub fn scores(matches: [Match]) -> List<(Size, F64)> {
  matches.map(found => (found.area.x, found.score))
}

// Where each match's area starts, and its orientation.
pub fn places(matches: [Match]) -> Text {
  matches.map(found => "{found.area.x},{found.area.y} {found.orientation.name}").join("; ")
}

// Each match's corner, orientation, seen count and score.
pub fn summaries(matches: [Match]) -> List<Text> {
  matches.map(found => {
    "{found.corner.x},{found.corner.y} {found.orientation}: {found.seen} seen, {found.score}"
  })
}

// The column and row in the grid of each cell that differs.
pub fn differing_cells(found: Match) -> List<(Int, Int)> {
  found.differences.map(cell => (Int(cell.x), Int(cell.y)))
}
