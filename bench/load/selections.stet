// Times the usual search over numbers: for a selection of each size and outline, in the large grid
// that it was cut from.

import patches { Grid, Match, Options, Template }
import ./scenery { Outline }
import ./stopwatch { Stopwatch }

fn search_numbers(edit watch: Stopwatch, name: Str, grid: Grid<F64>, template: Template<F64>) {
  best_ten = Options { max_matches: 10 }

  // A limit is the score of the 300th match, or of an earlier one if 300 would crowd the grid. The
  // search for it isn't timed.
  room = grid.cells.size * 2 / (5 * template.cells.cells.size)
  many = Options { max_matches: min(300, room) }

  watch.time("{name} squares, best 10", () => {
    patches.find_by_squared_difference(grid, template, F64.infinity(), best_ten)
  })

  if watch.wants("{name} squares, to") {
    limit = last_score(patches.find_by_squared_difference(grid, template, F64.infinity(), many))
    watch.time("{name} squares, to {limit.to_fixed(0)}", () => {
      patches.find_by_squared_difference(grid, template, limit)
    })
  }

  watch.time("{name} correlation, best 10", () => {
    patches.find_by_correlation(grid, template, -1.0, best_ten)
  })

  if watch.wants("{name} correlation, from") {
    limit = last_score(patches.find_by_correlation(grid, template, -1.0, many))
    watch.time("{name} correlation, from {limit.to_fixed(3)}", () => {
      patches.find_by_correlation(grid, template, limit)
    })
  }
}

fn last_score(matches: [Match]) -> F64 {
  matches.last()?.score else panic("a selection matches the place that it was cut from")
}

pub fn search(edit watch: Stopwatch, name: Str, grid: Grid<F64>) {
  for side in [16, 48, 128] {
    for outline in Outline.all {
      template = scenery.selection(grid, side, outline)
      search_numbers(edit watch, "{name} {side} {outline}", grid, template)
    }
  }
}
