// Times the load in TICKET.md. Arguments such as `photo 48` run only the searches whose names start
// with them, and `odd`, `hard` or `kinds` runs the searches in that module instead.

import patches { Grid, Match, Options, Template }
import ./hard
import ./kinds
import ./known
import ./odd
import ./partly
import ./scenery { Outline }
import ./stopwatch { Stopwatch }

fn search_numbers(edit watch: Stopwatch, name: Str, grid: Grid<F64>, template: Template<F64>) {
  best_ten = Options { max_matches: 10 }

  // A limit is the score of the 300th match, or of an earlier one if 300 would crowd the grid. The
  // search for it isn't timed.
  room = grid.cells.size * 2 / (5 * template.cells.cells.size)
  many = Options { max_matches: min(300, room) }

  watch.time("{name} squares, best 10", () => {
    patches.find_by_squared_difference(grid, template, F64.infinity(), best_ten)
  })

  if watch.wants("{name} squares, to") {
    limit = last_score(patches.find_by_squared_difference(grid, template, F64.infinity(), many))
    watch.time("{name} squares, to {limit.to_fixed(0)}", () => {
      patches.find_by_squared_difference(grid, template, limit)
    })
  }

  watch.time("{name} correlation, best 10", () => {
    patches.find_by_correlation(grid, template, -1.0, best_ten)
  })

  if watch.wants("{name} correlation, from") {
    limit = last_score(patches.find_by_correlation(grid, template, -1.0, many))
    watch.time("{name} correlation, from {limit.to_fixed(3)}", () => {
      patches.find_by_correlation(grid, template, limit)
    })
  }
}

fn last_score(matches: [Match]) -> F64 {
  matches.last()?.score else panic("a selection matches the place that it was cut from")
}

fn search_selections(edit watch: Stopwatch, name: Str, grid: Grid<F64>) {
  for side in [16, 48, 128] {
    for outline in Outline.all {
      template = scenery.selection(grid, side, outline)
      search_numbers(edit watch, "{name} {side} {outline}", grid, template)
    }
  }
}

fn search_tiles(edit watch: Stopwatch) {
  grid = scenery.tile_map()
  for i, stamp in scenery.stamps() {
    template = scenery.template_of(stamp)
    wrong = (i + i / 4 + 3) % 4
    watch.time("tiles {i}: {stamp.width} by {stamp.height}, {wrong} wrong", () => {
      patches.find_by_mismatches(grid, template, wrong)
    })
  }
}

fn main() {
  var watch = Stopwatch { only: Env.args().map(arg => "{arg}").join(" ") }
  if watch.wants("photo") { search_selections(edit watch, "photo", scenery.photograph()) }
  if watch.wants("heat") { search_selections(edit watch, "heat", scenery.heat_map()) }
  if watch.wants("tiles") { search_tiles(edit watch) }
  if watch.wants("partly") { partly.search(edit watch) }
  if watch.wants("known") { known.search(edit watch) }
  if watch.only.starts_with("odd") { odd.search(edit watch) }
  if watch.only.starts_with("hard") { hard.search(edit watch) }
  if watch.only.starts_with("kinds") { kinds.search(edit watch) }
  Console.print("In all: {watch.total.ms()} ms")
}
