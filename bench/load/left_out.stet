// Times large searches three ways: as usual, without the best match, and without four dozen.

import patches { Grid, Match, Options }
import ./scenery
import ./stopwatch { Stopwatch }

fn compare<E>(
  edit watch: Stopwatch,
  name: Str,
  options: Options,
  search: fn(Options) -> List<Match> fails E,
) {
  if not watch.wants("left_out {name}") { return }
  best = search(Options { ..options, max_matches: 48, max_overlap_percent: 0 })
  for count in [0, 1, 48] {
    leave_out = best.first_items(count).map(found => found.area)
    watch.time("left_out {name}, less {count}", () => search(Options { ..options, leave_out }))
  }
}

fn search_numbers(edit watch: Stopwatch, name: Str, grid: Grid<F64>, side: Size, options: Options) {
  template = scenery.selection(grid, side, :whole)
  compare(edit watch, "{name} squares", options, chosen => {
    patches.find_by_squared_difference(grid, template, F64.infinity(), chosen)
  })

  compare(edit watch, "{name} correlation", options, chosen => {
    patches.find_by_correlation(grid, template, -1.0, chosen)
  })
}

pub fn search(edit watch: Stopwatch) {
  options = Options { max_matches: 10, max_overlap_percent: 90 }
  search_numbers(edit watch, "photo", scenery.photograph(), 48, options)
  partly = Options { max_matches: 10, min_seen_percent: 75 }
  search_numbers(edit watch, "heat", scenery.heat_map(), 24, partly)

  (tiles, room) = (scenery.tile_map(), scenery.template_of(scenery.stamps()[6]))
  compare(edit watch, "rooms", Options {}, chosen => {
    patches.find_by_mismatches(tiles, room, 2, chosen)
  })
}
