// Times searches for patches that are only partly seen.

import patches { Grid, Options, Template }
import random
import ./scenery
import ./stopwatch { Stopwatch }

fn search_heat(edit watch: Stopwatch, percent_missing: Int) {
  var rng = random.new(6)
  whole = scenery.heat_map().map(reading => if reading.is_nan() { 20.0 } else { reading })
  grid = whole.map(reading => if rng.below(100) < percent_missing { F64.nan() } else { reading })
  template = scenery.selection(whole, 24, :whole)
  options = Options { max_matches: 10, min_seen_percent: 75 }
  watch.time("partly_seen {percent_missing}% missing, squares", () => {
    patches.find_by_squared_difference(grid, template, F64.infinity(), options)
  })

  watch.time("partly_seen {percent_missing}% missing, correlation", () => {
    patches.find_by_correlation(grid, template, -1.0, options)
  })
}

const room = """
  #########
  #$......#
  #.......#
  #.......+
  #.......#
  #.....k.#
  #########
  """

// The rooms are on a lattice whose outermost ones are cut by the map's edges.
fn search_rooms(edit watch: Stopwatch) {
  (tiles, plan) = (scenery.tile_map(), patches.text_grid(room))
  grid = Grid<Char>.filled_by(2048, 2048, (x, y) => {
    (column, row) = ((x + 3) % 146, (y + 2) % 93)
    if column < plan.width and row < plan.height { plan.at(column, row) } else { tiles.at(x, y) }
  })

  template = Template<Char>.new(plan)
  watch.time("partly_seen cut rooms", () => {
    patches.find_by_mismatches(grid, template, 3, Options { min_seen_percent: 50 })
  })
}

pub fn search(edit watch: Stopwatch) {
  for percent_missing in [0, 1] { search_heat(edit watch, percent_missing) }
  search_rooms(edit watch)
}
