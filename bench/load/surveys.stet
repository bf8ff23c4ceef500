// Times searches that need a survey, since masses of placements tie or are partly seen.

import patches {
  Grid, Match, Options, Rect, Template, find_by_correlation, find_by_mismatches,
  find_by_squared_difference,
}
import ./scenery { mounted, square }
import ./stopwatch { Stopwatch }

pub fn search(edit watch: Stopwatch) {
  (photo, selected) = (scenery.photograph(), square(300, 128))
  selection = Template<F64>.new(photo.crop(selected))
  plain = mounted(photo, selected, (_, _) => 255.0)
  watch.show("surveys plain background", () => {
    options = Options { max_matches: 1, leave_out: [selected] }
    find_by_squared_difference(plain, selection, F64.infinity(), options)
  })

  gradient = mounted(photo, selected, (_, y) => F64(y / 16))
  watch.show("surveys gradient", () => {
    find_by_correlation(gradient, selection, -1.0, Options { max_matches: 10 })
  })

  heat = scenery.heat_map()
  watch.show("surveys heat map", () => {
    options = Options { min_seen_percent: 75 }
    find_by_correlation(heat, Template<F64>.new(heat.crop(selected)), 0.8, options)
  })

  quarter = photo.crop(Rect { x: 0, y: 0, width: 2000, height: 1500 })
  watch.show("surveys large crop", () => {
    options = Options { max_matches: 1, min_seen_percent: 75 }
    find_by_correlation(quarter, Template<F64>.new(photo.crop(square(300, 512))), -1.0, options)
  })

  watch.show("surveys small grid", () => {
    (grid, template) = (photo.crop(square(100, 48)), Template<F64>.new(photo.crop(square(0, 300))))
    options = Options { max_matches: 3, min_seen_percent: 2 }
    find_by_squared_difference(grid, template, F64.infinity(), options)
  })

  tiles = scenery.tile_map().crop(square(0, 512))
  watch.show("surveys piece of a map", () => {
    options = Options { max_matches: 1, min_seen_percent: 25 }
    find_by_mismatches(tiles, Template<Char>.new(tiles.crop(square(100, 256))), 65_536, options)
  })
}
