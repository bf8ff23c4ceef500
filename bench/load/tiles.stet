// Times the usual search by mismatches: for every copy of a small stamp in a large tile map.

import patches
import ./scenery
import ./stopwatch { Stopwatch }

pub fn search(edit watch: Stopwatch) {
  grid = scenery.tile_map()
  for i, stamp in scenery.stamps() {
    template = scenery.template_of(stamp)
    wrong = (i + i / 4 + 3) % 4
    watch.time("tiles {i}: {stamp.width} by {stamp.height}, {wrong} wrong", () => {
      patches.find_by_mismatches(grid, template, wrong)
    })
  }
}
