// Times a count of mismatches that's only quick because a lower limit is tried first.

import patches { Options, Template, find_by_mismatches }
import ./scenery { square }
import ./stopwatch { Stopwatch }

pub fn search(edit watch: Stopwatch) {
  map = scenery.tile_map()
  watch.show("lower_limit damaged piece", () => {
    piece = map.crop(square(300, 128)).map(tile => if tile == 'k' { '.' } else { tile })
    find_by_mismatches(map, Template<Char>.new(piece), 16_384, Options { max_matches: 1 })
  })
}
