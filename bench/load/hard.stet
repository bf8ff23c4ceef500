// Searches in which masses of placements tie, or are partly seen by a large template.

import patches {
  Grid, Match, Options, Rect, Template, find_by_correlation, find_by_mismatches,
  find_by_squared_difference,
}
import ./scenery
import ./stopwatch { Stopwatch }

pub fn square(at: Size, side: Size) -> Rect { Rect { x: at, y: at, width: side, height: side } }

// Keeps just this area of a picture, and paints the rest.
pub fn mounted(picture: Grid<F64>, area: Rect, paint: fn(Size, Size) -> F64) -> Grid<F64> {
  Grid<F64>.filled_by(picture.width, picture.height, (x, y) => {
    is_kept = 0 <= x - area.x < area.width and 0 <= y - area.y < area.height
    if is_kept { picture.at(x, y) } else { paint(x, y) }
  })
}

// Times a search, and prints its first few matches.
fn show<E>(edit watch: Stopwatch, name: Str, search: fn() -> List<Match> fails E) {
  for found in watch.time("hard {name}", search).first_items(3) {
    Match { corner, orientation, score, seen, .. } = found
    Console.print("  ({corner.x}, {corner.y}) {orientation}, scoring {score} with {seen} seen")
  }
}

pub fn search(edit watch: Stopwatch) {
  (photo, selected) = (scenery.photograph(), square(300, 128))
  selection = Template<F64>.new(photo.crop(selected))
  plain = mounted(photo, selected, (_, _) => 255.0)
  show(edit watch, "plain background", () => {
    options = Options { max_matches: 1, leave_out: [selected] }
    find_by_squared_difference(plain, selection, F64.infinity(), options)
  })

  gradient = mounted(photo, selected, (_, y) => F64(y / 16))
  show(edit watch, "gradient", () => {
    find_by_correlation(gradient, selection, -1.0, Options { max_matches: 10 })
  })

  heat = scenery.heat_map()
  show(edit watch, "heat map", () => {
    options = Options { min_seen_percent: 75 }
    find_by_correlation(heat, Template<F64>.new(heat.crop(selected)), 0.8, options)
  })

  quarter = photo.crop(Rect { x: 0, y: 0, width: 2000, height: 1500 })
  show(edit watch, "large crop", () => {
    options = Options { max_matches: 1, min_seen_percent: 75 }
    find_by_correlation(quarter, Template<F64>.new(photo.crop(square(300, 512))), -1.0, options)
  })

  show(edit watch, "small grid", () => {
    (grid, template) = (photo.crop(square(100, 48)), Template<F64>.new(photo.crop(square(0, 300))))
    options = Options { max_matches: 3, min_seen_percent: 2 }
    find_by_squared_difference(grid, template, F64.infinity(), options)
  })

  map = scenery.tile_map()
  tiles = map.crop(square(0, 512))
  show(edit watch, "piece of a map", () => {
    options = Options { max_matches: 1, min_seen_percent: 25 }
    find_by_mismatches(tiles, Template<Char>.new(tiles.crop(square(100, 256))), 65_536, options)
  })

  show(edit watch, "damaged piece", () => {
    piece = map.crop(selected).map(tile => if tile == 'k' { '.' } else { tile })
    find_by_mismatches(map, Template<Char>.new(piece), 16_384, Options { max_matches: 1 })
  })
}
