// Times tiny grids, grids that are flat, noisy or full of odd values, templates of extreme shapes,
// and extreme limits, to see that tuning for the usual searches hasn't slowed them down.

import patches {
  Grid, Match, Options, Rect, Template, find_by_correlation, find_by_mismatches,
  find_by_squared_difference,
}
import random
import ./scenery
import ./stopwatch { Stopwatch }

fn cut<T: Owned + Copy + Equal>(grid: Grid<T>, width: Size, height: Size) -> Template<T> {
  Template<T>.new(grid.crop(Rect { x: 3, y: 2, width, height })) catch _ { panic("it fits") }
}

fn corner<T: Owned + Copy>(grid: Grid<T>, width: Size, height: Size) -> Grid<T> {
  grid.crop(Rect { x: 0, y: 0, width, height })
}

fn repeated<E>(times: Size, search: fn() -> List<Match> fails E) -> List<Match> {
  for _ in 1..times { _ = search() }
  search()
}

fn best_ten(edit watch: Stopwatch, name: Str, grid: Grid<F64>, template: Template<F64>) {
  options = Options { max_matches: 10 }
  watch.time("unusual_inputs {name}, squares", () => {
    find_by_squared_difference(grid, template, F64.infinity(), options)
  })

  watch.time(
    "unusual_inputs {name}, correlation",
    () => find_by_correlation(grid, template, -1.0, options),
  )
}

fn search_numbers(edit watch: Stopwatch) {
  var rng = random.new(5)
  photo = corner(scenery.photograph(), 1500, 1000)
  patch = cut(photo, 32, 32)

  for (side, cut_side, times) in [(12, 3, 1000), (60, 8, 100), (200, 16, 10)] {
    small = corner(photo, side, side)
    template = cut(small, cut_side, cut_side)
    watch.time("unusual_inputs {times} of {side} by {side}, squares", () => {
      repeated(times, () => find_by_squared_difference(small, template, 30.0 * F64(cut_side)))
    })

    watch.time("unusual_inputs {times} of {side} by {side}, correlation", () => {
      repeated(times, () => find_by_correlation(small, template, 0.9))
    })
  }

  noise = photo.map(_ => rng.float())
  best_ten(edit watch, "noise", noise, cut(noise, 32, 32))
  best_ten(edit watch, "flat", photo.map(_ => 7.0), patch)
  best_ten(edit watch, "half flat", photo.map(level => min(level, 128.0)), patch)
  best_ten(edit watch, "stripes", Grid<F64>.filled_by(1500, 1000, (x, _) => F64(x % 7)), patch)
  best_ten(
    edit watch,
    "gaps",
    photo.map(level => if level > 128.0 { F64.nan() } else { level }),
    patch,
  )
  best_ten(
    edit watch,
    "spikes",
    photo.map(level => if rng.chance(1e-4) { 1e30 } else { level }),
    patch,
  )
  best_ten(
    edit watch,
    "vast",
    photo.map(level => level * 1e90),
    cut(photo.map(level => level * 1e90), 32, 32),
  )
  best_ten(edit watch, "2 by 2", photo, cut(photo, 2, 2))
  best_ten(edit watch, "300 by 3", photo, cut(photo, 300, 3))
  best_ten(edit watch, "nearly all", corner(photo, 420, 410), cut(photo, 400, 400))

  pattern = corner(photo, 48, 48)
  best_ten(
    edit watch,
    "sieve",
    photo,
    Template<F64>.masked(pattern, pattern.map(_ => rng.chance(0.3))),
  )
  watch.time("unusual_inputs exact copies", () => find_by_squared_difference(photo, patch, 0.0))
  watch.time(
    "unusual_inputs loose limit",
    () => find_by_correlation(photo, cut(photo, 16, 16), 0.3),
  )
  watch.time("unusual_inputs every overlap", () => {
    find_by_correlation(corner(photo, 300, 300), patch, 0.7, Options { max_overlap_percent: 100 })
  })
}

fn search_symbols(edit watch: Stopwatch) {
  tiles = corner(scenery.tile_map(), 1500, 1000)
  stamp = scenery.template_of(scenery.stamps()[19])
  for (side, times) in [(12, 1000), (60, 100), (200, 10)] {
    small = corner(tiles, side, side)
    template = scenery.template_of(scenery.stamps()[3])
    watch.time("unusual_inputs {times} of {side} by {side}, mismatches", () => {
      repeated(times, () => find_by_mismatches(small, template, 1))
    })
  }

  watch.time("unusual_inputs best 10 stamps", () => {
    find_by_mismatches(tiles, stamp, 256, Options { max_matches: 10 })
  })

  watch.time("unusual_inputs first single tile", () => {
    find_by_mismatches(tiles, cut(tiles, 1, 1), 0, Options { max_matches: 1 })
  })

  watch.time(
    "unusual_inputs every single tile",
    () => find_by_mismatches(tiles, cut(tiles, 1, 1), 0),
  )
  narrow = corner(tiles, 20, 1000)
  watch.time("unusual_inputs narrow", () => find_by_mismatches(narrow, stamp, 3))
  words = tiles.map(tile => "tile {tile}")
  phrase = Template<Text>.new(scenery.stamps()[18].map(tile => "tile {tile}"))
  watch.time("unusual_inputs words", () => find_by_mismatches(words, phrase, 1))
}

pub fn search(edit watch: Stopwatch) {
  search_numbers(edit watch)
  search_symbols(edit watch)
}
