// Times drawn searches like those in surveys.stet. Each name says what was drawn.

import patches {
  Grid, Options, Rect, Template, find_by_correlation, find_by_mismatches,
  find_by_squared_difference,
}
import random { Rng }
import ./scenery { mounted, square }
import ./stopwatch { Stopwatch }

fn one_of<T: Plain>(edit rng: Rng, choices: [T]) -> T { choices[rng.below(choices.size)] }

type Background = white | gray | panels | bands | down | across | slanted | stripes | checks | holed

fn Background.at(self, x: Size, y: Size, edit rng: Rng) -> F64 {
  match self {
    :white => 255.0
    :gray => 127.3
    :panels => F64(x / 900 * 40 + y / 700 * 7)
    :bands => F64(y / 16)
    :down => 0.085 * F64(y)
    :across => F64(x) / 16.0
    :slanted => F64((x + 2 * y) / 40)
    :stripes => F64(x % 7)
    :checks => 200.0 + 55.0 * F64((x / 8 + y / 8) % 2)
    :holed => if rng.chance(0.001) { F64.nan() } else { 255.0 }
  }
}

// A template is to be cut from `area`, with its corners masked if it's round.
data Request { area: Rect, is_round: Bool, options: Options }

fn Request.new(edit rng: Rng, percents: [Int?]) -> Request {
  (width, height) = one_of(edit rng, [
    (24, 24),
    (64, 64),
    (128, 128),
    (128, 128),
    (200, 90),
    (256, 256),
    (512, 512),
  ])
  area = Rect { x: 300, y: 300, width, height }
  counts: [Size?; 4] = [1, 10, 100, none]
  max_matches = one_of(edit rng, counts)
  max_overlap_percent = if max_matches is none { 0 } else { one_of(edit rng, [0, 0, 50, 100]) }
  options = Options {
    max_matches,
    max_overlap_percent,
    min_seen_percent: one_of(edit rng, percents),
    leave_out: if rng.chance(0.5) { [area] } else { [] },
  }

  Request { area, is_round: rng.chance(0.3), options }
}

fn Request.name(self) -> Text {
  "{@area.width} by {@area.height}{if @is_round { " round" } else { "" }}"
    + (@options.max_matches.map(most => ", best {most}") else "")
    + (@options.min_seen_percent.map(percent => ", {percent}% seen") else "")
    + ", overlap {@options.max_overlap_percent}, less {@options.leave_out.size}"
}

// Missing cells are masked too, since a search over numbers refuses a template that compares one.
fn Request.template<T: Owned + Copy + Equal>(
  self,
  source: Grid<T>,
  is_missing: fn(T) -> Bool,
) -> Template<T> {
  pattern = source.crop(@area)
  Template<T>.masked(pattern, Grid<Bool>.filled_by(@area.width, @area.height, (x, y) => {
    radius = (F64(2 * x) / F64(@area.width) - 1.0).hypot(F64(2 * y) / F64(@area.height) - 1.0)
    is_missing(pattern.at(x, y)) or (@is_round and radius > 1.0)
  }))
}

fn Request.search(self, edit watch: Stopwatch, name: Str, grid: Grid<F64>, source: Grid<F64>) {
  template = @template(source, value => value.is_nan())
  watch.time("{name}, {@name()}, squares", () => {
    find_by_squared_difference(grid, template, F64.infinity(), @options)
  })

  watch.time("{name}, {@name()}, correlation", () => {
    find_by_correlation(grid, template, -1.0, @options)
  })
}

// The picture may be smaller than the template, which then has a plain margin too.
fn search_backgrounds(edit watch: Stopwatch, photo: Grid<F64>) {
  for i in 0..50 {
    if not watch.wants("drawn_surveys mounted {i}:") { continue }
    var rng = random.new(i)
    request = Request.new(edit rng, [none, none, 75, 25])
    (background, side) = (Background.all[i % Background.all.size], one_of(edit rng, [128, 600]))
    grid = mounted(photo, square(300, side), (x, y) => background.at(x, y, edit rng))
    request.search(edit watch, "drawn_surveys mounted {i}: {side} on {background}", grid, grid)
  }
}

fn search_partly(edit watch: Stopwatch, sources: [Grid<F64>]) {
  for i in 0..40 {
    if not watch.wants("drawn_surveys partly_seen {i}:") { continue }
    var rng = random.new(100 + i)
    (request, source) = (Request.new(edit rng, [1, 25, 50, 75, 99]), sources[i % sources.size])
    (side, missing) = (one_of(edit rng, [60, 700, 4000, 4000]), one_of(edit rng, [0.0, 0.01, 0.2]))
    grid = Grid<F64>.filled_by(min(side, source.width), min(side, source.height), (x, y) => {
      if rng.chance(missing) { F64.nan() } else { source.at(x, y) }
    })

    request.search(
      edit watch,
      "drawn_surveys partly_seen {i}: {grid.width} wide, {missing} missing",
      grid,
      source,
    )
  }
}

fn search_maps(edit watch: Stopwatch) {
  var letters = random.new(0)
  tiles = scenery.tile_map().crop(square(0, 1024))
  sources = [tiles, tiles.map(_ => Char(u8('a') + u8(letters.below(26))))]
  for i in 0..24 {
    var rng = random.new(200 + i)
    (request, source) = (Request.new(edit rng, [1, 25, 50, 75]), sources[i % 2])
    (grid, template) = (
      source.crop(square(0, one_of(edit rng, [60, 512, 768]))),
      request.template(source, is_missing: _ => false),
    )
    limit = template.cells.cells.size / one_of(edit rng, [1, 1, 5, 100])
    name = "{grid.width} {["tiles", "letters"][i % 2]} wide, {request.name()}, {limit} wrong"
    watch.time("drawn_surveys maps {i}: {name}", () => {
      find_by_mismatches(grid, template, limit, request.options)
    })
  }
}

pub fn search(edit watch: Stopwatch) {
  photo = scenery.photograph()
  search_backgrounds(edit watch, photo)
  search_partly(edit watch, [photo, scenery.heat_map()])
  search_maps(edit watch)
}
