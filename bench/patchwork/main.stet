// Compares hunts and surveys with the plain search, on drawn grids that are patched together from
// very different zones. They're large enough for many jobs and several sweeps, so this needs an
// optimized build. The arguments are the first seed, and the one after the last.
//
// One grid in 20 is also searched for partly seen patches, with and without abandoning any. One
// in 10 is searched again with places left out, and one in 40 by mismatches.

import patches { Grid, Match, Options, Orientation, Rect, Template }
import random { Rng }
import ../../core/hunt/hunt { Effort }
import ../../core/numbers/correlation
import ../../core/numbers/gauge { Metric }
import ../../core/numbers/number_route { Settings }
import ../../core/numbers/squared_difference
import ../../core/symbols/mismatches
import ../../core/symbols/symbol_route

const odd_values = [
  F64.nan(),
  F64.infinity(),
  -F64.max_value(),
  1e300,
  3.4e38,
  1e30,
  1e19,
  1e10,
  1e6,
  -9999.0,
  9999.0,
  300.0,
  1e-30,
  5e-324,
  0.0,
]

fn one_of<T: Plain>(edit rng: Rng, choices: [T]) -> T { choices[rng.below(choices.size)] }

type Terrain = hills | ramp | noise | tiles | plateau | two_tone | all_odd

// `odd_part` of its cells have the value `odd`.
data Zone {
  terrain: Terrain,
  gain: F64,
  offset: F64,
  wave: F64,
  grain: F64,
  odd: F64,
  odd_part: F64,
}

fn Zone.new(edit rng: Rng, is_wild: Bool) -> Zone {
  gains = [1.0, 1.0, 0.1, 3.0, 1e-3, 1e3, 1e-9, 1e-20, 1e12, 1e18]
  Zone {
    terrain: one_of(edit rng, Terrain.all[..if is_wild { Terrain.all.size } else { 3 }]),
    gain: one_of(edit rng, gains[..if is_wild { gains.size } else { 4 }]),
    offset: one_of(edit rng, [0.0, 0.0, 3.0, 10.0, -30.0, 1e3, 1e6]),
    wave: one_of(edit rng, [0.01, 0.05, 0.3]) * (0.5 + rng.float()),
    grain: one_of(edit rng, [0.0, 1e-6, 1e-3, 0.02, 0.1, 1.0]),
    odd: one_of(edit rng, odd_values),
    odd_part: one_of(edit rng, [0.0, 0.0, 1e-4, 1e-3, 4e-3, 0.02]),
  }
}

fn Zone.at(self, x: Size, y: Size, edit rng: Rng) -> F64 {
  if rng.chance(@odd_part) { return @odd }
  level = match @terrain {
    :hills => (@wave * F64(x) + (@wave * F64(y)).cos()).sin() * (0.7 * @wave * F64(y)).cos()
    :ramp => @wave * (F64(x) + 0.37 * F64(y))
    :noise => rng.float()
    :tiles => F64((x * x + 3 * y) % 7)
    :plateau => 0.0
    :two_tone => F64(rng.below(2))
    :all_odd => return @odd
  }

  (level + @grain * rng.float()) * @gain + @offset
}

// Returns a grid of at least this size.
fn patchwork(edit rng: Rng, width: Size, height: Size, unit: F64) -> Grid<F64> {
  (across, down) =
    one_of(edit rng, [(90, 90), (300, 300), (1500, 60), (40, 2000), (3, 4000), (4000, 3)])
  is_wild = rng.chance(0.4)
  zones = List.filled_by(1 + rng.below(5), _ => Zone.new(edit rng, is_wild))
  (zone_width, zone_height) = (20 + rng.below(300), 20 + rng.below(300))
  Grid<F64>.filled_by(width + rng.below(across), height + rng.below(down), (x, y) => {
    zones[(x / zone_width + 3 * (y / zone_height)) % zones.size].at(x, y, edit rng) * unit
  })
}

// Returns none if nothing is left to compare.
fn selection(
  edit rng: Rng,
  grid: Grid<F64>,
  width: Size,
  height: Size,
  unit: F64,
) -> Template<F64>? {
  (x, y) = (rng.below(grid.width - width + 1), rng.below(grid.height - height + 1))
  noise = one_of(edit rng, [0.0, 0.0, 1e-3, 0.3]) * unit
  pattern = grid.crop(Rect { x, y, width, height }).map(value => value + noise * rng.float())
  holes = one_of(edit rng, [0.0, 0.0, 0.01, 0.5, 0.95])
  (left, top) = if rng.chance(0.3) { (rng.below(width), rng.below(height)) } else { (0, 0) }
  ignore = Grid<Bool>.filled_by(width, height, (column, row) => {
    column < left or row < top or rng.chance(holes) or not pattern.at(column, row).is_finite()
  })

  if ignore.cells.has(false) { Template<F64>.masked(pattern, ignore) } else { none }
}

// Some of the copies are noisy, faint, vast or negative.
fn with_copies(edit rng: Rng, grid: Grid<F64>, template: Template<F64>, unit: F64) -> Grid<F64> {
  var cells = copy grid.cells
  for _ in 0..one_of(edit rng, [0, 0, 3, 30]) {
    look = one_of(edit rng, Orientation.all).apply(template.cells)
    if look.width > grid.width or look.height > grid.height { continue }
    (x, y) = (rng.below(grid.width - look.width + 1), rng.below(grid.height - look.height + 1))
    gain = one_of(edit rng, [1.0, 1.0, 1.0, 1e-6, 1e-25, 1e15, -1.0])
    noise = one_of(edit rng, [0.0, 1e-7, 0.05]) * unit
    for i, cell in look.cells {
      value = cell else continue
      cells[(y + i / look.width) * grid.width + x + i % look.width] =
        (value + noise * rng.float()) * gain
    }
  }

  Grid<F64>.new(grid.width, grid.height, cells)
}

data Search { metric: Metric, grid: Grid<F64>, template: Template<F64>, options: Options }

fn random_search(edit rng: Rng) -> Search? {
  (least, most) = one_of(edit rng, [(1, 4), (2, 8), (7, 14), (20, 34)])
  width = rng.between(least, most)
  heights = [width, width, rng.between(least, most), rng.between(1, 40)]
  height = one_of(edit rng, heights)
  unit = one_of(edit rng, [1.0, 1.0, 1.0, 0.01, 1e-95, 1e95])
  grid = patchwork(edit rng, width, height, unit)
  template = try selection(edit rng, grid, width, height, unit)
  overlap = one_of(edit rng, [0, 0, 0, 30, 80, 100])
  many = one_of(edit rng, [3, 12, 100])
  turns = one_of(edit rng, [1, 1, 3, 8])
  options = Options {
    orientations: rng.sample(Orientation.all, turns),
    max_matches: if overlap < 50 and rng.chance(0.2) { none } else { 1 + rng.below(many) },
    max_overlap_percent: overlap,
  }

  metric = one_of(edit rng, Metric.all)
  Search { metric, grid: with_copies(edit rng, grid, template, unit), template, options }
}

// With no limit, every placement that has a score qualifies. A flat template gives no matches.
fn Search.run(self, limit: F64?, settings: Settings) -> List<Match> {
  match @metric {
    :squares =>
      squared_difference.find(@grid, @template, limit else F64.infinity(), @options, 0.0, settings)
    :correlation => correlation.find(
      @grid,
      @template,
      limit else -1.0,
      @options,
      0.0,
      settings,
    ) catch :flat {
      []
    }
  }
}

// Leaves out the best match, and a few dozen other rectangles at most.
fn Search.leave_some_out(edit self, edit rng: Rng) {
  best = @run(none, Settings {}).first_items(1).map(found => found.area)
  longest = one_of(edit rng, [3, 30, 300])
  @options.leave_out = best + List.filled_by(one_of(edit rng, [0, 3, 40]), _ => Rect {
    x: rng.below(@grid.width + 5),
    y: rng.below(@grid.height + 5),
    width: rng.below(longest),
    height: rng.below(longest),
  })
}

const surveying = Settings { least_work: 0, survey_patience: 1 << 40, surveys_first: true }
const plain_only = Settings { least_work: 1 << 56, surveys_first: false }

fn hunts_agree(seed: Int, leaves_out: Bool) -> Bool {
  var rng = random.new(seed), limit: F64? = none
  var search = random_search(edit rng) else return true
  if leaves_out { search.leave_some_out(edit rng) }
  for _ in 0..2 {
    plain = search.run(limit, plain_only)
    dogged = Settings {
      least_work: 0,
      survey_patience: 1 << 40,
      hunt: Effort {
        patience: 1 << 40,
        costly: one_of(edit rng, [0, 600]),
        block_cycles: one_of(edit rng, [0.0, 3e5, 1e12]),
      },
    }

    for settings in [Settings { least_work: 0 }, dogged, surveying] {
      if search.run(limit, settings) != plain { return false }
    }

    // A limit that equals a score is the likeliest to be misjudged.
    limit = rng.choice(plain)?.score
  }

  true
}

// With no limit of either kind, no placement is abandoned.
fn partial_searches_agree(seed: Int) -> Bool {
  var rng = random.new(seed)
  var search = random_search(edit rng) else return true
  search.options.min_seen_percent = one_of(edit rng, [1, 50, 75, 99, 100])
  search.options.max_overlap_percent = min(search.options.max_overlap_percent, 30)
  search.options.max_matches = none
  all = search.run(none, plain_only)
  if search.run(none, surveying) != all { return false }

  wanted = one_of(edit rng, [1, 3, 10, 100])
  best = all.first_items(wanted)
  search.options.max_matches = wanted
  [Settings { least_work: 0, surveys_first: false }, surveying].all(settings => {
    search.run(none, settings) == best and search.run(best.last()?.score, settings) == best
  })
}

// The symbols are the cells' rounded values, of which there may be few or many.
fn overhanging_counts_agree(seed: Int) -> Bool {
  var rng = random.new(seed)
  var search = random_search(edit rng) else return true
  search.options.min_seen_percent = one_of(edit rng, [1, 50, 75, 100])
  if rng.chance(0.3) { search.leave_some_out(edit rng) }
  (grid, cells) = (search.grid.map(value => value.round()), search.template.cells)
  template = Template<F64>.masked(
    cells.map(cell => (cell else 0.0).round()),
    cells.map(cell => cell is none),
  )
  limit = cells.cells.size / one_of(edit rng, [1, 2, 10])
  surveyed = symbol_route.Settings { least_surveyed: 0 }
  scanned = symbol_route.Settings { least_surveyed: 1 << 56 }
  mismatches.find(grid, template, limit, search.options, surveyed)
    == mismatches.find(grid, template, limit, search.options, scanned)
}

fn main() -> u8 {
  [first, end] = Env.args().filter_map(arg => arg.to_int()) else {
    Log.line("give the first seed, and the one after the last")
    return 2
  }

  var code: u8 = 0
  for seed in first..end {
    if seed % 20 == 0 and not partial_searches_agree(seed) {
      Log.line("with seed {seed}, abandoning partly seen placements changes the results")
      code = 1
    }

    if seed % 40 == 1 and not overhanging_counts_agree(seed) {
      Log.line("with seed {seed}, a survey of symbols differs from the scan")
      code = 1
    }

    if seed % 10 == 0 and not hunts_agree(seed, leaves_out: true) {
      Log.line(
        "with seed {seed} and places left out, a hunt or survey differs from the plain search"
      )
      code = 1
    }

    if hunts_agree(seed, leaves_out: false) { continue }
    Log.line("with seed {seed}, a hunt or survey differs from the plain search")
    code = 1
  }

  code
}
