// Times searches of a large grid, and checks that each finds what was planted in it.
// The optional argument is the grid's side, which is 4096 if it's left out.

import patches { Grid, Match, Options, Orientation, Rect, Template }
import random

const side_of_template = 32

type Terrain = noise | hills

data Planted { grid: Grid<F64>, template: Template<F64>, areas: List<Rect> }

// Hills are harder than noise, since many placements stay plausible for longer.
fn terrain_of(terrain: Terrain, side: Size, seed: Int) -> Grid<F64> {
  var rng = random.new(seed)
  Grid<F64>.filled_by(side, side, (x, y) => match terrain {
    :noise => F64(rng.below(256))
    :hills => {
      (u, v) = (F64(x), F64(y))
      height =
        50.0 * (u / 23.0 + (v / 71.0).sin()).sin() + 50.0 * (v / 17.0 + (u / 53.0).sin()).sin()
      height.round() + F64(100 + rng.below(50))
    }
  })
}

// Plants a round patch in each orientation, down the grid's diagonal.
fn plant(terrain: Terrain, side: Size) -> Planted {
  pattern = terrain_of(terrain, side_of_template, 1)
  corners = Grid<Bool>.filled_by(side_of_template, side_of_template, (x, y) => {
    (F64(x) - 15.5).hypot(F64(y) - 15.5) > 16.0
  })

  var cells = terrain_of(terrain, side, 2).cells, areas = List<Rect>()
  for i, orientation in Orientation.all {
    start = i * (side - side_of_template) / 7
    areas.push(Rect {
      x: start,
      y: side - side_of_template - start,
      width: side_of_template,
      height: side_of_template,
    })

    oriented = orientation.apply(pattern)
    for y in 0..side_of_template {
      for x in 0..side_of_template {
        if not corners.at(x, y) {
          cells[(areas[i].y + y) * side + start + x] = oriented.at(x, y)
        }
      }
    }
  }

  Planted {
    grid: Grid<F64>.new(side, side, cells),
    template: Template<F64>.masked(pattern, corners),
    areas,
  }
}

data Missed { search: Text }

fn time<E>(name: Str, areas: [Rect], search: fn() -> List<Match> fails E) {
  start = Clock.monotonic()
  matches = search()
  Console.print("{name.pad_end(48)} {(Clock.monotonic() - start).ms()} ms, {matches.size} matches")

  // The planted copies tie, so they're reported from the top down.
  best = matches.first_items(areas.size)
  if best.map(found => found.area) != areas.reversed()
      or best.any(found => not found.differences.is_empty()) {
    fail Missed { search: name }
  }
}

fn main() -> u8 {
  side = match Env.args() {
    [] => 4096
    [arg] if arg.to_int() is some(n) and 256 <= n <= 1 << 16 => n
    else => {
      Log.line("give the grid's side, from 256 to 65536")
      return 2
    }
  }

  best_ten = Options { max_matches: 10 }
  for terrain in Terrain.all {
    Planted { grid, template, areas } = plant(terrain, side)
    time(
      "{terrain}: at most 40 mismatches",
      areas,
      () => patches.find_by_mismatches(grid, template, 40),
    )
    time(
      "{terrain}: squared difference up to 50,000",
      areas,
      () => patches.find_by_squared_difference(grid, template, 50_000.0),
    )
    time(
      "{terrain}: best 10 by squared difference",
      areas,
      () => patches.find_by_squared_difference(grid, template, F64.infinity(), best_ten),
    )
    time(
      "{terrain}: correlation of 0.9 or more",
      areas,
      () => patches.find_by_correlation(grid, template, 0.9),
    )
    time(
      "{terrain}: best 10 by correlation",
      areas,
      () => patches.find_by_correlation(grid, template, -1.0, best_ten),
    )
  }

  0
}
