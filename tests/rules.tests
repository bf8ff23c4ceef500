// The rules of NOTES.md that compare one search with another, on awkward numbers.

import patches {
  Match, Options, find_by_correlation, find_by_mismatches, find_by_squared_difference,
}
import random { Rng }
import ./model { Scene }
import ./scenes { grid_of, random_scene, template_of }

type Metric = mismatches | squared_difference | correlation

// With no limit, no placement can be abandoned.
fn find(metric: Metric, scene: Scene, limit: F64? = none) -> List<Match> {
  (grid, template) = (grid_of(scene), template_of(scene))
  match metric {
    :mismatches => {
      most = (limit else F64(template.cells.cells.size)).to_int() else panic("a count is finite")
      find_by_mismatches(grid, template, most, scene.options)
    }
    :squared_difference =>
      find_by_squared_difference(grid, template, limit else F64.infinity(), scene.options)
    :correlation => find_by_correlation(
      grid,
      template,
      limit else -1.0,
      scene.options,
    ) catch :flat {
      []
    }
  }
}

const odd_values = [F64.nan(), F64.infinity(), -F64.max_value(), 1e300, 1e-300, 5e-324, -0.0, 0.1]

// Has fractions, large offsets, extreme magnitudes and missing values.
fn awkward_scene(edit rng: Rng) -> Scene {
  var scene = random_scene(edit rng)
  gain = [1.0, 0.1, 1e-160, 1e-99, 1e99, 1e153][rng.below(6)]
  offset = [0.0, 0.0, 1e9][rng.below(3)]
  noise = [0.0, 1e-9, 0.5][rng.below(3)]
  for edit row in scene.pattern {
    for edit value in row { value = (value + offset) * gain }
  }

  for edit row in scene.grid {
    for edit value in row {
      value = (value + offset + noise * rng.float()) * gain
      if rng.chance(0.02) { value = odd_values[rng.below(odd_values.size)] }
    }
  }

  scene
}

fn with_max_matches(scene: Scene, max_matches: Size?) -> Scene {
  Scene { ..scene, options: Options { ..scene.options, max_matches } }
}

fn check_abandoning(metric: Metric, scene: Scene) {
  all = find(metric, scene)
  for count in [1, 2, 5] {
    expect find(metric, with_max_matches(scene, count)) == all.first_items(count)
  }

  // A limit that equals a score is the likeliest to be misjudged.
  for last in all.first_items(4) {
    as_good = all.filter(found => {
      if metric == :correlation { found.score >= last.score } else { found.score <= last.score }
    })

    expect find(metric, scene, last.score) == as_good
  }
}

test "abandoning placements never changes the results" (metric: Metric, seed: u64) {
  set_time_limit(120s)
  var rng = random.new(seed)
  scene = with_max_matches(awkward_scene(edit rng), none)
  check_abandoning(metric, scene)
}

test "nor does it for a large template on a smooth grid, where many places come close" {
  set_time_limit(120s)
  var rng = random.new(1)
  offset = each(0.0, 1e9)
  grid = List.filled_by(
    24,
    y => List.filled_by(
      60,
      x => offset + (F64(x) / 3.0).sin() * (F64(y) / 4.0).cos() + 0.01 * rng.float(),
    ),
  )
  pattern = grid[5..17].map(row => copy row[20..33])
  ignore = pattern.map(row => row.map(_ => rng.chance(0.1)))
  check_abandoning(each(Metric.all), Scene {
    grid,
    pattern,
    ignore,
    options: Options { max_overlap_percent: 50 },
  })
}

test "the template's masked cells change nothing" (metric: Metric, seed: u64) {
  set_time_limit(120s)
  var rng = random.new(seed)
  scene = awkward_scene(edit rng)
  var changed = copy scene
  for y, row in scene.ignore {
    for x, is_masked in row {
      if is_masked {
        changed.pattern[y][x] = odd_values[rng.below(odd_values.size)]
      }
    }
  }

  expect find(metric, changed) == find(metric, scene)
}

test "only the cells that a match compares affect it" (metric: Metric, seed: u64) {
  set_time_limit(120s)
  var rng = random.new(seed)
  scene = awkward_scene(edit rng)
  best = find(metric, with_max_matches(scene, 1)).first() else return
  placement = model.placements(scene).first_where(placement => {
    placement.area == best.area and placement.orientation == best.orientation
  }) else panic("a match is a placement")

  // Every other cell is spoiled, including those under the mask.
  var changed = copy scene
  changed.grid = scene.grid.map(row => row.map(_ => odd_values[rng.below(odd_values.size)]))
  for pair in placement.pairs { changed.grid[pair.cell.y][pair.cell.x] = pair.found }
  changed.options = Options { orientations: [best.orientation], max_overlap_percent: 100 }
  expect find(metric, changed, best.score).has(best)
}

test "brightness and contrast don't change a search by correlation" (seed: u64) {
  set_time_limit(120s)
  var rng = random.new(seed)
  scene = random_scene(edit rng)
  (gain, offset) = (F64(1 + rng.below(1000)), F64(rng.between(-1_000_000, 1_000_000)))
  brighter = Scene { ..scene, grid: scene.grid.map(row => row.map(value => value * gain + offset)) }
  expect find(:correlation, brighter, 0.5) == find(:correlation, scene, 0.5)
}
