// The rules of NOTES.md that compare one search with another, on awkward numbers, and in every way
// that a search may be run.

import patches { Corner, Difference, Match, Options, Rect }
import random { Rng }
import ./model { Scene }
import ./scenes { any_scene, large_scene, leaving_out, partly_seen }
import ./ways { Metric, Way }

const odd_values = [F64.nan(), F64.infinity(), -F64.max_value(), 1e300, 1e-300, 5e-324, -0.0, 0.1]

// Has fractions, large offsets, extreme magnitudes and missing values.
fn awkward_scene(edit rng: Rng) -> Scene {
  var scene = any_scene(edit rng)
  gain = [1.0, 0.1, 1e-160, 1e-99, 1e99, 1e153][rng.below(6)]
  offset = [0.0, 0.0, 1e9][rng.below(3)]
  noise = [0.0, 1e-9, 0.5][rng.below(3)]
  spoiled = if scene.pattern.size > 4 { 0.002 } else { 0.02 }
  for edit row in scene.pattern {
    for edit value in row { value = (value + offset) * gain }
  }

  for edit row in scene.grid {
    for edit value in row {
      value = (value + offset + noise * rng.float()) * gain
      if rng.chance(spoiled) { value = odd_values[rng.below(odd_values.size)] }
    }
  }

  scene
}

fn with_max_matches(scene: Scene, max_matches: Size?) -> Scene {
  Scene { ..scene, options: Options { ..scene.options, max_matches } }
}

fn check_abandoning(way: Way, metric: Metric, scene: Scene) {
  all = way.find(metric, scene)
  expect all == Way.plain.find(metric, scene)
  for count in [1, 2, 5] {
    expect way.find(metric, with_max_matches(scene, count)) == all.first_items(count)
  }

  // A limit that equals a score is the likeliest to be misjudged. One on mismatches is whole.
  for last in all.first_items(4) {
    limit = if metric is :mismatches { last.score.ceil() } else { last.score }
    as_good = all.filter(found => {
      if metric == :correlation { found.score >= limit } else { found.score <= limit }
    })

    expect way.find(metric, scene, limit) == as_good
  }
}

test "abandoning placements never changes the results" (metric: Metric, seed: u64) {
  set_time_limit(120s)
  var rng = random.new(seed)
  scene = with_max_matches(awkward_scene(edit rng), none)
  check_abandoning(each(Way.all), metric, scene)
}

test "abandoning changes nothing when places may be partly seen" (
  metric: Metric,
  way: Way,
  seed: u64,
) {
  set_time_limit(120s)
  var rng = random.new(seed)
  scene = partly_seen(edit rng, awkward_scene(edit rng))
  check_abandoning(way, metric, with_max_matches(scene, none))
}

test "abandoning changes nothing when places are left out" (metric: Metric, way: Way, seed: u64) {
  set_time_limit(120s)
  var rng = random.new(seed)
  scene = leaving_out(edit rng, awkward_scene(edit rng))
  check_abandoning(way, metric, with_max_matches(scene, none))
}

test "abandoning changes nothing for a large template on a smooth grid, with many close places" {
  set_time_limit(120s)
  var rng = random.new(1)
  offset = each(0.0, 1e9)
  grid = List.filled_by(
    24,
    y => List.filled_by(
      60,
      x => offset + (F64(x) / 3.0).sin() * (F64(y) / 4.0).cos() + 0.01 * rng.float(),
    ),
  )
  pattern = grid[5..17].map(row => copy row[20..33])
  ignore = pattern.map(row => row.map(_ => rng.chance(0.1)))
  check_abandoning(each(Way.all), each(Metric.all), Scene {
    grid,
    pattern,
    ignore,
    options: Options { max_overlap_percent: 50 },
  })
}

test "the template's masked cells change nothing" (metric: Metric, seed: u64) {
  set_time_limit(120s)
  var rng = random.new(seed)
  check_masking(each(Way.all), metric, awkward_scene(edit rng), edit rng)
}

test "masked cells change nothing when places may be partly seen" (
  metric: Metric,
  way: Way,
  seed: u64,
) {
  set_time_limit(120s)
  var rng = random.new(seed)
  check_masking(way, metric, partly_seen(edit rng, awkward_scene(edit rng)), edit rng)
}

fn check_masking(way: Way, metric: Metric, scene: Scene, edit rng: Rng) {
  var changed = copy scene
  for y, row in scene.ignore {
    for x, is_masked in row {
      if is_masked {
        changed.pattern[y][x] = odd_values[rng.below(odd_values.size)]
      }
    }
  }

  expect way.find(metric, changed) == way.find(metric, scene)
}

test "only the cells that a match compares affect it" (metric: Metric, seed: u64) {
  set_time_limit(120s)
  var rng = random.new(seed)
  (scene, way) = (awkward_scene(edit rng), each(Way.all))
  best = way.find(metric, with_max_matches(scene, 1)).first() else return
  placement = model.placements(scene, metric is :mismatches).first_where(placement => {
    placement.area == best.area and placement.orientation == best.orientation
  }) else panic("a match is a placement")

  // Every other cell is spoiled, including those under the mask. A hunt gives way at once if the
  // grid is mostly odd values, so they're also shuffled instead.
  var changed = copy scene
  others = if each(true, false) { copy odd_values[..] } else { scene.grid.flat_map(row => row) }
  changed.grid = scene.grid.map(row => row.map(_ => others[rng.below(others.size)]))
  for pair in placement.pairs { changed.grid[pair.cell.y][pair.cell.x] = pair.found }
  changed.options = Options { orientations: [best.orientation], max_overlap_percent: 100 }
  expect way.find(metric, changed, best.score).has(best)
}

test "brightness and contrast don't change a search by correlation" (seed: u64) {
  set_time_limit(120s)
  var rng = random.new(seed)
  (scene, way) = (any_scene(edit rng), each(Way.all))
  (gain, offset) = (F64(1 + rng.below(1000)), F64(rng.between(-1_000_000, 1_000_000)))
  brighter = Scene { ..scene, grid: scene.grid.map(row => row.map(value => value * gain + offset)) }
  expect way.find(:correlation, brighter, 0.5) == way.find(:correlation, scene, 0.5)
}

// Moves a match's corner and differences, and drops its area, which depends on the grid's edges.
fn shifted(found: Match, across: Size, down: Size) -> Match {
  Match {
    ..found,
    area: Rect { x: 0, y: 0, width: 0, height: 0 },
    corner: Corner { x: found.corner.x + across, y: found.corner.y + down },
    differences: found.differences.map(cell => {
      Difference { ..cell, x: cell.x + across, y: cell.y + down }
    }),
  }
}

test "surrounding a grid with NaNs only shifts what's found" (way: Way, seed: u64) {
  set_time_limit(120s)
  var rng = random.new(seed)
  scene = partly_seen(edit rng, awkward_scene(edit rng))
  (left, top) = (rng.below(20), rng.below(6))
  width = left + scene.grid[0].size + rng.below(20)
  grid = List.filled_by(top + scene.grid.size + rng.below(6), y => {
    List.filled_by(width, x => scene.grid.get(y - top)?.get(x - left) else F64.nan())
  })

  metric = each(Metric.squared_difference, :correlation)
  expect way.find(metric, Scene { ..scene, grid }).map(found => shifted(found, 0, 0))
    == way.find(metric, scene).map(found => shifted(found, left, top))
}

test "a place that's fully seen scores as it does without the option, even if it overhangs" (
  metric: Metric,
  seed: u64,
) {
  set_time_limit(120s)
  var rng = random.new(seed)
  var scene = awkward_scene(edit rng)
  scene.options = Options { orientations: [:upright], max_overlap_percent: 100 }
  expected = Way.as_called.find(metric, scene).map(found => shifted(found, 0, 0))

  // This masked margin hangs over the bottom edge wherever the template lies.
  for _ in scene.grid {
    scene.pattern.push(scene.pattern[0])
    scene.ignore.push(scene.ignore[0].map(_ => true))
  }

  scene.options.min_seen_percent = 100
  overhanging = Way.as_called.find(metric, scene).map(found => shifted(found, 0, 0))
  expect expected.all(found => overhanging.has(found))
}

// With any overlap allowed and nothing masked, only a match at the very same place suppresses.
fn check_leaving_out(way: Way, metric: Metric, take scene: Scene) {
  scene.ignore = scene.ignore.map(row => row.map(_ => false))
  scene.options = Options { ..scene.options, max_matches: none, max_overlap_percent: 100 }
  all = way.find(metric, Scene { ..scene, options: Options { ..scene.options, leave_out: [] } })
  expect way.find(metric, scene)
    == all.filter(found => not model.is_left_out(model.outline_of(scene, found), scene.options))
}

test "leaving places out changes nothing about the others" (metric: Metric, way: Way, seed: u64) {
  set_time_limit(120s)
  var rng = random.new(seed)
  check_leaving_out(way, metric, leaving_out(edit rng, awkward_scene(edit rng)))
}

test "leaving a place out changes no other near where a wide grid is split into jobs" {
  set_time_limit(120s)
  var rng = random.new(1)
  cell = Rect { x: each(250..275), y: 0, width: 1, height: 1 }
  check_leaving_out(:as_called, each(Metric.mismatches, :squared_difference), Scene {
    grid: List.filled_by(1, _ => List.filled_by(280, _ => F64(rng.below(3)))),
    pattern: [[0.0, 1.0, 2.0], [1.0, 1.0, 0.0]],
    ignore: List.filled(2, List.filled(3, false)),
    options: Options {
      orientations: [:upright, :turned_90],
      min_seen_percent: 1,
      leave_out: [cell],
    },
  })
}

test "the rules hold in a grid that's large enough for the public searches to hunt in" {
  set_time_limit(120s)
  (scene, metric) = (large_scene(), each(Metric.squared_difference, :correlation))
  found = Way.as_called.find(metric, scene)
  expect found.size == 4 and found[0].area == Rect { x: 50, y: 30, width: 24, height: 24 }
  expect found == Way.plain.find(metric, scene)
  expect Way.as_called.find(metric, with_max_matches(scene, none), found[3].score) == found

  var spoiled = copy scene
  for y, row in scene.ignore {
    for x, is_masked in row {
      odd = odd_values[(x + y) % odd_values.size]
      if is_masked {
        (spoiled.pattern[y][x], spoiled.grid[30 + y][50 + x]) = (odd, odd)
      }
    }
  }

  expect Way.as_called.find(metric, spoiled)[0] == found[0]
  if metric is :correlation {
    brighter = scene.grid.map(row => row.map(value => 37.0 * value - 1e6))
    expect Way.as_called.find(metric, Scene { ..scene, grid: brighter }) == found
  }
}
