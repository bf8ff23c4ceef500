import patches { Options, find_by_correlation, find_by_squared_difference }
import random { Rng }
import ./model { Scene }
import ./scenes { any_scene, grid_of, leaving_out, partly_seen, random_scene, template_of }
import ./ways { Metric, Way }

test "a search by mismatches agrees with the model" (seed: u64) {
  set_time_limit(120s)
  var rng = random.new(seed)
  scene = any_scene(edit rng)
  limit = rng.below(9)
  check_mismatches(scene, limit)
}

test "a search by mismatches agrees with the model about partly seen places" (seed: u64) {
  set_time_limit(120s)
  var rng = random.new(seed)
  scene = partly_seen(edit rng, any_scene(edit rng))
  limit = rng.below(9)
  check_mismatches(scene, limit)
}

test "a search by mismatches agrees with the model when places are left out" (seed: u64) {
  set_time_limit(120s)
  var rng = random.new(seed)
  scene = leaving_out(edit rng, any_scene(edit rng))
  limit = rng.below(9)
  check_mismatches(scene, limit)
}

fn check_mismatches(scene: Scene, limit: Size) {
  expected = model.by_mismatches(scene, limit)
  for way in [Way.as_called, :survey] {
    expect way.find(:mismatches, scene, F64(limit)) == expected
  }
}

test "a search by squared difference agrees with the model" (seed: u64) {
  set_time_limit(120s)
  var rng = random.new(seed)
  check_squared_difference(any_scene(edit rng), edit rng)
}

test "a search by squared difference agrees with the model about partly seen places" (seed: u64) {
  set_time_limit(120s)
  var rng = random.new(seed)
  check_squared_difference(partly_seen(edit rng, any_scene(edit rng)), edit rng)
}

test "a search by squared difference agrees with the model when places are left out" (seed: u64) {
  set_time_limit(120s)
  var rng = random.new(seed)
  check_squared_difference(leaving_out(edit rng, any_scene(edit rng)), edit rng)
}

fn check_squared_difference(scene: Scene, edit rng: Rng) {
  limit = if rng.chance(0.3) { F64.infinity() } else { F64(rng.below(60)) }
  tolerance = F64(rng.below(3))
  expected = model.by_squared_difference(scene, limit, tolerance)
  for way in Way.all {
    expect way.find(:squared_difference, scene, limit, tolerance) == expected
  }
}

fn check_correlation(scene: Scene, limit: F64, tolerance: F64) {
  if model.has_flat_template(scene) {
    expect find_by_correlation(grid_of(scene), template_of(scene), limit, scene.options) fails :flat
    return
  }

  matches = Way.as_called.find(:correlation, scene, limit, tolerance)
  expected = model.reported(model.ranked_by_correlation(scene, limit), scene.options)
  expect matches.size == expected.size
  for i, found in matches {
    placement = expected[i].placement
    expect (found.area, found.orientation) == (placement.area, placement.orientation)
    expect (model.outline_of(scene, found), found.seen) == (placement.outline, placement.pairs.size)
    expect model.are_left_by_a_fit(found.differences, placement.pairs, tolerance)

    // A correlation that's halfway between two 12-place numbers may be rounded to either.
    expect (found.score - expected[i].score).abs() <= 0.501e-12
  }

  for way in Way.all {
    expect way.find(:correlation, scene, limit, tolerance) == matches
  }
}

test "a search by correlation agrees with the model" (seed: u64) {
  set_time_limit(120s)
  var rng = random.new(seed)
  scene = any_scene(edit rng)
  limit = [-1.0, -0.5, 0.0, 0.25, 0.5, 0.75, 0.9, 1.0][rng.below(8)]
  check_correlation(scene, limit, [0.0, 0.0, 0.5, 1.0, 3.0, F64.infinity()][rng.below(6)])
}

test "a search by correlation agrees with the model about partly seen places" (seed: u64) {
  set_time_limit(120s)
  var rng = random.new(seed)
  scene = partly_seen(edit rng, any_scene(edit rng))
  limit = [-1.0, -0.5, 0.0, 0.25, 0.5, 0.75, 0.9, 1.0][rng.below(8)]
  check_correlation(scene, limit, [0.0, 0.0, 0.5, 1.0, 3.0, F64.infinity()][rng.below(6)])
}

test "a search by correlation agrees with the model when places are left out" (seed: u64) {
  set_time_limit(120s)
  var rng = random.new(seed)
  scene = leaving_out(edit rng, any_scene(edit rng))
  limit = [-1.0, -0.5, 0.0, 0.25, 0.5, 0.75, 0.9, 1.0][rng.below(8)]
  check_correlation(scene, limit, [0.0, 0.0, 0.5, 1.0, 3.0, F64.infinity()][rng.below(6)])
}

test "a correlation that's halfway between two scores is rounded to one of them" {
  var rng = random.new(each(2717, 3635))
  check_correlation(random_scene(edit rng), -1.0, 0.0)
}

test "rounding doesn't decide whether a fit from a background suits a cell" {
  set_time_limit(120s)
  var rng = random.new(u64(14_644_433_422_506_120_638))
  check_correlation(partly_seen(edit rng, any_scene(edit rng)), -1.0, 3.0)
}

test "a grid that's wide enough to be scanned in parallel gives what the model does" {
  set_time_limit(120s)
  var rng = random.new(1)
  scene = Scene {
    grid: List.filled_by(13, _ => List.filled_by(270, _ => F64(rng.below(2)))),
    pattern: List.filled_by(12, _ => List.filled_by(11, _ => F64(rng.below(2)))),
    ignore: List.filled(12, List.filled(11, false)),
    options: Options { max_matches: 5 },
  }

  matches = find_by_squared_difference(grid_of(scene), template_of(scene), 70.0, scene.options)
  expect matches.size == 5
  expect matches == model.by_squared_difference(scene, 70.0, 0.0)
}

test "a qualifying placement is reported, or overlaps a match that's as good" (
  metric: Metric,
  seed: u64,
) {
  set_time_limit(120s)
  var rng = random.new(seed)
  var scene = any_scene(edit rng)
  scene.options.max_matches = none
  limit = match metric {
    :mismatches => F64(rng.below(9))
    :squared_difference => F64(rng.below(60))
    :correlation => F64(rng.between(-4, 4)) / 4.0
  }

  qualifying = match metric {
    :mismatches => model.ranked_by_mismatches(scene, limit.to_int_clamped(0, 9))
    :squared_difference => model.ranked_by_squared_difference(scene, limit)
    :correlation => model.ranked_by_correlation(scene, limit)
  }

  for way in Way.all {
    matches = way.find(metric, scene, limit)
    expect qualifying.all(scored => {
      matches.any(found => {
        is_as_good = if metric is :correlation {
          found.score >= scored.score - 0.501e-12
        } else {
          found.score <= scored.score
        }

        is_as_good
          and model.shared_cells(model.outline_of(scene, found), scored.placement.outline) > 0
      })
    })
  }
}
