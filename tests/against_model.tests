import patches {
  Match, Options, find_by_correlation, find_by_mismatches, find_by_squared_difference,
}
import random
import ./model { Scene }
import ./scenes { grid_of, random_scene, template_of }

test "a search by mismatches agrees with the plain one" (seed: u64) {
  set_time_limit(120s)
  var rng = random.new(seed)
  scene = random_scene(edit rng)
  limit = rng.below(9)
  matches = find_by_mismatches(grid_of(scene), template_of(scene), limit, scene.options)
  expect matches == model.by_mismatches(scene, limit)
}

test "a search by squared difference agrees with the plain one" (seed: u64) {
  set_time_limit(120s)
  var rng = random.new(seed)
  scene = random_scene(edit rng)
  limit = if rng.chance(0.3) { F64.infinity() } else { F64(rng.below(60)) }
  tolerance = F64(rng.below(3))
  matches =
    find_by_squared_difference(grid_of(scene), template_of(scene), limit, scene.options, tolerance)
  expect matches == model.by_squared_difference(scene, limit, tolerance)
}

fn check_correlation(scene: Scene, limit: F64) {
  (grid, template) = (grid_of(scene), template_of(scene))
  if model.has_flat_template(scene) {
    expect find_by_correlation(grid, template, limit, scene.options) fails :flat
    return
  }

  // The model doesn't list differences, and this tolerance hides them all.
  matches = find_by_correlation(grid, template, limit, scene.options, F64.infinity())
  expected = model.by_correlation(scene, limit)
  expect matches.size == expected.size
  for i, found in matches {
    expect found == Match { ..expected[i], score: found.score }

    // A correlation that's halfway between two 12-place numbers may be rounded to either.
    expect (found.score - expected[i].score).abs() <= 0.501e-12
  }
}

test "a search by correlation agrees with the plain one" (seed: u64) {
  set_time_limit(120s)
  var rng = random.new(seed)
  scene = random_scene(edit rng)
  check_correlation(scene, [-1.0, -0.5, 0.0, 0.25, 0.5, 0.75, 0.9, 1.0][rng.below(8)])
}

test "a correlation that's halfway between two scores is rounded to one of them" {
  var rng = random.new(each(2717, 3635))
  check_correlation(random_scene(edit rng), -1.0)
}

test "a grid that's wide enough to be scanned in parallel agrees too" {
  set_time_limit(120s)
  var rng = random.new(1)
  scene = Scene {
    grid: List.filled_by(13, _ => List.filled_by(270, _ => F64(rng.below(2)))),
    pattern: List.filled_by(12, _ => List.filled_by(11, _ => F64(rng.below(2)))),
    ignore: List.filled(12, List.filled(11, false)),
    options: Options { max_matches: 5 },
  }

  matches = find_by_squared_difference(grid_of(scene), template_of(scene), 70.0, scene.options)
  expect matches.size == 5
  expect matches == model.by_squared_difference(scene, 70.0, 0.0)
}

test "a qualifying placement is reported, or overlaps a match that's as good" (seed: u64) {
  set_time_limit(120s)
  var rng = random.new(seed)
  scene = random_scene(edit rng)
  limit = rng.below(9)
  options = Options { ..scene.options, max_matches: none }
  matches = find_by_mismatches(grid_of(scene), template_of(scene), limit, options)
  expect model.ranked_by_mismatches(scene, limit).all(scored => {
    matches.any(found => {
      found.score <= scored.score and model.shared_cells(found.area, scored.placement.area) > 0
    })
  })
}
