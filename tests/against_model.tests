import patches { Options, find_by_mismatches, find_by_squared_difference }
import random
import ./model
import ./scenes { grid_of, random_scene, template_of }

test "a search by mismatches agrees with the plain one" (seed: u64) {
  set_time_limit(120s)
  var rng = random.new(seed)
  scene = random_scene(edit rng)
  limit = rng.below(9)
  matches = find_by_mismatches(grid_of(scene), template_of(scene), limit, scene.options)
  expect matches == model.by_mismatches(scene, limit)
}

test "a search by squared difference agrees with the plain one" (seed: u64) {
  set_time_limit(120s)
  var rng = random.new(seed)
  scene = random_scene(edit rng)
  limit = if rng.chance(0.3) { F64.infinity() } else { F64(rng.below(60)) }
  tolerance = F64(rng.below(3))
  matches =
    find_by_squared_difference(grid_of(scene), template_of(scene), limit, scene.options, tolerance)
  expect matches == model.by_squared_difference(scene, limit, tolerance)
}

test "a qualifying placement is reported, or overlaps a match that's as good" (seed: u64) {
  set_time_limit(120s)
  var rng = random.new(seed)
  scene = random_scene(edit rng)
  limit = rng.below(9)
  options = Options { ..scene.options, max_matches: none }
  matches = find_by_mismatches(grid_of(scene), template_of(scene), limit, options)
  expect model.ranked_by_mismatches(scene, limit).all(scored => {
    matches.any(found => {
      found.score <= scored.score and model.shared_cells(found.area, scored.placement.area) > 0
    })
  })
}
