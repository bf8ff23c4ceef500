import patches { Options, find_by_mismatches }
import random
import ./model
import ./scenes { grid_of, random_scene, template_of }

test "a search by mismatches agrees with the plain one" (seed: u64) {
  set_time_limit(120s)
  var rng = random.new(seed)
  scene = random_scene(edit rng)
  limit = rng.below(9)
  matches = find_by_mismatches(grid_of(scene), template_of(scene), limit, scene.options)
  expect matches == model.by_mismatches(scene, limit)
}

test "a qualifying placement is reported, or overlaps a match that's as good" (seed: u64) {
  set_time_limit(120s)
  var rng = random.new(seed)
  scene = random_scene(edit rng)
  limit = rng.below(9)
  options = Options { ..scene.options, max_matches: none }
  matches = find_by_mismatches(grid_of(scene), template_of(scene), limit, options)
  expect model.ranked_by_mismatches(scene, limit).all(scored => {
    matches.any(found => {
      found.score <= scored.score and model.shared_cells(found.area, scored.placement.area) > 0
    })
  })
}
