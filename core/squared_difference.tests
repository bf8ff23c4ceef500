import random
import ./samples { dogged, random_options, random_sample }

test "a hunt finds what the plain search does" (seed: u64) {
  set_time_limit(120s)
  var rng = random.new(seed)
  sample = random_sample(edit rng, 1, [4, 10][rng.below(2)], [10, 10, 40][rng.below(3)])
  (grid, template, options) = (sample.grid, sample.template, random_options(edit rng))
  cells = extremes_first(template)
  var limit = F64.max_value()
  for _ in 0..2 {
    found = quick_detections(grid, template, cells, options, limit, dogged) else return
    expect found == plain_detections(grid, template, cells, options, limit)

    // A limit that equals a score is the likeliest to be misjudged.
    limit = rng.choice(found)?.cost else return
  }
}
