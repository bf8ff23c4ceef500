import random
import ../tests/scenes
import ./gauge { Gauge }
import ./samples { dogged, impatient, plain_only, random_options, random_sample }
import ./survey
import ./terms { SeenPercent }

test "a hunt finds what the plain search does" (seed: u64) {
  set_time_limit(120s)
  var rng = random.new(seed)
  (least, most, spare) = [(1, 4, 40), (2, 10, 10), (11, 22, 12)][rng.below(3)]
  sample = random_sample(edit rng, least, most, spare)
  (grid, template, options) = (sample.grid, sample.template, random_options(edit rng))
  cells = extremes_first(template)
  scale = Scale.of(cells.map(cell => cell.value))
  if scale.range == 0.0 or Gauge.new(:correlation, grid, template) is none { return }
  scorer = Pearson.new(Shape.of(cells.map(cell => scale.level(cell.value))))
  scoring = Scoring { grid, template, cells, scorer }
  var limit = 1.0
  for _ in 0..2 {
    terms = Terms.new(grid, template, options, limit)
    found = hunt.run(:correlation, scoring, terms, dogged(edit rng))
      else panic("a dogged hunt doesn't give up")
    expect found == plain_search.run(scoring, terms)

    // A limit that equals a score is the likeliest to be misjudged.
    limit = rng.choice(found)?.cost else return
  }
}

// Returns whether the hunt handed over, or none if it never began.
fn check_impatient_hunt(seed: u64) -> Bool? {
  var rng = random.new(seed)
  (least, most, spare) = [(1, 4, 40), (2, 10, 10), (11, 22, 12)][rng.below(3)]
  sample = random_sample(edit rng, least, most, spare)
  (grid, template, options) = (sample.grid, sample.template, random_options(edit rng))
  cells = extremes_first(template)
  scale = Scale.of(cells.map(cell => cell.value))
  if scale.range == 0.0 or Gauge.new(:correlation, grid, template) is none { return none }
  scorer = Pearson.new(Shape.of(cells.map(cell => scale.level(cell.value))))
  effort = impatient(edit rng)
  expect find(grid, template, -1.0, options, 0.0, effort)
    == find(grid, template, -1.0, options, 0.0, plain_only)

  terms = Terms.new(grid, template, options, 1.0)
  hunt.run(:correlation, Scoring { grid, template, cells, scorer }, terms, effort) is none
}

test "a hunt that hands over to the plain search changes nothing" (seed: u64) {
  set_time_limit(120s)
  _ = check_impatient_hunt(seed)
}

test "impatient hunts often do hand over, and often don't" {
  set_time_limit(120s)
  outcomes = List.filled_by(40, seed => check_impatient_hunt(u64(seed)))
  expect outcomes.count(each => each == true) >= 8 and outcomes.count(each => each == false) >= 8
}

test "the large scene of the tests of the rules is hunted to its end" {
  scene = scenes.large_scene()
  (grid, template) = (scenes.grid_of(scene), scenes.template_of(scene))
  cells = extremes_first(template)
  scale = Scale.of(cells.map(cell => cell.value))
  scorer = Pearson.new(Shape.of(cells.map(cell => scale.level(cell.value))))
  terms = Terms.new(grid, template, scene.options, 1.0)
  expect hunt.run(:correlation, Scoring { grid, template, cells, scorer }, terms, Effort {})?.size
    == 4
}

// The template is noise with one tall spike. The grid has other noise, and a few such spikes.
fn check_spiked_hunt(seed: u64, spike: F64) {
  var rng = random.new(seed)
  at = (rng.below(11), rng.below(11))
  pattern = Grid<F64>.filled_by(11, 11, (x, y) => if (x, y) == at { spike } else { rng.float() })
  grid = Grid<F64>.filled_by(44, 22, (x, y) => {
    if x % 11 == 10 and y == 10 { spike } else { rng.float() }
  })

  (template, options) = (Template<F64>.new(pattern), Options { orientations: [:upright] })
  in_blocks = Effort { least_work: 0, patience: 1 << 40, block_cycles: 1e12 }
  limit = find(grid, template, 0.9, options, 0.0, plain_only)[0].score
  expect find(grid, template, limit, options, 0.0, in_blocks)
    == find(grid, template, limit, options, 0.0, plain_only)
}

test "a hunt in blocks finds a place whose correlation is only 1 once it's rounded" {
  check_spiked_hunt(2, 1e7)
}

// The taller the spike, the less the rest of the template counts, until rounding hides it.
test "a hunt in blocks finds what the plain search does, however little they show" (seed: u64) {
  set_time_limit(120s)
  check_spiked_hunt(seed, F64(10).pow(2.0 + F64(seed % 12) / 2.0))
}

// The public searches would hide a survey's mistake whenever its own checks made it give up.
test "a survey finds what the plain searches do" (seed: u64) {
  set_time_limit(120s)
  var rng = random.new(seed)
  (least, most, spare) = [(1, 4, 30), (2, 9, 8)][rng.below(2)]
  sample = random_sample(edit rng, least, most, spare)
  (grid, template, options) = (sample.grid, sample.template, random_options(edit rng))
  percent: SeenPercent? = if rng.chance(0.3) { none } else { rng.between(1, 100) }
  cells = extremes_first(template)
  scale = Scale.of(cells.map(cell => cell.value))
  if scale.range == 0.0 or Gauge.new(:squares, grid, template) is none { return }
  scorer = Pearson.new(Shape.of(cells.map(cell => scale.level(cell.value))))
  scoring = Scoring { grid, template, cells, scorer }
  var limit = 1.0
  for _ in 0..2 {
    terms = Terms.new(grid, template, options, limit)
    found = survey.run(:correlation, scoring, terms, percent, dogged(edit rng))
      else panic("a dogged survey doesn't give up")
    expect found == partial_numbers.detect(:correlation, scoring, terms, percent, plain_only)
    limit = rng.choice(found)?.cost else return
  }
}
