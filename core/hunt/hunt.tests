import random { Rng }
import ../grid { Rect }
import ../template { Template }
import ../terms { Options }
import ../../tests/scenes
import ../numbers/number_route { Settings }
import ../numbers/numbers { extremes_first }
import ../numbers/samples { dogged, hunting, impatient, plain_only }
import ../numbers/squared_difference { Squares }
import ../numbers/trials { Trial }

// Returns none if a hunt couldn't begin.
fn random_trial(edit rng: Rng, metric: Metric) -> Trial? {
  (least, most, spare) = [(1, 4, 40), (2, 10, 10), (11, 22, 12)][rng.below(3)]
  trial = try Trial.draw(edit rng, metric, least, most, spare)
  if Gauge.new(metric, trial.grid, trial.template) is none { none } else { trial }
}

fn check_dogged_hunt(metric: Metric, seed: u64) {
  var rng = random.new(seed)
  var trial = random_trial(edit rng, metric) else return
  for _ in 0..2 {
    found = trial.run(:hunt(dogged(edit rng))) else panic("a dogged hunt doesn't give up")
    expect trial.run(:plain) == found

    // A limit that equals a score is the likeliest to be misjudged.
    trial.max_cost = (rng.choice(found) else return).cost
  }
}

// Each score has its own drawn tests, since with `each` they'd share one test's runs.
test "a hunt by squared difference finds what the plain search does" (seed: u64) {
  set_time_limit(120s)
  check_dogged_hunt(:squares, seed)
}

test "a hunt by correlation finds what the plain search does" (seed: u64) {
  set_time_limit(120s)
  check_dogged_hunt(:correlation, seed)
}

// Returns whether the hunt handed over, or none if it never began.
fn check_impatient_hunt(metric: Metric, seed: u64) -> Bool? {
  var rng = random.new(seed)
  trial = try random_trial(edit rng, metric)
  effort = impatient(edit rng)
  expect trial.matches(hunting(effort)) == trial.matches(plain_only)
  trial.run(:hunt(effort)) is none
}

test "a hunt by squared difference that hands over changes nothing" (seed: u64) {
  set_time_limit(120s)
  _ = check_impatient_hunt(:squares, seed)
}

test "a hunt by correlation that hands over changes nothing" (seed: u64) {
  set_time_limit(120s)
  _ = check_impatient_hunt(:correlation, seed)
}

test "impatient hunts often do hand over, and often don't" {
  set_time_limit(120s)
  metric = each(Metric.all)
  outcomes = List.filled_by(40, seed => check_impatient_hunt(metric, u64(seed)))
  expect outcomes.count(each => each == true) >= 8 and outcomes.count(each => each == false) >= 8
}

test "the large scene of the tests of the rules is hunted to its end" {
  scene = scenes.large_scene()
  (grid, template) = (scenes.grid_of(scene), scenes.template_of(scene))
  trial = Trial { metric: each(Metric.all), grid, template, options: scene.options }
  expect trial.run(:hunt(Effort {}))?.size == 4
}

fn best_four_squares(grid: Grid<F64>, template: Template<F64>) -> Trial {
  Trial { metric: :squares, grid, template, options: Options { max_matches: 4 } }
}

test "a hunt isn't put off by masses of ties that are left out" {
  set_time_limit(120s)
  var rng = random.new(1)
  grid = Grid<F64>.filled_by(160, 100, (x, _) => if x < 100 { 0.5 } else { 9.0 * rng.float() })
  template = Template<F64>.new(Grid<F64>.filled_by(24, 24, (_, _) => rng.float()))
  var trial = best_four_squares(grid, template)
  expect trial.run(:hunt(Effort {})) is none
  trial.options.leave_out = [Rect { x: 0, y: 0, width: 100, height: 100 }]
  expect trial.run(:hunt(Effort {}))?.size == 4
}

test "a hunt that meets masses of ties after its first match hands over, and loses nothing" {
  set_time_limit(120s)
  pattern = Grid<F64>.filled_by(16, 16, (x, y) => F64((x * x + 3 * y) % 7))
  grid = Grid<F64>.filled_by(140, 130, (x, y) => {
    if x >= 124 and y >= 114 {
      pattern.at(x - 124, y - 114)
    } else if x >= 100 and y >= 90 {
      50.0
    } else {
      3.0
    }
  })

  trial = best_four_squares(grid, Template<F64>.new(pattern))
  expect trial.run(:hunt(Effort {})) is none
  expect trial.matches(Settings {}).map(found => (found.area.x, found.area.y))
    == [(124, 114), (0, 0), (16, 0), (32, 0)]
}

test "a hunt whose bounds turn out to be wrong hands over, however patient it is" {
  var rng = random.new(1)
  grid = Grid<F64>.filled_by(60, 8, (x, _) => F64(x) + rng.float())
  template = Template<F64>.new(grid.crop(Rect { x: 0, y: 0, width: 4, height: 4 }))
  trial = Trial { metric: :squares, grid, template, options: Options {}, max_cost: 1e9 }

  // The bounds say that the left is the best. A scorer that wants brighter cells prefers the right.
  brighter = each(0.0, 55.0)
  scorer = Squares { values: extremes_first(template).map(cell => cell.value + brighter) }
  found = trial.run_with(scorer, :hunt(Effort { patience: 1 << 40 }))
  expect (found is none) == (brighter > 0.0)
}

// The template is noise with one tall spike. The grid has other noise, and a few such spikes.
fn check_spiked_hunt(seed: u64, spike: F64) {
  var rng = random.new(seed)
  at = (rng.below(11), rng.below(11))
  pattern = Grid<F64>.filled_by(11, 11, (x, y) => if (x, y) == at { spike } else { rng.float() })
  grid = Grid<F64>.filled_by(44, 22, (x, y) => {
    if x % 11 == 10 and y == 10 { spike } else { rng.float() }
  })

  (template, options) = (Template<F64>.new(pattern), Options { orientations: [:upright] })
  var trial = Trial { metric: :correlation, grid, template, options, max_cost: -0.9 }
  trial.max_cost = -trial.matches(plain_only)[0].score
  in_blocks = hunting(Effort { patience: 1 << 40, block_cycles: 1e12 })
  expect trial.matches(in_blocks) == trial.matches(plain_only)
}

test "a hunt in blocks finds a place whose correlation is only 1 once it's rounded" {
  check_spiked_hunt(2, 1e7)
}

// The taller the spike, the less the rest of the template counts, until rounding hides it.
test "a hunt in blocks finds what the plain search does, however little they show" (seed: u64) {
  set_time_limit(120s)
  check_spiked_hunt(seed, F64(10).pow(2.0 + F64(seed % 12) / 2.0))
}
