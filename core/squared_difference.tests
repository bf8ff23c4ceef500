import random
import ../tests/scenes
import ./grid { Rect }
import ./gauge { Gauge }
import ./samples { dogged, impatient, plain_only, random_options, random_sample }
import ./survey
import ./terms { SeenPercent }

test "a hunt finds what the plain search does" (seed: u64) {
  set_time_limit(120s)
  var rng = random.new(seed)
  (least, most, spare) = [(1, 4, 40), (2, 10, 10), (11, 22, 12)][rng.below(3)]
  sample = random_sample(edit rng, least, most, spare)
  (grid, template, options) = (sample.grid, sample.template, random_options(edit rng))
  if Gauge.new(:squares, grid, template) is none { return }
  cells = extremes_first(template)
  scorer = Squares { values: cells.map(cell => cell.value) }
  scoring = Scoring { grid, template, cells, scorer }
  var limit = F64.max_value()
  for _ in 0..2 {
    terms = Terms.new(grid, template, options, limit)
    found = hunt.run(:squares, scoring, terms, dogged(edit rng))
      else panic("a dogged hunt doesn't give up")
    expect found == plain_search.run(scoring, terms)

    // A limit that equals a score is the likeliest to be misjudged.
    limit = rng.choice(found)?.cost else return
  }
}

// Returns whether the hunt handed over, or none if it never began.
fn check_impatient_hunt(seed: u64) -> Bool? {
  var rng = random.new(seed)
  (least, most, spare) = [(1, 4, 40), (2, 10, 10), (11, 22, 12)][rng.below(3)]
  sample = random_sample(edit rng, least, most, spare)
  (grid, template, options) = (sample.grid, sample.template, random_options(edit rng))
  cells = extremes_first(template)
  if Gauge.new(:squares, grid, template) is none { return none }
  scorer = Squares { values: cells.map(cell => cell.value) }
  effort = impatient(edit rng)
  expect find(grid, template, F64.infinity(), options, 0.0, effort)
    == find(grid, template, F64.infinity(), options, 0.0, plain_only)

  terms = Terms.new(grid, template, options, F64.max_value())
  hunt.run(:squares, Scoring { grid, template, cells, scorer }, terms, effort) is none
}

test "a hunt that hands over to the plain search changes nothing" (seed: u64) {
  set_time_limit(120s)
  _ = check_impatient_hunt(seed)
}

test "impatient hunts often do hand over, and often don't" {
  set_time_limit(120s)
  outcomes = List.filled_by(40, seed => check_impatient_hunt(u64(seed)))
  expect outcomes.count(each => each == true) >= 8 and outcomes.count(each => each == false) >= 8
}

fn usual_hunt(
  grid: Grid<F64>,
  template: Template<F64>,
  leave_out: [Rect] = [],
) -> List<Detection>? {
  cells = extremes_first(template)
  scorer = Squares { values: cells.map(cell => cell.value) }
  terms = Terms.new(grid, template, Options { max_matches: 4, leave_out }, F64.max_value())
  hunt.run(:squares, Scoring { grid, template, cells, scorer }, terms, Effort {})
}

test "the large scene of the tests of the rules is hunted to its end" {
  scene = scenes.large_scene()
  expect usual_hunt(scenes.grid_of(scene), scenes.template_of(scene))?.size == 4
}

test "a hunt isn't put off by masses of ties that are left out" {
  set_time_limit(120s)
  var rng = random.new(1)
  grid = Grid<F64>.filled_by(160, 100, (x, _) => if x < 100 { 0.5 } else { 9.0 * rng.float() })
  template = Template<F64>.new(Grid<F64>.filled_by(24, 24, (_, _) => rng.float()))
  expect usual_hunt(grid, template) is none
  expect usual_hunt(grid, template, [Rect { x: 0, y: 0, width: 100, height: 100 }])?.size == 4
}

test "a hunt that meets masses of ties after its first match hands over, and loses nothing" {
  set_time_limit(120s)
  pattern = Grid<F64>.filled_by(16, 16, (x, y) => F64((x * x + 3 * y) % 7))
  grid = Grid<F64>.filled_by(140, 130, (x, y) => {
    if x >= 124 and y >= 114 {
      pattern.at(x - 124, y - 114)
    } else if x >= 100 and y >= 90 {
      50.0
    } else {
      3.0
    }
  })

  template = Template<F64>.new(pattern)
  expect usual_hunt(grid, template) is none
  matches = find(grid, template, F64.infinity(), Options { max_matches: 4 }, 0.0)
  expect matches.map(found => (found.area.x, found.area.y))
    == [(124, 114), (0, 0), (16, 0), (32, 0)]
}

test "a hunt whose bounds turn out to be wrong hands over, however patient it is" {
  var rng = random.new(1)
  grid = Grid<F64>.filled_by(60, 8, (x, _) => F64(x) + rng.float())
  template = Template<F64>.new(grid.crop(Rect { x: 0, y: 0, width: 4, height: 4 }))
  (cells, terms) = (extremes_first(template), Terms.new(grid, template, Options {}, 1e9))

  // The bounds say that the left is the best. A scorer that wants brighter cells prefers the right.
  brighter = each(0.0, 55.0)
  scorer = Squares { values: cells.map(cell => cell.value + brighter) }
  effort = Effort { least_work: 0, patience: 1 << 40 }
  found = hunt.run(:squares, Scoring { grid, template, cells, scorer }, terms, effort)
  expect (found is none) == (brighter > 0.0)
}

// The public searches would hide a survey's mistake whenever its own checks made it give up.
test "a survey finds what the plain searches do" (seed: u64) {
  set_time_limit(120s)
  var rng = random.new(seed)
  (least, most, spare) = [(1, 4, 30), (2, 9, 8)][rng.below(2)]
  sample = random_sample(edit rng, least, most, spare)
  (grid, template, options) = (sample.grid, sample.template, random_options(edit rng))
  percent: SeenPercent? = if rng.chance(0.3) { none } else { rng.between(1, 100) }
  if Gauge.new(:squares, grid, template) is none { return }
  cells = extremes_first(template)
  scorer = Squares { values: cells.map(cell => cell.value) }
  scoring = Scoring { grid, template, cells, scorer }
  var limit = F64.max_value()
  for _ in 0..2 {
    terms = Terms.new(grid, template, options, limit)
    found = survey.run(:squares, scoring, terms, percent, dogged(edit rng))
      else panic("a dogged survey doesn't give up")
    expect found == partial_numbers.detect(:squares, scoring, terms, percent, plain_only)
    limit = rng.choice(found)?.cost else return
  }
}
