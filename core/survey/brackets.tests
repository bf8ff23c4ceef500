import random
import ../report { Match }
import ../terms { Options, SeenPercent, Terms }
import ../numbers/correlation
import ../numbers/gauge { Gauge }
import ../numbers/samples { Sample, close_sample, plain_only, random_sample }
import ../numbers/squared_difference
import ./hints { Hint, no_hint }
import ./tiling { tilings_for }

// The key is a corner, and whether the template's width there is its upright one.
fn hints_for(sample: Sample, options: Options) -> Map<(Int, Int, Bool), Hint>? {
  Sample { metric, grid, template } = sample
  gauge = try Gauge.new(:squares, grid, template)
  share = Share.new(template.compared().size, options.min_seen_percent else 100)
  ruler = Ruler { origin: gauge.center, scale: gauge.scale }
  bracketing = Bracketing { metric, grid, template, ruler, share, max_cost: F64.max_value() }
  terms = Terms.new(grid, template, options, F64.max_value())
  var all = Map<(Int, Int, Bool), Hint>()
  for tiling in tilings_for(terms, options.min_seen_percent.map(_ => share.least)) {
    for segment in bracketing.segments(tiling) {
      for k, hint in segment.hints {
        all[(segment.x + k, segment.y, tiling.width == template.cells.width)] = hint
      }
    }
  }

  all
}

// Pairs the best placement of each size at each corner with its hint. Its score is made a cost.
fn with_hints(sample: Sample, percent: SeenPercent?) -> List<(Match, Hint)> {
  Sample { metric, grid, template } = sample
  options = Options { max_overlap_percent: 100, min_seen_percent: percent }
  hints = hints_for(sample, options) else return []
  matches = if metric is :squares {
    squared_difference.find(grid, template, F64.infinity(), options, F64.infinity(), plain_only)
  } else {
    correlation.find(grid, template, -1.0, options, F64.infinity(), plain_only)
      .map(found => Match { ..found, score: -found.score })
  }

  matches.map(found => {
    is_upright = template.frame_at(0, 0, found.orientation).width == template.cells.width
    (found, hints.get((found.corner.x, found.corner.y, is_upright)) else no_hint)
  })
}

test "no placement beats its hint, and the best at a corner is a contender" (seed: u64) {
  set_time_limit(120s)
  var rng = random.new(seed)
  sample = random_sample(edit rng, 1, 6, 9)
  percents: [SeenPercent?; 4] = [none, 1, 50, 100]
  core = sample.template.core()
  has_margin = core.width * core.height < sample.template.cells.cells.size
  for (found, hint) in with_hints(sample, percents[rng.below(4)]) {
    unseen = sample.template.compared().size - found.seen
    expect hint.contenders != 0
    expect hint.cost < found.score or (hint.cost == found.score and hint.unseen <= unseen)
    expect has_margin or (hint.contenders >> Int(found.orientation)) & 1 == 1
  }
}

test "hints are close to the truth, but leave room for rounding" {
  set_time_limit(120s)
  (metric, least, most) = each((Metric.squares, 2e-11, 1e-8), (Metric.correlation, 1.9e-12, 1e-9))
  spares =
    with_hints(close_sample(metric, 6, 0.1), 50).map(((found, hint)) => found.score - hint.cost)
  expect spares.all(spare => least < spare < most)
}

test "hints for squares of whole numbers are exact" {
  set_time_limit(120s)
  grid = Grid<F64>.filled_by(70, 4, (x, y) => F64((x * x + 7 * y) % 256))
  template = Template<F64>.new(Grid<F64>.filled_by(3, 3, (x, y) => F64(40 * x + y * y)))
  pairs = with_hints(Sample { metric: :squares, grid, template }, 30)
  expect pairs.all(((found, hint)) => hint.cost == found.score)
}

test "a placement that sees only a plateau, of the grid or of the template, has no hint" {
  rough = Grid<F64>.filled_by(9, 9, (x, y) => F64(x * x + 3 * y) / 7.0)
  holed = Grid<F64>.filled_by(9, 9, (x, y) => if (x + 2 * y) % 7 == 0 { F64.nan() } else { 0.1 })
  dot = Template<F64>.new(Grid<F64>.filled_by(5, 5, (x, y) => if (x, y) == (2, 2) {
    9.0
  } else {
    0.3
  }))

  (grid, count) = each((rough, 81), (holed, 0))
  hints = hints_for(
    Sample { metric: :correlation, grid, template: dot },
    Options { min_seen_percent: 10 },
  )
  expect hints?.count((_, hint) => hint.contenders != 0) == count
}
