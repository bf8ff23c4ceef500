import random
import ./gauge { Gauge }
import ./samples { dogged, random_options, random_sample }

test "a hunt finds what the plain search does" (seed: u64) {
  set_time_limit(120s)
  var rng = random.new(seed)
  (least, most, spare) = [(1, 4, 40), (2, 10, 10), (11, 22, 12)][rng.below(3)]
  sample = random_sample(edit rng, least, most, spare)
  (grid, template, options) = (sample.grid, sample.template, random_options(edit rng))
  if Gauge.new(:squares, grid, template) is none { return }
  cells = extremes_first(template)
  scorer = Squares { values: cells.map(cell => cell.value) }
  scoring = Scoring { grid, template, cells, scorer }
  var limit = F64.max_value()
  for _ in 0..2 {
    terms = Terms.new(grid, template, options, limit)
    found = hunt.run(:squares, scoring, terms, dogged(edit rng))
      else panic("a dogged hunt doesn't give up")
    expect found == search.run(scoring, terms)

    // A limit that equals a score is the likeliest to be misjudged.
    limit = rng.choice(found)?.cost else return
  }
}
