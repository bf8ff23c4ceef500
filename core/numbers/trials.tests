// Runs a search over numbers in just one way, so that a test can tell whether that way gave up.

import random { Rng }
import ../grid { Grid }
import ../report { Match }
import ../suppression { Detection }
import ../template { Template }
import ../terms { Options, Terms }
import ../hunt/hunt { Effort }
import ../survey/number_survey
import ./correlation { Pearson }
import ./gauge { Metric }
import ./number_route { Settings }
import ./numbers { extremes_first }
import ./partial_numbers { PartialScorer }
import ./samples { plain_only, random_options, random_sample }
import ./scorer { Scoring }
import ./squared_difference { Squares }

// Unless `max_cost` is set, every placement that has a score qualifies.
pub data Trial {
  metric: Metric,
  grid: Grid<F64>,
  template: Template<F64>,
  options: Options,
  max_cost: F64? = none,
}

// Takes the sizes that `random_sample` does. Returns none if the metric refuses the template.
pub fn Trial.draw(edit rng: Rng, metric: Metric, least: Size, most: Size, spare: Size) -> Trial? {
  sample = random_sample(edit rng, least, most, spare)
  cells = sample.template.compared()
  if metric is :correlation and cells.all(cell => cell.value == cells[0].value) { return none }
  Trial { metric, grid: sample.grid, template: sample.template, options: random_options(edit rng) }
}

pub type Attempt = plain | hunt(Effort) | dogged_survey

// Returns none if it's given up.
pub fn Trial.run(self, attempt: Attempt) -> List<Detection>? {
  values = extremes_first(@template).map(cell => cell.value)
  match @metric {
    :squares => @run_with(Squares { values }, attempt)
    :correlation => @run_with(Pearson.new(values), attempt)
  }
}

pub fn Trial.run_with<S: PartialScorer>(self, scorer: S, attempt: Attempt) -> List<Detection>? {
  (cells, percent) = (extremes_first(@template), @options.min_seen_percent)
  scoring = Scoring { grid: @grid, template: @template, cells, scorer }
  terms = Terms.new(@grid, @template, @options, @limit())
  match attempt {
    :plain => number_route.detect(@metric, scoring, terms, percent, plain_only)
    :hunt(effort) => hunt.run(@metric, scoring, terms, effort)
    :dogged_survey => number_survey.run(@metric, scoring, terms, percent, least_patience: 1 << 40)
  }
}

// Runs the whole search, in which one way may hand over to another.
pub fn Trial.matches(self, settings: Settings) -> List<Match> {
  match @metric {
    :squares => squared_difference.find(@grid, @template, @limit(), @options, 0.0, settings)
    :correlation => correlation.find(@grid, @template, -@limit(), @options, 0.0, settings)
  }
}

fn Trial.limit(self) -> F64 {
  @max_cost else if @metric is :squares { F64.max_value() } else { 1.0 }
}
