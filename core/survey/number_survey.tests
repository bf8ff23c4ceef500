import random
import ../numbers/trials { Trial }

// The public searches would hide a survey's mistake whenever its own checks made it give up.
fn check_survey(metric: Metric, seed: u64) {
  var rng = random.new(seed)
  (least, most, spare) = [(1, 4, 30), (2, 9, 8)][rng.below(2)]
  var trial = Trial.draw(edit rng, metric, least, most, spare) else return
  trial.options.min_seen_percent = if rng.chance(0.3) { none } else { rng.between(1, 100) }
  if Gauge.new(:squares, trial.grid, trial.template) is none { return }
  for _ in 0..2 {
    found = trial.run(:dogged_survey) else panic("a dogged survey doesn't give up")
    expect trial.run(:plain) == found
    trial.max_cost = (rng.choice(found) else return).cost
  }
}

test "a survey by squared difference finds what the plain search does" (seed: u64) {
  set_time_limit(120s)
  check_survey(:squares, seed)
}

test "a survey by correlation finds what the plain search does" (seed: u64) {
  set_time_limit(120s)
  check_survey(:correlation, seed)
}
