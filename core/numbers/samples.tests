// Random searches over numbers, and a plain measure of their placements, for the tests of bounds.

import random { Rng }
import ../grid { Grid, Rect }
import ../orientation { Orientation }
import ../template { Template }
import ../terms { Options }
import ../hunt/hunt { Effort }
import ./gauge { Gauge, Metric, energy_of }
import ./number_route { Settings }
import ./rows { roundoff }

pub data Sample { metric: Metric, grid: Grid<F64>, template: Template<F64> }

const odd_values = [F64.nan(), F64.infinity(), -F64.max_value(), 1e30, 1e6, 1e-30, 5e-324, 0.0]

// The template is cut from the grid, and has sides in least..=most. The grid is up to `spare` cells
// larger. It's smooth, grainy or partly flat, at any offset and magnitude, and may have odd cells.
pub fn random_sample(edit rng: Rng, least: Size, most: Size, spare: Size) -> Sample {
  width = rng.between(least, most)
  height = if rng.chance(0.5) { width } else { rng.between(least, most) }
  (grain, ceiling) = ([0.0, 1e-4, 0.1, 3.0][rng.below(4)], [0.3, 9.0, 9.0][rng.below(3)])
  (gain, offset) = ([1.0, 1.0, 1e-80, 1e80][rng.below(4)], [0.0, -0.3, 1e3, 1e12][rng.below(4)])
  wave = 0.05 + 0.4 * rng.float()
  side = max(width, height)
  clean = Grid<F64>.filled_by(side + rng.below(spare), side + rng.below(spare), (x, y) => {
    level = (wave * F64(x) + (wave * F64(y)).cos()).sin() * (0.7 * wave * F64(y)).cos()
    (min(level + grain * rng.float(), ceiling) + offset) * gain
  })

  (x, y) = (rng.below(clean.width - width + 1), rng.below(clean.height - height + 1))
  pattern = clean.crop(Rect { x, y, width, height }) catch _ { panic("it fits") }
  (holes, is_round) = ([0.0, 0.0, 0.02, 0.5][rng.below(4)], rng.chance(0.3))
  ignore = Grid<Bool>.filled_by(width, height, (column, row) => {
    radius = (F64(2 * column + 1) / F64(width) - 1.0).hypot(F64(2 * row + 1) / F64(height) - 1.0)
    (column, row) != (width / 2, height / 2) and (rng.chance(holes) or (is_round and radius > 1.0))
  })

  template = Template<F64>.masked(pattern, ignore) catch _ { panic("its middle isn't masked") }
  values = template.compared().map(cell => cell.value)
  is_flat = values.all(value => value == values[0])
  spoiled = [0.0, 0.0, 0.002, 0.02][rng.below(4)]
  kinds = [1, odd_values.size][rng.below(2)]
  Sample {
    metric: if is_flat or rng.chance(0.5) { :squares } else { :correlation },
    grid: clean.map(value => if rng.chance(spoiled) {
      odd_values[rng.below(kinds)]
    } else {
      value
    }),
    template,
  }
}

pub fn random_options(edit rng: Rng) -> Options {
  Options {
    orientations: rng.sample(Orientation.all, [1, 3, 8][rng.below(3)]),
    max_matches: if rng.chance(0.4) { none } else { rng.below(12) },
    max_overlap_percent: [0, 0, 60, 100][rng.below(4)],
  }
}

// A hunt that never gives up. It leaves the blocks at once, late or never.
pub fn dogged(edit rng: Rng) -> Effort {
  Effort {
    patience: 1 << 40,
    costly: [0, 600][rng.below(2)],
    block_cycles: [0.0, 3e4, 1e12][rng.below(3)],
  }
}

// A hunt that may give up at any stage: for want of room for leads or guesses, or of patience
// for scores.
pub fn impatient(edit rng: Rng) -> Effort {
  Effort { ..dogged(edit rng), patience: [0, 1, 3, 10, 40][rng.below(5)] }
}

// Hunts in a grid of any size. A survey that takes over is just as patient.
pub fn hunting(effort: Effort) -> Settings {
  Settings { least_work: 0, survey_patience: effort.patience, hunt: effort }
}

// Neither hunts nor surveys.
pub const plain_only = Settings { least_work: 1 << 56, surveys_first: false }

// Returns a placement's distance, or none if it has no score.
pub fn Sample.distance(self, gauge: Gauge, x: Size, y: Size, orientation: Orientation) -> F64? {
  var wanted = List<F64>(), found = List<F64>()
  look = orientation.apply(@template.cells)
  for i, cell in look.cells {
    if cell is some(value) {
      wanted.push(value)
      found.push(@grid.at(x + i % look.width, y + i / look.width))
    }
  }

  if @metric is :correlation {
    (wanted, found) = (direction_of(wanted), direction_of(found))
  }

  var total = 0.0
  for i, value in wanted { total += (value - found[i]).powi(2) }
  if not total.is_finite() { return none }
  if @metric is :correlation { total / 2.0 } else { total * gauge.scale * gauge.scale }
}

// Gives the values a mean of 0 and a length of 1.
fn direction_of(values: [F64]) -> List<F64> {
  var reach = 0.0, mean = 0.0, energy = 0.0
  for value in values { reach = max(reach, (value - values[0]).abs()) }
  steps = values.map(value => (value - values[0]) / reach)
  for step in steps { mean += step / F64(steps.size) }
  for step in steps { energy += (step - mean).powi(2) }
  steps.map(step => (step - mean) / energy.sqrt())
}

// A grid of noise on a slope, with a template that's cut from (4, 4) and then blurred by `noise`.
pub fn close_sample(metric: Metric, size: Size, noise: F64) -> Sample {
  var rng = random.new(size)
  grid = Grid<F64>.filled_by(size + 12, size + 12, (x, y) => {
    (F64(x) / 5.0).sin() + (F64(y) / 3.0).cos() + rng.float()
  })

  pattern = Grid<F64>.filled_by(size, size, (x, y) => grid.at(4 + x, 4 + y) + noise * rng.float())
  Sample { metric, grid, template: Template<F64>.new(pattern) catch _ { panic("it has cells") } }
}

// How far a bound is below a distance, in roundoffs of the weights' energy. Real rounding seldom
// comes near a margin, so a test that only compared the two would pass with one that's too small.
// The tests ask for most of what's spare today instead.
pub fn spare(gauge: Gauge, bound: F32, distance: F64) -> F64 {
  (distance - F64(bound)) / (roundoff * energy_of(gauge.weights.cells))
}
