import random
import ../template { Template }
import ../numbers/gauge { Metric }
import ../numbers/samples { Sample, close_sample, random_sample, spare }
import ./lead { within }

// Returns the bound and the true distance of each placement that has one.
fn bounds_at(sample: Sample, x: Int, y: Int, orientation: Orientation) -> List<(F64, F64)> {
  gauge = Gauge.new(sample.metric, sample.grid, sample.template) else return []
  (width, height) = orientation.size_of(gauge.mask.width, gauge.mask.height)
  open = within(x, y, sample.grid.width - width + 1, sample.grid.height - height + 1)
  if open == 0 { return [] }
  var lead = Lead { rank: 0, x: i32(x), y: i32(y), open, orientation }, window = List<F32>()
  bounds = Closeup.new(gauge, orientation).distances(gauge, sample.grid, edit lead, edit window)

  var pairs = List<(F64, F64)>()
  for k in 0..16 {
    if (open >> k) & 1 == 0 { continue }
    distance = sample.distance(gauge, x + k % 4, y + k / 4, orientation) else continue
    pairs.push((if (lead.open >> k) & 1 == 1 { F64(bounds[k]) } else { F64.infinity() }, distance))
  }

  pairs
}

test "no placement is closer than its bound" (seed: u64) {
  set_time_limit(120s)
  var rng = random.new(seed)
  sample = random_sample(edit rng, 1, [6, 20][rng.below(2)], 8)
  pairs = bounds_at(sample, rng.between(-3, 4), rng.between(-3, 4), Orientation.all[rng.below(8)])
  expect pairs.all(((bound, distance)) => bound <= distance)
}

test "on ordinary numbers the bounds are tight" {
  var rng = random.new(1)
  grid = Grid<F64>.filled_by(40, 40, (x, y) => 1e6 + F64(x + y) + 9.0 * rng.float())
  template = Template<F64>.new(Grid<F64>.filled_by(35, 18, (x, y) => grid.at(x, y)))
  pairs = bounds_at(Sample { metric: each(Metric.all), grid, template }, 1, 0, :mirrored_270)
  expect pairs.size == 16
  expect pairs.all(((bound, distance)) => 0.999 * distance < bound <= distance)
}

test "a flat placement is ruled out of a correlation, but not one that's nearly flat" {
  faint = each(0.0, 1e-24, 1e-60)
  grid = Grid<F64>.filled_by(9, 1, (x, _) => [0.0, faint, 0.0, 0.0, 0.0, 1.0, 2.0, 3.0, 4.0][x])
  template = Template<F64>.new(Grid<F64>.new(3, 1, [1.0, 2.0, 1.0]))
  gauge = Gauge.new(:correlation, grid, template) else panic("the numbers are ordinary")
  var lead = Lead { rank: 0, x: 0, y: 0, open: 15, orientation: :upright }, window = List<F32>()
  if faint > 0.0 { lead.open = 0b1100 }
  _ = Closeup.new(gauge, :upright).distances(gauge, grid, edit lead, edit window)
  expect lead.open == if faint > 0.0 { 0b1100 } else { 0b1000 }
}

fn spare_at_copy(metric: Metric, size: Size) -> F64 {
  sample = close_sample(metric, size, 0.1)
  gauge = Gauge.new(metric, sample.grid, sample.template) else panic("the numbers are ordinary")
  (bound, distance) = bounds_at(sample, 4, 4, :upright)[0]
  spare(gauge, F32(bound), distance)
}

test "a closeup's doubts leave room to spare below a close placement's distance" {
  expect spare_at_copy(:squares, 5) > 250.0 and spare_at_copy(:squares, 90) > 440.0
  expect spare_at_copy(:correlation, 5) > 195.0 and spare_at_copy(:correlation, 90) > 650.0
}

test "a copy that's so faint that its squares underflow isn't put off" {
  unit = F64(1).ldexp(each(-90..-50))
  faint = [0.0, 7.0, 1.0, 3.0, 6.0]
  cells = faint.map(level => level * unit) + List.filled_by(30, i => F64(i % 2))
  template = Template<F64>.new(Grid<F64>.new(5, 1, copy faint[..]))
  sample = Sample { metric: :correlation, grid: Grid<F64>.new(35, 1, cells), template }
  expect bounds_at(sample, 0, 0, :upright)[0].0 == 0.0
}

test "a square that underflows and is rounded up doesn't raise a bound" {
  unit = 1.3 * F64(1).ldexp(each(-80..-60))
  grid = Grid<F64>.filled_by(35, 1, (x, _) => if x < 5 { unit } else { F64(x % 2) })
  template = Template<F64>.new(Grid<F64>.new(2, 1, [0.0, 0.0]))
  (bound, distance) = bounds_at(Sample { metric: :squares, grid, template }, 0, 0, :upright)[0]
  expect bound <= distance
}
