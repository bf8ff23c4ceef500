import random
import ../template { Template }
import ../numbers/gauge
import ../numbers/samples { Sample, close_sample, spare }

// Tightens the upright lead that has just the placement at (4, 4), and returns its bound.
fn bound_of(sample: Sample, gauge: Gauge) -> F32 {
  blocks = Blocks.of(sample.grid)
  var sketch = Sketch.new(gauge) else panic("the template has blocks")
  expect sketch.allow_for(blocks)
  var lead = Lead { rank: 0, x: 1, y: 1, open: 1 << 15, orientation: :upright }
  var window = List<F32>()
  sketch.tighten(blocks, edit lead, F32.infinity(), edit window)
  most_distance(lead.rank)
}

fn spare_at_copy(metric: Metric, size: Size) -> F64 {
  sample = close_sample(metric, size, 0.3)
  gauge = Gauge.new(metric, sample.grid, sample.template) else panic("the numbers are ordinary")
  across = size / side
  var wanted = List.filled(across * across, 0.0), found = copy wanted
  for y in 0..side * across {
    for x in 0..side * across {
      at = y / side * across + x / side
      wanted[at] += gauge.weights.at(x, y) / 4.0
      found[at] += (sample.grid.at(4 + x, 4 + y) - gauge.center) * gauge.scale / 4.0
    }
  }

  if metric is :correlation {
    (wanted, found) =
      (wanted.map(each => each - mean_of(wanted)), found.map(each => each - mean_of(found)))
  }

  var product = 0.0
  for i, each in wanted { product += each * found[i] }
  distance = if metric is :squares {
    energy_of(wanted) + energy_of(found) - 2.0 * product
  } else {
    1.0 - (1.0 - energy_of(wanted) + product * product / energy_of(found)).sqrt()
  }

  spare(gauge, bound_of(sample, gauge), distance)
}

test "the doubts leave room to spare below the distance between the blocks" {
  expect spare_at_copy(:squares, 11) > 27.0 and spare_at_copy(:squares, 99) > 380.0
  expect spare_at_copy(:correlation, 11) > 33.0 and spare_at_copy(:correlation, 99) > 740.0
}

test "a leeway covers blocks that are each off by the whole blur" {
  sample = close_sample(:squares, 19, 0.0)
  gauge = Gauge.new(:squares, sample.grid, sample.template) else panic("the numbers are ordinary")
  var sketch = Sketch.new(gauge) else panic("the template has blocks")
  expect sketch.allow_for(Blocks { ..Blocks.of(sample.grid), blur: 1e-8 / gauge.scale })
  off = 1e-8 * F64(sketch.count).sqrt()
  expect sketch.lengths.all(length => F64(sketch.leeway.product_doubt) >= off * F64(length))
  for power in 0..40 {
    length = off.ldexp(power)
    expect length * length * (1.0 - 2.0 * roundoff) - F64(sketch.leeway.square_doubt)
      <= (length - off).powi(2)
  }
}

test "a copy that's so faint that the blocks' sums blur it isn't put off" {
  var rng = random.new(1)
  unit = F64(1).ldexp(each(-52..-20))
  pattern = Grid<F64>.filled_by(19, 19, (_, _) => F64(rng.below(4)))
  grid = Grid<F64>.filled_by(80, 80, (x, y) => {
    if 4 <= x < 23 and 4 <= y < 23 { 1.0 + unit * pattern.at(x - 4, y - 4) } else { rng.float() }
  })

  sample = Sample { metric: :correlation, grid, template: Template<F64>.new(pattern) }
  gauge = Gauge.new(:correlation, grid, sample.template) else panic("the numbers are ordinary")
  expect bound_of(sample, gauge) == 0.0
}

test "a leeway has 50 roundoffs to spare around its phases" {
  // Each phase is the mean, plus or minus something of length 0.5 that's at right angles to it.
  var blocks = [[0.6; lanes], [0.8; lanes]]
  for k in 0..lanes {
    sign = if k % 2 == 0 { 1.0 } else { -1.0 }
    (blocks[0][k], blocks[1][k]) = (0.6 + 0.4 * sign, 0.8 - 0.3 * sign)
  }

  (along, across) = spread_about([0.6, 0.8], blocks, each(Metric.all))
  expect 0.999 < F64(along) < 1.0 - 50.0 * roundoff
  expect 0.5 + 50.0 * roundoff < F64(across) < 0.501
}

test "loosening errs toward 0, and undoing it errs the other way" {
  var rng = random.new(1)
  metric = each(Metric.all)
  for _ in 0..2000 {
    leeway = Leeway {
      spare_columns: 0,
      spare_rows: 0,
      along: F32(0.5 + rng.float() / 2.0),
      across: F32(rng.float() * [1e-4, 0.1][rng.below(2)]),
      product_doubt: 0.0,
      square_doubt: 0.0,
    }

    (along, across, energy) = (F64(leeway.along), F64(leeway.across), F32(0.5 + rng.float()))
    misfit = energy * F32(0.1 + 0.8 * rng.float())
    part = F64(misfit) / F64(energy)
    length = if metric is :squares {
      F64(misfit).sqrt() - across
    } else {
      along * part.sqrt() - across * (1.0 - part).sqrt()
    }

    loosened = leeway.loosen(metric, energy, row_of(_ => misfit))[0]
    expect F64(loosened) <= max(length, 0.0).powi(2)
    expect leeway.most_before_loosening(metric, energy, loosened) >= misfit
  }
}
