// Each step of a bound, against the same step in double precision.

import random { Rng }

// The sums over a placement. The cells are like the weights, or far weaker, or far stronger.
data Sums { count: F64, energy: F64, total: F64, squares: F64, product: F64 }

fn random_sums(edit rng: Rng, metric: Metric) -> Sums {
  var weights = List.filled_by(3 + rng.below(9), _ => rng.float() - 0.5)
  if metric is :correlation {
    mean = mean_of(weights)
    length = energy_of(weights.map(weight => weight - mean)).sqrt()
    weights = weights.map(weight => (weight - mean) / length)
  }

  (gain, noise) = ([1e-3, 1.0, 1e3][rng.below(3)], [0.0, 1e-2, 1.0][rng.below(3)])
  cells = weights.map(weight => gain * (weight + noise * rng.float()))
  var product = 0.0
  for i, cell in cells { product += cell * weights[i] }
  Sums {
    count: F64(cells.size),
    energy: energy_of(weights),
    total: cells.sum(),
    squares: energy_of(cells),
    product,
  }
}

fn all_lanes(value: F64) -> Row { row_of(_ => F32(value)) }

fn Sums.spreads(self, metric: Metric) -> Row {
  metric.least_spread(all_lanes(@total), zeros, all_lanes(@squares), zeros, F32(1.0 / @count))
}

fn Sums.misfits(self, metric: Metric) -> Row {
  metric.least_misfit(all_lanes(@energy), all_lanes(@product), @spreads(metric))
}

test "the margin leaves a misfit below the true one, with 8 roundoffs to spare" {
  var rng = random.new(1)
  metric = each(Metric.all)
  for _ in 0..2000 {
    sums = random_sums(edit rng, metric)
    Sums { count, energy, total, squares, product } = sums
    (exact, size) = if metric is :squares {
      (energy + squares - 2.0 * product, energy + squares)
    } else {
      (1.0 - max(product, 0.0).powi(2) / (squares - total * total / count), 1.0)
    }

    expect F64(sums.misfits(metric)[0]) <= max(exact - 8.0 * roundoff * size, 0.0)
  }
}

test "a spread allows for all of its sums' doubts" {
  total = each(-3.0, 3.0)
  spread = Metric.correlation.least_spread(
    all_lanes(total),
    all_lanes(1.0),
    all_lanes(50.0),
    all_lanes(2.0),
    0.25,
  )
  expect 43.999 < spread[0] < 44.0
}

// A lead that's passed over in one sweep, though it ranks within the ceiling, is under the floor of
// the next.
test "the quick test leaves room for every placement whose bound is within the ceiling" {
  var rng = random.new(2)
  metric = each(Metric.all)
  for _ in 0..2000 {
    sums = random_sums(edit rng, metric)
    misfit = sums.misfits(metric)[0]
    most = metric.most_misfit(rank_of_bound(metric.least_distance(row_of(_ => misfit))[0], 0))
    expect most >= misfit
    for ceiling in [misfit, most] {
      room =
        metric.room_to_fit(F32(sums.energy), all_lanes(sums.product), sums.spreads(metric), ceiling)
      expect any_room([room]) == 0xffff
    }
  }
}

test "a cell that equals the origin is measured as 0, at any magnitude" {
  origin = each(-1.0, 1.0) * F64(1).ldexp(each(-1074, -500, 0, 500, 1023))
  (scale, at) = (F64(1).ldexp(each(-332, 0, 1, 332)), each(-3, 0, 9))
  var is_odd = false
  expect measure(List.filled(20, origin), at, origin, scale, edit is_odd) == zeros
}
