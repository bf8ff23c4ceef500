import random

// Asks about one placement, by putting it in every lane.
fn is_ruled_out(found: [F64], min_correlation: F64) -> Bool {
  bound = Bound.new([-3.0, 3.0, -1.0, 1.0], 20.0)
  window = found.flat_map(value => List.filled(lanes, value))
  offsets = List<Size>.filled_by(found.size, i => i * lanes)
  bound.rules_out(window, offsets, min_correlation)
}

test "a placement is ruled out just above its correlation, and not at it" {
  // The correlation is 16 / 20.
  found = [-3.0, 1.0, -1.0, 3.0].map(value => value + 1e9)
  expect not is_ruled_out(found, 0.8)
  expect is_ruled_out(found, 0.800001)
}

test "negative, flat and missing placements are ruled out" {
  expect is_ruled_out([3.0, -3.0, 1.0, -1.0], 0.1)
  expect is_ruled_out([5.0, 5.0, 5.0, 5.0], 0.1)
  expect is_ruled_out([-3.0, 3.0, F64.nan(), 1.0], 0.1)
  expect not is_ruled_out([3.0, -3.0, 1.0, -1.0], 0.0)
}

test "a copy is never ruled out, at any magnitude" {
  unit = F64(1).ldexp(each(-1074..1022))
  expect not is_ruled_out([-3.0, 3.0, -1.0, 1.0].map(value => value * unit), 1.0)
}

// The template has most of its energy in its first two cells, and the placement sees neither.
fn survives_sifting(seen: [F64], min_correlation: F64, least_seen: Size = 4) -> Bool {
  bound = Bound.new([-10.0, 10.0, -3.0, 3.0, -1.0, 1.0], 220.0)
  window = ([F64.nan(), F64.infinity()] + seen).flat_map(value => List.filled(lanes, value))
  bound.sift(window, List<Size>.filled_by(6, i => i * lanes), min_correlation, least_seen) != 0
}

test "a partly seen placement is sifted out just above its correlation, or if it sees too little" {
  seen = [-3.0, 1.0, -1.0, 3.0].map(value => value + 1e9)
  expect survives_sifting(seen, 0.8)
  expect not survives_sifting(seen, 0.800001)
  expect not survives_sifting(seen, 0.8, least_seen: 5)
}

test "sifting with no limit drops a flat placement, and keeps a negative one" {
  expect not survives_sifting([5.0, 5.0, 5.0, 5.0], -1.0)
  expect survives_sifting([3.0, -3.0, 1.0, -1.0], -1.0)
}

test "a partly seen copy is never sifted out, at any magnitude" {
  unit = F64(1).ldexp(each(-1074..1023))
  expect survives_sifting([-3.0, 3.0, -1.0, 1.0].map(value => value * unit), 1.0)
}

// A score is rounded to 12 places, which may raise it by half of the last. The first cell is far
// from the rest, which is the worst case for sums that are measured from it.
test "the slack covers the rounding of a score and of long sums" {
  set_time_limit(120s)
  var rng = random.new(1)
  (count, tries) = each((5, 200), (20_000, 4))
  for _ in 0..tries {
    level = rng.float()
    values = [100.0] + List.filled_by(count - 1, i => level + F64(i % 2) * 0.1)
    mean = values.sum() / F64(count)
    deviations = values.map(value => value - mean)
    var found = copy values
    found[1] += 10.0 * rng.float()

    // The correlation, from sums about the means.
    found_mean = found.sum() / F64(count)
    var product = 0.0
    for i, value in found { product += (value - found_mean) * deviations[i] }
    energy = deviations.sum(each => each * each)
    score = product / (energy * found.sum(value => (value - found_mean).powi(2))).sqrt()

    window = found.flat_map(value => List.filled(lanes, value))
    offsets = List<Size>.filled_by(count, i => i * lanes)
    bound = Bound.new(deviations, energy)
    expect not bound.rules_out(window, offsets, score + 2e-12)
    expect bound.sift(window, offsets, score + 2e-12, count) != 0
  }
}
