import random

test "the nth lowest value is the one that sorting puts there" (seed: u64) {
  var rng = random.new(seed)
  kinds = [2, 20, 1_000_000][rng.below(3)]
  values = List.filled_by(1 + rng.below(200), _ => F64(rng.below(kinds)) - 7.0)
  rank = rng.below(values.size)
  expect nth_lowest(values, rank) == values.sorted_by(value => value)[rank]
}

fn plain_weighted_median(items: [Weighted], total: F64) -> F64 {
  var passed = 0.0
  for item in items.sorted_by(each => each.value) {
    passed += item.weight
    if passed >= total / 2.0 { return item.value }
  }

  panic("the weights add up to the total")
}

// Tenths often add up to exactly half of the total, and then rounding decides.
test "a weighted median is the one that sorting finds" (seed: u64) {
  var rng = random.new(seed)
  kinds = [2, 20, 1_000_000][rng.below(3)]
  items = List.filled_by(1 + rng.below(60), _ => {
    Weighted { value: F64(rng.below(kinds)), weight: 0.1 * F64(1 + rng.below(3)) }
  })

  var total = 0.0
  for item in items { total += item.weight }
  expect weighted_median(items, total) == plain_weighted_median(items, total)
}

// This sets no time limit, so that the limit on a test's steps stops a quadratic search.
test "a weighted median of values that rise and then fall is found in good time" {
  items =
    List.filled_by(1_000_001, i => Weighted { value: F64(min(i, 1_000_000 - i)), weight: 1.0 })
  expect weighted_median(items, 1_000_001.0) == 250_000.0
}

test "both medians of any zigzag are found in good time" {
  (legs, sign) = (each(1..=4), each(-1.0, 1.0))
  length = 600_000 / legs
  values = List.filled_by(600_001, i => sign * F64((i % (2 * length) - length).abs()))
  middle = sign * F64(length / 2)
  expect nth_lowest(values, 300_000) == middle
  expect weighted_median(values.map(value => Weighted { value, weight: 1.0 }), 600_001.0) == middle
}
