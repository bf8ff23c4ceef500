import random { Rng }

// It may be all one number, or have a spike or gaps.
fn random_numbers(edit rng: Rng, count: Size) -> List<F64> {
  (gain, offset) = ([0.0, 1.0, 1e-60, 1e60][rng.below(4)], [0.0, 0.0, 3.7][rng.below(3)])
  var numbers = List.filled_by(count, _ => offset + gain * (rng.float() - 0.5))
  if rng.chance(0.3) { numbers[rng.below(count)] = 1e9 }
  if rng.chance(0.3) { numbers[rng.below(count)] = F64.nan() }
  numbers
}

test "sliding gives each position's sum, and its rounding uses under a tenth of the doubt" (
  seed: u64,
) {
  set_time_limit(120s)
  var rng = random.new(seed)
  (width, height) = (8 << rng.below(3), 8 << rng.below(3))
  (across, down) = (rng.between(1, width), rng.between(1, height))
  cells = random_numbers(edit rng, width * height)
  sets = List.filled_by(rng.between(1, 2), _ => random_numbers(edit rng, across * down))

  transform = Transform.new(width, height)
  tile = transform.spectrum([transform.sheet((x, y) => cells[y * width + x])], cell => 2.0 * cell)
  sheets = sets.map(set => transform.sheet_of_weights((x, y) => {
    if x < across and y < down { set[y * across + x] } else { F64.nan() }
  }))

  (columns, rows) = (width - across + 1, height - down + 1)
  sums = transform.slide(tile, transform.spectrum(sheets, weight => weight), columns, rows)
  for part, set in sets {
    for at in 0..columns * rows {
      (x, y) = (at % columns, at / columns)
      var total = 0.0
      for i, weight in set {
        term = 2.0 * cells[(y + i / across) * width + x + i % across] * weight
        if not term.is_nan() { total += term }
      }

      expect (sums.line(x / lanes * rows + y, part)[x % lanes] - total).abs() <= sums.doubt / 10.0
    }
  }
}

test "the doubt allows for every pass, and for squares that underflow" {
  (transform, value) = (Transform.new(16, 8), each(1.0, 1e-170))
  spike = transform.spectrum([transform.sheet((x, y) => F64(Int(x + y == 0)))], cell => cell)
  faint =
    transform.spectrum([transform.sheet((x, y) => F64(Int(x + y == 0)))], cell => cell * value)
  expect transform.slide(faint, spike, 1, 1).doubt >= 180.0 * F64.epsilon() * value
}
