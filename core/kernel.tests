import random

test "each flip's sums are those of a plain loop, within the stated error" (seed: u64) {
  set_time_limit(120s)
  var rng = random.new(seed)
  fourier = Fourier.new([8, 16, 32][rng.below(3)])
  (width, height) = (1 + rng.below([5, 36][rng.below(2)]), 1 + rng.below(7))
  is_even = rng.chance(0.3)
  weights =
    Grid<F64>.filled_by(width, height, (_, _) => if is_even { 1.0 } else { rng.float() - 0.3 })
  kernel = Kernel.new(weights, fourier)
  expect kernel.is_symmetric == (is_even or width * height == 1)

  strips = (width + lanes - 1).ceil_div(lanes)
  tiles = [0, 1].map(_ => Grid<F64>.filled_by(strips * lanes, fourier.size, (_, _) => rng.float()))
  var spectra = Spectra.new(strips, fourier)
  for strip in 0..strips {
    var items = List.filled(fourier.size, complex_zeros)
    for y, edit item in items {
      for i in 0..2 * lanes {
        item[i % 2][i / 2] = F32(tiles[i % 2].at(strip * lanes + i / 2, y))
      }
    }

    spectra.set(strip, edit items, fourier)
  }

  var sums = List.filled(4 * fourier.size, complex_zeros)
  kernel.slide(spectra, 0, edit sums)
  orientation = Orientation.all.filter(each => not each.is_sideways)[rng.below(4)]
  (which, top) = kernel.place_of(orientation)
  edit flipped = sums.chunk(which, fourier.size)
  fourier.inverse(edit flipped)

  look = orientation.apply(weights)
  for y in 0..=fourier.size - height {
    (x, part) = (rng.below(lanes), rng.below(2))
    var expected = 0.0, energy = 0.0
    for i, weight in look.cells {
      expected += weight * tiles[part].at(x + i % width, y + i / width)
    }

    for i in 0..2 * width * fourier.size {
      energy += tiles[i % 2].at(x + i / 2 % width, i / 2 / width).powi(2)
    }

    expect F64(flipped[top + y][part][x]).is_near(expected, kernel.error * energy.sqrt())
  }
}
