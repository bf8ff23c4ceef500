import random
import ../numbers/rows { row_of }

test "each flip's sums are those of a plain loop, within the stated error" (seed: u64) {
  set_time_limit(120s)
  var rng = random.new(seed)
  fourier = Fourier.new([8, 16, 32][rng.below(3)])
  (width, height) = (1 + rng.below([5, 36][rng.below(2)]), 1 + rng.below(7))
  (count, has_symmetric) = [(0, true), (1, false), (1, true), (2, false), (2, true)][rng.below(5)]
  var all =
    List.filled_by(count, _ => Grid<F64>.filled_by(width, height, (_, _) => rng.float() - 0.3))
  even = Grid<F64>.filled_by(
    width,
    height,
    (x, y) => F64(1 + min(x, width - 1 - x) * min(y, height - 1 - y)),
  )
  expect is_symmetric(even)
  expect all.all(each => is_symmetric(each) == (width * height == 1))
  kernels = Kernels.new(all, if has_symmetric { even } else { none }, fourier)
  if has_symmetric { all.push(even) }
  rectangle = rng.below(all.size)
  weights = all[rectangle]

  strips = (width + lanes - 1).ceil_div(lanes)
  tiles = [0, 1].map(_ => Grid<F64>.filled_by(strips * lanes, fourier.size, (_, _) => rng.float()))
  var spectra = Spectra.new(strips, fourier)
  for strip in 0..strips {
    var items = List.filled(fourier.size, complex_zeros)
    for y, edit item in items {
      for i in 0..2 * lanes {
        item[i % 2][i / 2] = F32(tiles[i % 2].at(strip * lanes + i / 2, y))
      }
    }

    spectra.set(strip, edit items, fourier)
  }

  var sums = List.filled(kernels.outputs() * fourier.size, complex_zeros)
  kernels.slide(spectra, 0, Upcoming { cells: tiles[0].cells, start: 0, stride: 0 }, edit sums)
  orientation = Orientation.all.filter(each => not each.is_sideways)[rng.below(4)]
  (which, top) = kernels.place_of(rectangle, orientation)
  edit flipped = sums.chunk(which, fourier.size)
  fourier.inverse(edit flipped)

  look = orientation.apply(weights)
  for y in 0..=fourier.size - height {
    (x, part) = (rng.below(lanes), rng.below(2))
    var expected = 0.0, energy = 0.0
    for i, weight in look.cells {
      expected += weight * tiles[part].at(x + i % width, y + i / width)
    }

    for i in 0..2 * width * fourier.size {
      energy += tiles[i % 2].at(x + i / 2 % width, i / 2 / width).powi(2)
    }

    expect F64(flipped[top + y][part][x])
      .is_near(expected, kernels.errors[rectangle] * energy.sqrt())
  }
}

// Equal products round the same way each time, so their errors add up and don't cancel. The weights
// fill the tile, so that the sum is as large as the lengths allow.
fn worst_part_of_error(height: Size, width: Size) -> F64 {
  var rng = random.new(1)
  fourier = Fourier.new(height)
  strips = (width + lanes - 1).ceil_div(lanes)
  var worst = 0.0
  for _ in 0..20 {
    (weight, cell) = (1.0 + rng.float(), F32(1.0 + rng.float()))
    weights = Grid<F64>.filled_by(width, fourier.size, (_, _) => weight)
    kernels = Kernels.new([weights], none, fourier)
    var spectra = Spectra.new(strips, fourier)
    for strip in 0..strips {
      var items = List.filled(fourier.size, [row_of(_ => cell), row_of(_ => 0.0)])
      spectra.set(strip, edit items, fourier)
    }

    var sums = List.filled(kernels.outputs() * fourier.size, complex_zeros)
    kernels.slide(spectra, 0, Upcoming { cells: [], start: 0, stride: 0 }, edit sums)
    fourier.inverse(edit sums.chunk(0, fourier.size))
    count = F64(width * fourier.size)
    error = (F64(sums[0][0][0]) - count * weight * F64(cell)).abs()
    worst = max(worst, error / (kernels.errors[0] * count.sqrt() * F64(cell)))
  }

  worst
}

test "a sum's rounding uses only a small part of the stated error" {
  set_time_limit(120s)
  expect worst_part_of_error(64, 1) < 0.025
  expect worst_part_of_error(4, 400) < 0.15
}
