// Slides a rectangle of weights over a tile of numbers, and adds up the products at each position.
//
// Only the columns are transformed, so nothing has to be transposed. Each frequency is then a row
// of its own, which is slid along directly. One pass along it serves four orientations: flipping
// the weights upside down only conjugates their spectrum, and mirroring them only negates their odd
// part. The weights are real, so the real and imaginary parts carry two separate tiles.

import ./fourier { Complex, Fourier, complex_zeros, difference, minus_i, plus_i, sum }
import ./grid { Grid }
import ./orientation { Orientation }
import ./rows { add_multiple, lanes, load, minus, plus, roundoff, store, zeros }

// The spectrum of each column of a tile. Each frequency has a row of real parts, and then one of
// imaginary parts.
pub type Spectra { width: Size, numbers: List<F32> }

// A strip is 16 columns.
pub fn Spectra.new(strips: Size, fourier: Fourier) -> Spectra {
  Spectra { width: strips * lanes, numbers: List.filled(2 * strips * lanes * fourier.size, F32(0)) }
}

// Takes a strip of the tile, and leaves anything in `items`.
pub simd fn Spectra.set(edit self, strip: Size, edit items: [Complex], fourier: Fourier) {
  fourier.forward(edit items)
  for frequency, item in items {
    at = 2 * frequency * @width + strip * lanes
    store(edit @numbers, at, item[0])
    store(edit @numbers, at + @width, item[1])
  }
}

pub type Kernel {
  width: Size,
  height: Size,
  // Whether it's the same when it's flipped either way.
  pub readonly is_symmetric: Bool,
  // Rounding moves a sum by at most this much, times the Euclidean length of the columns that it
  // covers. That's over their whole height, and in both tiles.
  pub readonly error: F64,
  // For each frequency, a tap for each column of the left half. It has the real and imaginary parts
  // of the column's even part, and then those of its odd part.
  taps: List<[F32; 4]>,
}

pub fn Kernel.new(weights: Grid<F64>, fourier: Fourier) -> Kernel {
  require weights.width > 0, 0 < weights.height <= fourier.size

  (width, height) = (weights.width, weights.height)
  half = width.ceil_div(2)
  var taps = List<[F32; 4]>.filled(fourier.size * half, [0.0; 4])
  var items = List.filled(fourier.size, complex_zeros)
  for start in 0..half by lanes {
    count = min(lanes, half - start)
    for part, sign in [1.0, -1.0] {
      items.fill(complex_zeros)
      for y in 0..height {
        for k in 0..count {
          (left, right) = (start + k, width - 1 - start - k)

          // A middle column is paired with itself. Dividing by the size cancels the inverse's gain.
          share = F64(fourier.size) * if left == right { 4.0 } else { 2.0 }
          items[y][0][k] = F32((weights.at(left, y) + sign * weights.at(right, y)) / share)
        }
      }

      fourier.forward(edit items)
      for frequency, item in items {
        for k in 0..count {
          edit tap = taps[frequency * half + start + k]
          (tap[2 * part], tap[2 * part + 1]) = (item[0][k], item[1][k])
        }
      }
    }
  }

  var energy = 0.0, is_symmetric = true
  for y in 0..height {
    for x in 0..width {
      weight = weights.at(x, y)
      energy += weight * weight
      is_symmetric = is_symmetric
        and weight == weights.at(width - 1 - x, y)
        and weight == weights.at(x, height - 1 - y)
    }
  }

  // There are three transforms, and a sum along the row. The 16 covers the roundings of the inputs
  // to F32, and the few additions between the stages.
  error = (3.0 * fourier.error() + F64(width + 16) * roundoff) * energy.sqrt()
  Kernel { width, height, is_symmetric, error, taps }
}

// Fills `sums`, which has room for four spectra, with those of the sums for one strip of positions.
// There's one for each way to flip the weights, or only one if they're symmetric.
pub simd fn Kernel.slide(self, spectra: Spectra, strip: Size, edit sums: [Complex]) {
  (size, width, half) = (sums.size / 4, @width, @width.ceil_div(2))
  for frequency in 0..size {
    at = 2 * frequency * spectra.width + strip * lanes
    reals = spectra.numbers[at..at + width + lanes - 1]
    imaginaries = spectra.numbers[at + spectra.width..at + spectra.width + width + lanes - 1]
    taps = @taps[frequency * half..frequency * half + half]
    if @is_symmetric {
      totals = along_row<2>(reals, imaginaries, taps, width)
      sums[frequency] = minus_i(totals[0], totals[1])
      continue
    }

    totals = along_row<4>(reals, imaginaries, taps, width)
    (real, imaginary) = (sum(totals[0], totals[2]), sum(totals[1], totals[3]))
    sums[frequency] = minus_i(real, imaginary)
    sums[frequency + 2 * size] = plus_i(real, imaginary)
    (mirrored_real, mirrored_imaginary) =
      (difference(totals[0], totals[2]), difference(totals[1], totals[3]))
    sums[frequency + size] = minus_i(mirrored_real, mirrored_imaginary)
    sums[frequency + 3 * size] = plus_i(mirrored_real, mirrored_imaginary)
  }
}

// Returns the row's total by each of the first `parts` parts of the taps.
inline fn along_row<parts>(
  reals: [F32],
  imaginaries: [F32],
  taps: [[F32; 4]],
  width: Size,
) -> [Complex; 4] {
  require width > 0, 2 * taps.size <= width + 1
  require reals.size == width + lanes - 1, imaginaries.size == reals.size

  var totals = [complex_zeros; 4]
  for x, tap in taps {
    left = [load(reals, x), load(imaginaries, x)]
    right = [load(reals, width - 1 - x), load(imaginaries, width - 1 - x)]
    folded = [sum(left, right), difference(left, right)]
    for part in 0..parts {
      for i in 0..2 {
        add_multiple(edit totals[part][i], folded[part / 2][i], tap[part])
      }
    }
  }

  totals
}

// Says which of `slide`'s spectra is for an orientation's flips, and which item of its inverse is
// for the top row of positions. The size less the height, plus 1, is how many rows there are.
pub fn Kernel.place_of(self, orientation: Orientation) -> (Size, Size) {
  if @is_symmetric { return (0, 0) }
  (
    Int(orientation.flips_x) + 2 * Int(orientation.flips_y),
    Int(orientation.flips_y) * (@height - 1),
  )
}
