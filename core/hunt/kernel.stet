// Slides rectangles of weights over a tile of numbers, and adds up the products at each position.
//
// Only the columns are transformed, so nothing has to be transposed. Each frequency is then a row
// of its own, which is slid along directly. One pass along it serves four orientations: flipping
// the weights upside down only conjugates their spectrum, and mirroring them only negates their odd
// part. The weights are real, so the real and imaginary parts carry two separate tiles.

import parallel
import ../grid { Grid }
import ../orientation { Orientation }
import ../numbers/gauge { energy_of }
import ../numbers/rows { add_multiple, lanes, load, roundoff, store }
import ./fourier { Complex, Fourier, complex_zeros, difference, minus_i, plus_i, sum }

// The spectrum of each column of a tile. Each frequency has a row of real parts, and then one of
// imaginary parts.
pub type Spectra { width: Size, numbers: List<F32> }

// A strip is 16 columns.
pub fn Spectra.new(strips: Size, fourier: Fourier) -> Spectra {
  Spectra { width: strips * lanes, numbers: List.filled(2 * strips * lanes * fourier.size, F32(0)) }
}

// Takes a strip of the tile, and leaves anything in `items`.
pub simd fn Spectra.set(edit self, strip: Size, edit items: [Complex], fourier: Fourier) {
  fourier.forward(edit items)
  width = @width
  edit numbers = @numbers[strip * lanes..]
  for frequency, item in items {
    store(edit numbers, 2 * frequency * width, item[0])
    store(edit numbers, 2 * frequency * width + width, item[1])
  }
}

// A few rectangles of one size, which are slid together since they read the same numbers. Up to two
// are slid in every flip. One more may be the same in every flip, which takes half the work.
pub type Kernels {
  width: Size,
  height: Size,
  flipped: Size,
  has_symmetric: Bool,
  // Rounding moves a sum by at most its rectangle's error, times the Euclidean length of the
  // columns that it covers. That's over their whole height, and in both tiles.
  pub readonly errors: List<F64>,
  // For each frequency, a tap for each column of the left half. For each rectangle, it has the real
  // and imaginary parts of the column's even part, and then those of its odd part if it has one.
  taps: List<F32>,
}

pub fn is_symmetric(weights: Grid<F64>) -> Bool {
  for y in 0..weights.height {
    row = weights.row(y)
    if row != weights.row(weights.height - 1 - y) { return false }
    for x in 0..row.size / 2 {
      if row[x] != row[row.size - 1 - x] { return false }
    }
  }

  true
}

// The rectangles are numbered in the order given, so a symmetric one is the last.
pub fn Kernels.new(flipped: [Grid<F64>], symmetric: Grid<F64>?, fourier: Fourier) -> Kernels {
  require flipped.size <= 2

  var all = copy flipped
  if symmetric is some(weights) { all.push(weights) }
  (width, height) = (all[0].width, all[0].height)
  halves = parallel.filled_by(2 * flipped.size + Int(symmetric is not none), i => {
    spectrum_of_half(all[i / 2], if i % 2 == 0 { 1.0 } else { -1.0 }, fourier)
  })

  var taps = List.filled(2 * halves.size * halves[0].size, F32(0))
  for i, half in halves {
    for j, (real, imaginary) in half {
      (taps[2 * (j * halves.size + i)], taps[2 * (j * halves.size + i) + 1]) = (real, imaginary)
    }
  }

  // There are three transforms, and a sum along the row. The 16 covers the roundings of the inputs
  // to F32, and the few additions between the stages.
  error = 3.0 * fourier.error() + F64(width + 16) * roundoff
  Kernels {
    width,
    height,
    flipped: flipped.size,
    has_symmetric: symmetric is not none,
    errors: all.map(weights => error * energy_of(weights.cells).sqrt()),
    taps,
  }
}

// Transforms the left half of the weights' even part if the sign is 1, or of their odd part if it's
// -1. The result is listed by frequency, and then by column.
fn spectrum_of_half(weights: Grid<F64>, sign: F64, fourier: Fourier) -> List<(F32, F32)> {
  half = weights.width.ceil_div(2)
  var spectrum = List.filled(fourier.size * half, (F32(0), F32(0)))
  var items = List.filled(fourier.size, complex_zeros)
  for start in 0..half by lanes {
    count = min(lanes, half - start)
    items.fill(complex_zeros)
    for y in 0..weights.height {
      row = weights.row(y)
      for k in 0..count {
        (left, right) = (start + k, row.size - 1 - start - k)

        // A middle column is paired with itself. Dividing by the size cancels the inverse's gain.
        share = F64(fourier.size) * if left == right { 4.0 } else { 2.0 }
        items[y][0][k] = F32((row[left] + sign * row[right]) / share)
      }
    }

    fourier.forward(edit items)
    for frequency, item in items {
      edit part = spectrum[frequency * half + start..]
      for k in 0..count { part[k] = (item[0][k], item[1][k]) }
    }
  }

  spectrum
}

// How many spectra `slide` gives.
pub fn Kernels.outputs(self) -> Size { 4 * @flipped + Int(@has_symmetric) }

// Says which of `slide`'s spectra is for a rectangle in an orientation's flips, and which item of
// its inverse is for the top row of positions. There are as many rows as fit in the tile.
pub fn Kernels.place_of(self, rectangle: Size, orientation: Orientation) -> (Size, Size) {
  if rectangle == @flipped { return (4 * rectangle, 0) }
  (mirrored, inverted) = (Int(orientation.flips_x), Int(orientation.flips_y))
  (4 * rectangle + mirrored + 2 * inverted, inverted * (@height - 1))
}

// Cells that will be needed soon: 16 in each row, from `start` on. A slide keeps the processor busy
// for long enough that it can have them fetched for nothing.
pub data Upcoming { cells: [F64], start: Size, stride: Size }

// Fills `sums` with the spectra of the sums for one strip of positions, one after another.
pub simd fn Kernels.slide(
  self,
  spectra: Spectra,
  strip: Size,
  upcoming: Upcoming,
  edit sums: [Complex],
) {
  match (@flipped, @has_symmetric) {
    (0, _) => @slide_parts<2>(spectra, strip, upcoming, edit sums)
    (1, false) => @slide_parts<4>(spectra, strip, upcoming, edit sums)
    (1, true) => @slide_parts<6>(spectra, strip, upcoming, edit sums)
    (_, false) => @slide_parts<8>(spectra, strip, upcoming, edit sums)
    (_, true) => @slide_parts<10>(spectra, strip, upcoming, edit sums)
  }
}

simd fn Kernels.slide_parts<parts>(
  self,
  spectra: Spectra,
  strip: Size,
  upcoming: Upcoming,
  edit sums: [Complex],
) {
  (size, width, stride) = (sums.size / @outputs(), @width, spectra.width)
  (span, step) = (width + lanes - 1, parts * width.ceil_div(2))
  var numbers = spectra.numbers[strip * lanes..], taps = @taps[..], ahead = upcoming.start
  for frequency in 0..size {
    upcoming.cells.prefetch(ahead + 7)
    upcoming.cells.prefetch(ahead + 15)
    ahead += upcoming.stride
    totals = along_row<parts>(numbers[..span], numbers[stride..][..span], taps[..step], width)
    for i in 0..parts / 4 {
      (even_real, even_imaginary) = (totals[4 * i], totals[4 * i + 1])
      (odd_real, odd_imaginary) = (totals[4 * i + 2], totals[4 * i + 3])
      edit flips = sums[4 * i * size + frequency..]
      (real, imaginary) = (sum(even_real, odd_real), sum(even_imaginary, odd_imaginary))
      flips[0] = minus_i(real, imaginary)
      flips[2 * size] = plus_i(real, imaginary)
      (mirrored_real, mirrored_imaginary) =
        (difference(even_real, odd_real), difference(even_imaginary, odd_imaginary))
      flips[size] = minus_i(mirrored_real, mirrored_imaginary)
      flips[3 * size] = plus_i(mirrored_real, mirrored_imaginary)
    }

    if parts % 4 == 2 {
      sums[parts / 4 * 4 * size + frequency] = minus_i(totals[parts - 2], totals[parts - 1])
    }

    (numbers, taps) = (numbers[min(2 * stride, numbers.size)..], taps[step..])
    if span > 3 * lanes {
      for at in 0..span by lanes {
        numbers.prefetch(2 * stride + at)
        numbers.prefetch(3 * stride + at)
      }
    }
  }
}

// Returns the row's total by each part of the taps.
inline fn along_row<parts>(
  reals: [F32],
  imaginaries: [F32],
  taps: [F32],
  width: Size,
) -> [Complex; parts] {
  require width > 0, taps.size == parts * ((width + 1) / 2)
  require reals.size == width + lanes - 1, imaginaries.size == reals.size

  var totals = [[[F32(0); lanes]; 2]; parts]
  for x in 0..(width + 1) / 2 {
    left = [load(reals, x), load(imaginaries, x)]
    right = [load(reals, width - 1 - x), load(imaginaries, width - 1 - x)]
    folded = [sum(left, right), difference(left, right)]
    tap = taps[parts * x..parts * x + parts]
    for part in 0..parts {
      for i in 0..2 {
        add_multiple(edit totals[part][i], folded[part / 2 % 2][i], tap[part])
      }
    }
  }

  totals
}
