// Slides weights over a tile of numbers by Fourier transforms of both, across and down, in double
// precision. That's slower than `kernel` for narrow weights, but far more exact, and the time that
// it takes doesn't depend on their size.
//
// The numbers are real, so the real and imaginary parts carry two sets of weights at once.

import math { tau }

pub const lanes = 8

// Neighboring numbers of one row. A list of these has the first 8 columns from top to bottom, then
// the next 8, and so on.
pub type Line = [F64; lanes]

// Real and imaginary parts.
type Pair = [Line; 2]

const zeros: Pair = [[0.0; lanes]; 2]

pub inline fn line_of(item: fn(Size) -> F64) -> Line {
  var line: Line = [0.0; lanes]
  for k in 0..lanes { line[k] = item(k) }
  line
}

// `across` and `down` have the cosine and sine of each step of half a turn.
pub type Transform {
  pub readonly width: Size,
  pub readonly height: Size,
  across: List<(F64, F64)>,
  down: List<(F64, F64)>,
}

pub fn Transform.new(width: Size, height: Size) -> Transform {
  require [width, height].all(size => size >= lanes and u64(size).is_power_of_two())

  Transform { width, height, across: turns_for(width), down: turns_for(height) }
}

fn turns_for(size: Size) -> List<(F64, F64)> {
  List.filled_by(size / 2, i => {
    angle = -tau * F64(i) / F64(size)
    (angle.cos(), angle.sin())
  })
}

// A number for each cell of a transform, with NaN where there's none.
pub data Sheet { lines: List<Line> }

pub inline fn Transform.sheet(self, cell_at: fn(Size, Size) -> F64) -> Sheet {
  var lines = List<Line>.filled(@width / lanes * @height, zeros[0])
  for y in 0..@height {
    for strip in 0..@width / lanes {
      lines[strip * @height + y] = line_of(k => cell_at(strip * lanes + k, y))
    }
  }

  Sheet { lines }
}

// Weights are laid out backward, so that multiplying spectra slides them.
pub inline fn Transform.sheet_of_weights(self, weight_at: fn(Size, Size) -> F64) -> Sheet {
  @sheet((x, y) => weight_at((@width - x) % @width, (@height - y) % @height))
}

// `length` is the Euclidean length of what was transformed. If that was all one real number, it's
// in `even`, and there are no items. Otherwise they're in the order that the passes leave them in.
pub type Spectrum { items: List<Pair>, length: F64, even: F64? }

pub fn Spectrum.zero() -> Spectrum { Spectrum { items: [], length: 0.0, even: 0.0 } }

// More than all the squares that underflow in one sum can add up to.
const underflow = 1e-200

// Transforms one sheet of a tile, or one or two of weights. Each number is weighed first, and a NaN
// weighs 0.
pub simd fn Transform.spectrum(self, sheets: [Sheet], weigh: fn(F64) -> F64) -> Spectrum {
  require 1 <= sheets.size <= 2

  corner = sheets[0].lines[0][0]
  first = if sheets.size == 2 or corner.is_nan() { 0.0 } else { weigh(corner) }
  var energies = zeros[0], changes = zeros[0]
  for sheet in sheets {
    for line in sheet.lines {
      weights = line_of(k => if line[k].is_nan() { 0.0 } else { weigh(line[k]) })
      energies = line_of(k => weights[k].mul_add(weights[k], energies[k]))
      changes = line_of(k => if weights[k] == first { changes[k] } else { 1.0 })
    }
  }

  length = (energies.sum() + underflow).sqrt()
  if changes.sum() == 0.0 { return Spectrum { items: [], length, even: first } }

  var items = List.filled(@height / lanes * @width, zeros), column = List.filled(@height, zeros)
  for strip in 0..@width / lanes {
    column.fill(zeros)
    for part, sheet in sheets {
      for y, line in sheet.lines.chunk(strip, @height) {
        column[y][part] = line_of(k => if line[k].is_nan() { 0.0 } else { weigh(line[k]) })
      }
    }

    forward(edit column, @down)
    transpose(column, edit items[strip * lanes..], @width)
  }

  for strip in 0..@height / lanes { forward(edit items.chunk(strip, @width), @across) }
  Spectrum { items, length, even: none }
}

// For each position of two sets of weights on a tile, the sum of the products. Each is off by at
// most `doubt`. If they're the same at every position, there's one item, and `wrap` is 0.
pub type Sums { items: List<Pair>, wrap: Int, pub readonly doubt: F64 }

// Returns the sums of the first or second set of weights, for the line of positions at this index.
pub inline fn Sums.line(self, at: Size, part: Size) -> Line { @items[at & @wrap][part] }

// The same, for sums that are known to be whole, and have a doubt of under a half.
pub inline fn Sums.whole_line(self, at: Size, part: Size) -> Line {
  line = @line(at, part)
  line_of(k => line[k].round_half_even())
}

// Rounding moves a sum by at most this part of the product of the two spectra's lengths. There are
// three transforms, and a pass of one rounds by under 8 epsilons, with the error of its sines. The
// 16 covers the product, and the roundings of the inputs and of what's done with the sums.
fn Transform.error(self) -> F64 {
  F64(3 * 8 * u64(@width * @height).trailing_zeros() + 16) * F64.epsilon()
}

// Gives the sums for the tile's first `columns` by `rows` positions. The weights wrap around.
pub simd fn Transform.slide(
  self,
  tile: Spectrum,
  weights: Spectrum,
  columns: Size,
  rows: Size,
) -> Sums {
  doubt = @error() * tile.length * weights.length
  if @even_sums(tile, weights) is some(sums) { return Sums { items: [sums], wrap: 0, doubt } }
  items = @inverse(columns, rows, at => product(tile.items[at], weights.items[at]))
  Sums { items, wrap: -1, doubt }
}

// Adds up several slides, so that they're only transformed back once. No sum is larger than
// `bound`.
pub type Products { items: List<Pair>, bound: F64 = 0.0, doubt: F64 = 0.0 }

pub fn Transform.no_products(self) -> Products {
  Products { items: List.filled(@height / lanes * @width, zeros) }
}

pub simd fn Transform.add_products(self, tile: Spectrum, weights: Spectrum, edit total: Products) {
  // The second part is for rounding what's there already, once more.
  total.doubt += @error() * tile.length * weights.length + F64.epsilon() * total.bound
  total.bound += tile.length * weights.length
  if @even_sums(tile, weights) is some(sums) {
    for part in 0..2 {
      total.items[0][part][0] += sums[part][0] * F64(@width * @height)
    }

    return
  }

  for at, edit item in total.items { item = sum(item, product(tile.items[at], weights.items[at])) }
}

pub simd fn Transform.sums_of(self, products: Products, columns: Size, rows: Size) -> Sums {
  Sums { items: @inverse(columns, rows, at => products.items[at]), wrap: -1, doubt: products.doubt }
}

// If either side is all one number, every sum is that times the other side's total.
fn Transform.even_sums(self, tile: Spectrum, weights: Spectrum) -> Pair? {
  value = try (tile.even else weights.even)
  totals = if tile.even is none { @totals(tile) } else { @totals(weights) }
  [[value * totals[0]; lanes], [value * totals[1]; lanes]]
}

fn Transform.totals(self, spectrum: Spectrum) -> [F64; 2] {
  if spectrum.even is some(value) { return [value * F64(@width * @height), 0.0] }
  [spectrum.items[0][0][0], spectrum.items[0][1][0]]
}

inline fn Transform.inverse(
  self,
  columns: Size,
  rows: Size,
  item_at: fn(Size) -> Pair,
) -> List<Pair> {
  (strips, share) = (columns.ceil_div(lanes), 1.0 / F64(@width * @height))
  var items = List.filled(strips * @height, zeros), row = List.filled(@width, zeros)
  for strip in 0..@height / lanes {
    for x, edit item in row { item = item_at(strip * @width + x) }
    backward(edit row, @across)
    transpose(row[..strips * lanes], edit items[strip * lanes..], @height)
  }

  for strip in 0..strips {
    backward(edit items.chunk(strip, @height), @down)
    for y in 0..rows {
      item = items[strip * @height + y]
      items[strip * rows + y] = [line_of(k => item[0][k] * share), line_of(k => item[1][k] * share)]
    }
  }

  items.truncate(strips * rows)
  items
}

// Turns each square of 8 by 8 numbers on its side, and puts them `stride` items apart.
simd fn transpose(from: [Pair], edit to: [Pair], stride: Size) {
  for i in 0..from.size / lanes {
    square = from[i * lanes..i * lanes + lanes]
    edit turned = to[i * stride..i * stride + lanes]
    for row in 0..lanes {
      turned[row] = [line_of(k => square[k][0][row]), line_of(k => square[k][1][row])]
    }
  }
}

// It makes two passes at a time, while the items are in registers.
simd fn forward(edit items: [Pair], turns: [(F64, F64)]) {
  passes = u64(items.size).trailing_zeros()
  for pass in 0..passes / 2 {
    (groups, gap) = (1 << (2 * pass), items.size >> (2 * pass + 2))
    for group in 0..groups {
      edit all = items.chunk(group, 4 * gap)
      for i in 0..gap {
        (a, c) = split(all[i], all[2 * gap + i], turns[i * groups])
        (b, d) = split(all[gap + i], all[3 * gap + i], turns[(gap + i) * groups])
        (all[i], all[gap + i]) = split(a, b, turns[2 * i * groups])
        (all[2 * gap + i], all[3 * gap + i]) = split(c, d, turns[2 * i * groups])
      }
    }
  }

  if passes % 2 == 1 { combine_neighbors(edit items) }
}

// Undoes `forward`, apart from multiplying every item by their number.
simd fn backward(edit items: [Pair], turns: [(F64, F64)]) {
  passes = u64(items.size).trailing_zeros()
  if passes % 2 == 1 { combine_neighbors(edit items) }
  for pass in reverse 0..passes / 2 {
    (groups, gap) = (1 << (2 * pass), items.size >> (2 * pass + 2))
    for group in 0..groups {
      edit all = items.chunk(group, 4 * gap)
      for i in 0..gap {
        (a, b) = joined(all[i], all[gap + i], turns[2 * i * groups])
        (c, d) = joined(all[2 * gap + i], all[3 * gap + i], turns[2 * i * groups])
        (all[i], all[2 * gap + i]) = joined(a, c, turns[i * groups])
        (all[gap + i], all[3 * gap + i]) = joined(b, d, turns[(gap + i) * groups])
      }
    }
  }
}

inline fn split(a: Pair, b: Pair, turn: (F64, F64)) -> (Pair, Pair) {
  (sum(a, b), product(difference(a, b), [[turn.0; lanes], [turn.1; lanes]]))
}

inline fn joined(a: Pair, b: Pair, turn: (F64, F64)) -> (Pair, Pair) {
  turned = product(b, [[turn.0; lanes], [-turn.1; lanes]])
  (sum(a, turned), difference(a, turned))
}

inline fn combine_neighbors(edit items: [Pair]) {
  for i in 0..items.size by 2 {
    (a, b) = (items[i], items[i + 1])
    (items[i], items[i + 1]) = (sum(a, b), difference(a, b))
  }
}

inline fn sum(a: Pair, b: Pair) -> Pair {
  [line_of(k => a[0][k] + b[0][k]), line_of(k => a[1][k] + b[1][k])]
}

inline fn difference(a: Pair, b: Pair) -> Pair {
  [line_of(k => a[0][k] - b[0][k]), line_of(k => a[1][k] - b[1][k])]
}

inline fn product(a: Pair, b: Pair) -> Pair {
  [
    line_of(k => a[0][k].mul_add(b[0][k], -a[1][k] * b[1][k])),
    line_of(k => a[0][k].mul_add(b[1][k], a[1][k] * b[0][k])),
  ]
}
