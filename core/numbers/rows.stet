// Sixteen single-precision numbers, which a `simd fn` keeps in one vector, or in a few.

import masks

pub const lanes = 16

pub type Lane = masks.Lane16
pub type Row = [F32; lanes]

pub const zeros: Row = [0.0; lanes]

// The most that one operation's rounding can change an F32, as a part of its size.
pub const roundoff = 1.0 / 16_777_216.0

pub inline fn row_of(item: fn(Lane) -> F32) -> Row {
  var row: Row = [0.0; lanes]
  for k in 0..lanes { row[k] = item(k) }
  row
}

pub inline fn load(numbers: [F32], at: Size) -> Row {
  part = numbers[at..at + lanes]
  row_of(k => part[k])
}

pub inline fn store(edit numbers: [F32], at: Size, row: Row) {
  edit part = numbers[at..at + lanes]
  for k in 0..lanes { part[k] = row[k] }
}

pub inline fn plus(a: Row, b: Row) -> Row { row_of(k => a[k] + b[k]) }

pub inline fn minus(a: Row, b: Row) -> Row { row_of(k => a[k] - b[k]) }

pub inline fn add_product(edit sums: Row, a: Row, b: Row) {
  for k in 0..lanes { sums[k] = a[k].mul_add(b[k], sums[k]) }
}

pub inline fn add_multiple(edit sums: Row, row: Row, factor: F32) {
  for k in 0..lanes { sums[k] = row[k].mul_add(factor, sums[k]) }
}

// No lane can be NaN.
pub inline fn lower(a: Row, b: Row) -> Row {
  row_of(k => if b[k] < a[k] { b[k] } else { a[k] })
}

// No lane can be NaN.
pub inline fn higher(a: Row, b: Row) -> Row {
  row_of(k => if b[k] > a[k] { b[k] } else { a[k] })
}

// No lane can be NaN.
pub inline fn least(row: Row) -> F32 {
  var lows = row
  for half in [8, 4, 2, 1] { lows = lower(lows, row_of(k => lows[k ^ half])) }
  lows[0]
}

pub inline fn total(row: Row) -> F32 {
  var sums = row
  for half in [8, 4, 2, 1] { sums = plus(sums, row_of(k => sums[k ^ half])) }
  sums[0]
}
