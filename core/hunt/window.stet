// A small part of a grid, measured and copied for a closer look.

import ../grid { Grid }
import ../numbers/gauge { measure }
import ../numbers/rows { add_product, lanes, plus, row_of, store, zeros }

// The size of a window, and the cells of it that are to be added up. Each row has `chunks` items of
// 16 bits.
pub type Stencil { pub readonly chunks: Size, pub readonly height: Size, bits: List<u16> }

pub fn Stencil.new(width: Size, height: Size, has: fn(Size, Size) -> Bool) -> Stencil {
  chunks = width.ceil_div(lanes)
  var bits = List.filled(chunks * height, u16(0))
  for y in 0..height {
    for x in 0..width {
      bits[y * chunks + x / lanes] |= u16(Int(has(x, y))) << (x % lanes)
    }
  }

  Stencil { chunks, height, bits }
}

pub fn Stencil.stride(self) -> Size { @chunks * lanes }

// The most roundings that any one cell goes through on its way into a sum.
pub fn Stencil.roundings(self) -> Size { @chunks + @height + lanes }

// How far ahead the grid's rows are asked for, since memory is slow to answer.
const rows_ahead = 3

// Fills `window` from the grid at (left, top), with `stride()` numbers in each row and some to
// spare. Returns the total of the stencil's cells, and that of their squares. What's outside the
// grid comes out as anything.
pub simd fn Stencil.read(
  self,
  grid: Grid<F64>,
  left: Int,
  top: Int,
  origin: F64,
  scale: F64,
  edit window: List<F32>,
) -> (F32, F32) {
  window.grow_to(@bits.size * lanes + lanes, 0.0)
  store(edit window, @bits.size * lanes, zeros)
  (cells, chunks) = (grid.cells[..], @chunks)
  var totals = zeros, squares = zeros, start = top * grid.width + left, is_odd = false
  for y in 0..@height {
    var row_totals = zeros, row_squares = zeros
    edit line = window[y * chunks * lanes..(y + 1) * chunks * lanes]
    ahead = start + rows_ahead * grid.width
    for chunk, bits in @bits[y * chunks..y * chunks + chunks] {
      cells.prefetch(ahead + chunk * lanes)
      cells.prefetch(ahead + chunk * lanes + 8)
      row = measure(cells, start + chunk * lanes, origin, scale, edit is_odd)
      store(edit line, chunk * lanes, row)
      counted = row_of(k => if (bits >> k) & 1 == 1 { row[k] } else { 0.0 })
      row_totals = plus(row_totals, counted)
      add_product(edit row_squares, counted, counted)
    }

    (totals, squares) = (plus(totals, row_totals), plus(squares, row_squares))
    start += grid.width
  }

  (rows.total(totals), rows.total(squares))
}
