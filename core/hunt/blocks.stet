// A grid at a quarter of its width and height. Most of a smooth picture survives in that, so a
// large template can be looked for there at a small part of the cost.

import parallel
import ../grid { Grid }
import ../numbers/numbers { are_finite }
import ./lead { side }

// Each of `sums` is for a block of 4 by 4 cells, and is divided by 4. That way two grids' blocks
// are never further apart than their cells are. Blocks at the right and bottom edges may be
// partial. Rounding has moved each by at most `blur`.
pub data Blocks { sums: Grid<F64>, blur: F64, has_gap: Bool }

// How many rows of blocks make one job.
const band = 8

pub fn Blocks.of(grid: Grid<F64>) -> Blocks {
  (width, height) = (grid.width.ceil_div(side), grid.height.ceil_div(side))
  var sums = List.filled(width * height, 0.0), largest = List.filled(height.ceil_div(band), 0.0)
  var are_whole = List.filled(largest.size, true)
  parallel.each_index(largest.size, i => {
    edit part = sums.chunk_up_to(i, band * width)
    for row in 0..part.size / width {
      found = add_up(grid, (i * band + row) * side, edit part.chunk(row, width))
      largest[i] = max(largest[i], found)
    }

    are_whole[i] = are_finite(part)
  })

  // A cell goes through at most 5 additions, and the sum of 16 is then quartered.
  blur = 10.0 * F64.epsilon() * (largest.max_by(each => each) else 0.0)
  Blocks {
    sums: Grid<F64>.new(width, height, sums) catch _ { panic("each block has a sum") },
    blur,
    has_gap: are_whole.has(false),
  }
}

// Fills one row of sums, and returns the largest finite magnitude among their cells.
simd fn add_up(grid: Grid<F64>, top: Size, edit sums: [F64]) -> F64 {
  var largest = [0.0; 8], done = 0
  if top + side <= grid.height {
    done = grid.width / 32 * 8
    for first in 0..done by 8 {
      var columns = [0.0; 32]
      for y in 0..side {
        at = (top + y) * grid.width + side * first
        cells = grid.cells[at..at + 32]
        for line in 0..4 { grid.cells.prefetch(at + 128 + 8 * line) }
        for k in 0..32 { columns[k] += cells[k] }
        for line in 0..4 {
          for k in 0..8 { largest[k] = larger(largest[k], cells[8 * line + k]) }
        }
      }

      edit eight = sums[first..first + 8]
      for k in 0..8 {
        eight[k] =
          ((columns[4 * k] + columns[4 * k + 1]) + (columns[4 * k + 2] + columns[4 * k + 3])) * 0.25
      }
    }
  }

  var most = largest.max_by(each => each) else 0.0
  for block in done..sums.size {
    var columns = [0.0; side]
    for y in top..min(top + side, grid.height) {
      for k, cell in grid.row(y)[side * block..min(side * block + side, grid.width)] {
        columns[k] += cell
        most = larger(most, cell)
      }
    }

    sums[block] = ((columns[0] + columns[1]) + (columns[2] + columns[3])) * 0.25
  }

  most
}

inline fn larger(magnitude: F64, cell: F64) -> F64 {
  if (cell.abs() > magnitude) & (cell.abs() < F64.infinity()) { cell.abs() } else { magnitude }
}
