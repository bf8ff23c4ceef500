// The part of a grid that a sweep works on at one time: two bands of rows, a few strips wide.

import masks
import ./fourier { Complex, Fourier, complex_zeros }
import ./gauge { margin, measure, underflow }
import ./grid { Grid }
import ./kernel { Spectra }
import ./rows { Row, add_product, lanes, load, plus, row_of, store, zeros }

pub type Tile {
  // The width of what's slid over it, and how many more strips that reaches into.
  width: Size,
  margin_strips: Size,
  // Each strip's measured cells, with one band in each part. One more holds a strip's squares.
  strips: List<List<Complex>>,
  scratch: List<Complex>,
  // Each strip's lowest and highest cells, in each band and column.
  lows: List<Complex>,
  highs: List<Complex>,
  // Those before this strip have been transformed, if they're needed.
  ready: Size = 0,
  // The spectra of the cells and of their squares, and the energy of each of their columns.
  pub readonly cells: Spectra,
  pub readonly squares: Spectra,
  energies: List<F32>,
  square_energies: List<F32>,
}

// It has room for this many strips of positions.
pub fn Tile.new(strips: Size, width: Size, fourier: Fourier) -> Tile {
  margin_strips = (width - 1).ceil_div(lanes)
  all = strips + margin_strips
  Tile {
    width,
    margin_strips,
    strips: List.filled_by(all, _ => List.filled(fourier.size, complex_zeros)),
    scratch: List.filled(fourier.size, complex_zeros),
    lows: List.filled(all, complex_zeros),
    highs: List.filled(all, complex_zeros),
    cells: Spectra.new(all, fourier),
    squares: Spectra.new(all, fourier),
    energies: List.filled(all * lanes, F32(0)),
    square_energies: List.filled(all * lanes, F32(0)),
  }
}

// Reads one band's cells for this many strips of positions from (left, top).
pub simd fn Tile.read(
  edit self,
  band: Size,
  grid: Grid<F64>,
  left: Size,
  top: Size,
  strips: Size,
  origin: F64,
  scale: F64,
) {
  require band < 2

  @ready = 0
  cells = grid.cells[..]
  for strip in 0..strips + @margin_strips {
    var at = top * grid.width + left + strip * lanes
    var lows = [F32.infinity(); lanes], highs = [-F32.infinity(); lanes]
    for edit item in @strips[strip] {
      cells.prefetch(at + lanes + 7)
      cells.prefetch(at + lanes + 15)
      row = measure(cells, at, origin, scale)
      item[band] = row
      (lows, highs) =
        (rows.lower(lows, row), row_of(k => if row[k] > highs[k] { row[k] } else { highs[k] }))
      at += grid.width
    }

    (@lows[strip][band], @highs[strip][band]) = (lows, highs)
  }
}

// Whether all the cells that a strip's positions cover are further than this from the origin.
pub inline fn Tile.is_all_beyond(self, strip: Size, reach: F32) -> Bool {
  for each in strip..=strip + @margin_strips {
    for band in 0..2 {
      (lows, highs) = (@lows[each][band], @highs[each][band])
      if masks.bitmask_x16(k => (lows[k] > reach) | (highs[k] < -reach)) != ~u16(0) { return false }
    }
  }

  true
}

// Transforms what a strip's positions cover. Strips have to be asked for in order. For each of its
// positions, returns upper bounds on the Euclidean length of the columns that it covers, and on
// that of their squares.
pub simd fn Tile.prepare(edit self, strip: Size, fourier: Fourier) -> (Row, Row) {
  for next in max(@ready, strip)..=strip + @margin_strips {
    edit items = @strips[next][..]
    edit all_squares = @scratch[..items.size]
    var energies = [zeros; 2], square_energies = [zeros; 2]
    for y, item in items {
      for band in 0..2 {
        squares = row_of(k => item[band][k] * item[band][k])
        all_squares[y][band] = squares
        energies[band] = plus(energies[band], squares)
        add_product(edit square_energies[band], squares, squares)
      }
    }

    store(edit @energies, next * lanes, plus(energies[0], energies[1]))
    store(edit @square_energies, next * lanes, plus(square_energies[0], square_energies[1]))
    @cells.set(next, edit items, fourier)
    @squares.set(next, edit all_squares, fourier)
  }

  @ready = strip + @margin_strips + 1
  (@lengths_from(@energies[strip * lanes..]), @lengths_from(@square_energies[strip * lanes..]))
}

inline fn Tile.lengths_from(self, energies: [F32]) -> Row {
  var totals = zeros
  for x in 0..@width { totals = plus(totals, load(energies, x)) }
  growth = 1.0 + margin * F32(@scratch.size + @width)
  row_of(k => totals[k].mul_add(growth, underflow).sqrt())
}
