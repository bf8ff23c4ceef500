// The part of a grid that a sweep works on at one time: two bands of rows, a few strips wide. It's
// read and transformed a strip at a time, as the sweep gets to it.

import ../grid { Grid }
import ../numbers/gauge { margin, measure, underflow }
import ../numbers/rows { Row, add_product, lanes, load, plus, row_of, store, zeros }
import ./fourier { Complex, Fourier, complex_zeros }
import ./kernel { Spectra }

// Where a band starts in the grid's list of cells, and what its cells are measured from.
pub data Band { start: Size, origin: F64 }

pub type Tile {
  // The width of what's slid over it, and how many more strips that reaches into.
  width: Size,
  margin_strips: Size,
  scale: F64,
  bands: [Band; 2] = [Band { start: 0, origin: 0.0 }; 2],
  // How many strips have been read, and how many have been transformed or passed over.
  strips_read: Size = 0,
  strips_ready: Size = 0,
  // The measured cells of the last few strips that were read, with one band in each part.
  recent: List<List<Complex>>,
  scratch: List<Complex>,
  // For each strip, how near its cells come to the origin, if each column is all on one side.
  nearest: List<F32>,
  // Whether it has read a cell that's missing, or too large to measure.
  pub readonly has_odd_cell: Bool = false,
  // The spectra of the cells and of their squares, and the energy of each of their columns.
  pub readonly cells: Spectra,
  pub readonly squares: Spectra,
  energies: List<F32>,
  square_energies: List<F32>,
}

// It has room for this many strips of positions.
pub fn Tile.new(strips: Size, width: Size, scale: F64, fourier: Fourier) -> Tile {
  margin_strips = (width - 1).ceil_div(lanes)
  all = strips + margin_strips
  Tile {
    width,
    margin_strips,
    scale,
    recent: List.filled_by(margin_strips + 1, _ => List.filled(fourier.size, complex_zeros)),
    scratch: List.filled(fourier.size, complex_zeros),
    nearest: List.filled(all, F32(0)),
    cells: Spectra.new(all, fourier),
    squares: Spectra.new(all, fourier),
    energies: List.filled(all * lanes, F32(0)),
    square_energies: List.filled(all * lanes, F32(0)),
  }
}

pub fn Tile.move_to(edit self, bands: [Band; 2]) {
  (@bands, @strips_read, @strips_ready) = (bands, 0, 0)
}

// Reads what a strip's positions cover. Each strip has to be asked for in turn.
pub simd fn Tile.read(edit self, strip: Size, grid: Grid<F64>) {
  (cells, scale) = (grid.cells[..], @scale)
  var has_odd_cell = false
  for next in @strips_read..=strip + @margin_strips {
    var nearest = [F32.infinity(); lanes]
    edit items = @recent[next % @recent.size][..]
    for band in 0..2 {
      var lows = [F32.infinity(); lanes], highs = [-F32.infinity(); lanes]
      var at = @bands[band].start + next * lanes
      origin = @bands[band].origin
      for edit item in items {
        cells.prefetch(at + 8 * grid.width + 7)
        cells.prefetch(at + 8 * grid.width + 15)
        row = measure(cells, at, origin, scale, edit has_odd_cell)
        item[band] = row
        (lows, highs) = (rows.lower(lows, row), rows.higher(highs, row))
        at += grid.width
      }

      nearest = rows.lower(nearest, rows.higher(lows, row_of(k => -highs[k])))
    }

    @nearest[next] = rows.least(nearest)
  }

  @strips_read = strip + @margin_strips + 1
  @has_odd_cell = @has_odd_cell or has_odd_cell
}

// Returns where a band's next strip starts in the grid's list of cells.
pub fn Tile.next_start(self, band: Size) -> Size { @bands[band].start + @strips_read * lanes }

// None of the cells that a strip's positions cover is nearer to the origin than this.
pub fn Tile.nearest_in(self, strip: Size) -> F32 {
  var least = F32.infinity()
  for nearest in @nearest[strip..=strip + @margin_strips] { least = min(least, nearest) }
  least
}

// Transforms what was read for the latest strip. For each of its positions, returns upper bounds on
// the Euclidean length of the columns that it covers, and on that of their squares.
pub simd fn Tile.transform(edit self, strip: Size, fourier: Fourier) -> (Row, Row) {
  for next in max(@strips_ready, strip)..@strips_read {
    edit items = @recent[next % @recent.size][..]
    edit all_squares = @scratch[..items.size]
    var energies = [zeros; 2], square_energies = [zeros; 2]
    for y, item in items {
      for band in 0..2 {
        squares = row_of(k => item[band][k] * item[band][k])
        all_squares[y][band] = squares
        energies[band] = plus(energies[band], squares)
        add_product(edit square_energies[band], squares, squares)
      }
    }

    store(edit @energies, next * lanes, plus(energies[0], energies[1]))
    store(edit @square_energies, next * lanes, plus(square_energies[0], square_energies[1]))
    @cells.set(next, edit items, fourier)
    @squares.set(next, edit all_squares, fourier)
  }

  @strips_ready = @strips_read
  (@lengths_from(@energies[strip * lanes..]), @lengths_from(@square_energies[strip * lanes..]))
}

inline fn Tile.lengths_from(self, energies: [F32]) -> Row {
  var totals = zeros
  for x in 0..@width { totals = plus(totals, load(energies, x)) }
  growth = 1.0 + margin * F32(@scratch.size + @width)
  row_of(k => totals[k].mul_add(growth, underflow).sqrt())
}
