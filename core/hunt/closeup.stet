// Bounds the distances of a lead's 16 placements from all of their cells, in single precision. The
// bounds are so tight that usually only the match itself then needs an exact score.

import masks
import parallel
import ../grid { Grid, Rect }
import ../orientation { Orientation }
import ../numbers/gauge { Gauge, energy_of, underflow }
import ../numbers/rows { Row, add_product, lanes, load, plus, roundoff, row_of, zeros }
import ./lead { Lead, side }
import ./window { Stencil }

// A closeup for each orientation that's searched, by its position in Orientation.all.
pub type Closeups { all: List<Closeup?> }

pub fn Closeups.new(gauge: Gauge, orientations: [Orientation]) -> Closeups {
  all = parallel.map(Orientation.all, orientation => {
    if orientations.has(orientation) { Closeup.new(gauge, orientation) } else { none }
  })

  Closeups { all }
}

pub fn Closeups.of(self, orientation: Orientation) -> read Closeup {
  @all[Int(orientation)] else panic("a lead's orientation is one that's searched")
}

// Returns the part of a lead's window that's inside the grid.
pub inline fn Closeups.window_of(self, lead: Lead, grid: Grid<F64>) -> Rect {
  cover = @of(lead.orientation).cover
  (x, y) = (max(Int(lead.x), 0), max(Int(lead.y), 0))
  (right, bottom) = (min(lead.x + cover.width, grid.width), min(lead.y + cover.height, grid.height))
  Rect { x, y, width: right - x, height: bottom - y }
}

// Returns the smallest rectangle around all of those, if there are any leads.
pub fn Closeups.around(self, leads: [Lead], grid: Grid<F64>) -> Rect? {
  var left = grid.width, top = grid.height, right = 0, bottom = 0
  for lead in leads {
    Rect { x, y, width, height } = @window_of(lead, grid)
    (left, top, right, bottom) =
      (min(left, x), min(top, y), max(right, x + width), max(bottom, y + height))
  }

  if leads.is_empty() {
    none
  } else {
    Rect { x: left, y: top, width: right - left, height: bottom - top }
  }
}

// The template in one orientation. A lead's window is the rectangle that its placements cover.
pub type Closeup {
  // For each cell of the window, a bit for each placement that compares it.
  pub readonly cover: Grid<u16>,
  // The cells that every placement compares, and those that only some do.
  core: Stencil,
  fringe: List<Fringe>,
  strips: List<Strip>,
  // A compared cell that's near the template's middle.
  pub readonly anchor: (Size, Size),
  count: Size,
  energy: F32,
}

data Fringe { at: u32, placements: u16 }

// Sixteen columns of weights, from the first row that has a compared cell to the last, with three
// rows of zeros after them. `at` is where they start in the window.
data Strip { at: Size, weights: List<Row> }

// The fringe is added up this many cells at a time, which keeps its rounding small.
const batch = 64

fn Closeup.new(gauge: Gauge, orientation: Orientation) -> Closeup {
  (weights, mask) = (orientation.apply(gauge.weights), orientation.apply(gauge.mask))
  cover = cover_of(mask)
  core = Stencil.new(cover.width, cover.height, (x, y) => cover.at(x, y) == ~u16(0))
  var fringe = List<Fringe>()
  for y in 0..cover.height {
    for x, placements in cover.row(y) {
      if placements != 0 and placements != ~u16(0) {
        fringe.push(Fringe { at: u32(y * core.stride() + x), placements })
      }
    }
  }

  var strips = List<Strip>()
  for left in 0..mask.width by lanes {
    right = min(left + lanes, mask.width)
    used = List.filled_by(mask.height, y => mask.row(y)[left..right].has(1.0))
    top = used.find(true) else continue
    bottom = used.find_last_where(is_used => is_used) else top
    var strip = List.filled(bottom - top + side, zeros)
    for y in top..=bottom {
      for k, weight in weights.row(y)[left..right] { strip[y - top][k] = F32(weight) }
    }

    strips.push(Strip { at: top * core.stride() + left, weights: strip })
  }

  middle = mask.height / 2 * mask.width + mask.width / 2
  anchor = mask.cells[middle..].find(1.0).map(i => middle + i)
    else mask.cells.find(1.0)
    else panic("a template compares some cell")

  Closeup {
    cover,
    core,
    fringe,
    strips,
    anchor: (anchor % mask.width, anchor / mask.width),
    count: mask.cells.count(each => each == 1.0),
    energy: F32(energy_of(weights.cells)),
  }
}

simd fn cover_of(mask: Grid<F64>) -> Grid<u16> {
  (width, height) = (mask.width + side - 1, mask.height + side - 1)
  var cells = List.filled(width * height, u16(0)), line = List.filled(mask.width, u16(0))
  for y in 0..mask.height {
    for x, each in mask.row(y) { line[x] = u16(Int(each == 1.0)) }
    for k in 0..side * side {
      start = (y + k / side) * width + k % side
      edit covered = cells[start..start + line.size]
      for x, bit in line { covered[x] |= bit <<% k }
    }
  }

  Grid<u16>.new(width, height, cells) catch _ { panic("there's a cell for each position") }
}

// Returns a lower bound on the distance of each of the lead's open placements, of which there has
// to be one. It may rule out some that have no score. `window` is scratch space.
pub simd fn Closeup.distances(
  self,
  gauge: Gauge,
  grid: Grid<F64>,
  edit lead: Lead,
  edit window: List<F32>,
) -> Row {
  (x, y) = lead.position(masks.first_set_bit(lead.open))
  origin = if gauge.metric is :squares {
    gauge.center
  } else {
    grid.at(x + @anchor.0, y + @anchor.1)
  }

  (core_total, core_squares) = @core.read(grid, lead.x, lead.y, origin, gauge.scale, edit window)

  var totals = row_of(_ => core_total), squares = row_of(_ => core_squares)
  for part in @fringe.chunks(batch) {
    var part_totals = zeros, part_squares = zeros
    for cell in part {
      value = window[cell.at]
      counted = row_of(k => if (cell.placements >> k) & 1 == 1 { value } else { 0.0 })
      part_totals = plus(part_totals, counted)
      add_product(edit part_squares, counted, counted)
    }

    (totals, squares) = (plus(totals, part_totals), plus(squares, part_squares))
  }

  // A placement whose cells are all equal has no correlation.
  flat = masks.bitmask_x16(k => squares[k] == 0.0)
  if gauge.metric is :correlation and flat != 0 and not @has_faint_cell(gauge, grid, lead, origin) {
    lead.open &= ~flat
  }

  // The 16 is for the roundings of the inputs, and for adding up the lanes.
  doubt = F32(F64(max(@core.roundings(), batch) + @fringe.size / batch + 16) * roundoff)
  lengths = row_of(k => (squares[k] + underflow).sqrt() * doubt)
  (weights_length, mask_length) = (@energy.sqrt(), F32(@count).sqrt())
  products = @products(window)
  spreads = gauge.metric.least_spread(
    totals,
    row_of(k => lengths[k] * mask_length),
    squares,
    row_of(k => squares[k].mul_add(doubt, underflow)),
    1.0 / F32(@count),
  )

  most_products = row_of(k => lengths[k].mul_add(weights_length, products[k]))
  gauge.metric.least_distance(
    gauge.metric.least_misfit(row_of(_ => @energy), most_products, spreads)
  )
}

// Returns each placement's sum of the products of its cells and the weights.
simd fn Closeup.products(self, window: [F32]) -> Row {
  stride = @core.stride()
  var products = zeros
  for strip in @strips {
    var sums = [zeros; side * side], recent = [zeros; side], at = strip.at
    for weights in strip.weights {
      recent = [weights, recent[0], recent[1], recent[2]]
      part = window[at..at + lanes + side - 1]
      for across in 0..side {
        cells = load(part, across)
        for down in 0..side {
          add_product(edit sums[side * down + across], cells, recent[down])
        }
      }

      at += stride
    }

    for i in 0..8 { sums[i] = pair_sums(sums[2 * i], sums[2 * i + 1]) }
    for i in 0..4 { sums[i] = pair_sums(sums[2 * i], sums[2 * i + 1]) }
    products = plus(products, pair_sums(pair_sums(sums[0], sums[1]), pair_sums(sums[2], sums[3])))
  }

  products
}

// Adds each pair of neighboring lanes, in one row and then in the other.
inline fn pair_sums(first: Row, second: Row) -> Row {
  var both = [F32(0); 2 * lanes]
  for k in 0..lanes { both[k] = first[k] }
  for k in 0..lanes { both[lanes + k] = second[k] }
  row_of(k => both[2 * k] + both[2 * k + 1])
}

// Whether some cell of the window differs from the origin by so little that its square is lost.
simd fn Closeup.has_faint_cell(
  self,
  gauge: Gauge,
  grid: Grid<F64>,
  lead: Lead,
  origin: F64,
) -> Bool {
  (left, right) = (max(Int(lead.x), 0), min(Int(lead.x) + @cover.width, grid.width))
  least = 1e-18 / gauge.scale
  var faint = 0
  for y in max(Int(lead.y), 0)..min(Int(lead.y) + @cover.height, grid.height) {
    for cell in grid.row(y)[left..right] {
      faint += Int((cell != origin) & ((cell - origin).abs() < least))
    }
  }

  faint > 0
}
