// Turns quick, rounded sums over a placement into a bound that its exact cost can't beat.
//
// The bound is on a placement's *distance*, which is 0 for a perfect match: the squared difference
// in scaled units, or 1 less the correlation. Each step errs toward 0, and so does a NaN, which is
// what an overflow leads to. So odd numbers can only make a bound useless, and never wrong.

import masks
import ../grid { Grid }
import ../template { Template }
import ./levels { Scale }
import ./rows { Row, lanes, roundoff, row_of, zeros }

pub type Metric = squares | correlation

// A grid's value is measured as `(value - origin) * scale`, where the scale is a power of two. For
// squares the origin is `center`. A correlation doesn't depend on it, so a nearby value serves
// best.
//
// `weights` has the upright template's values, measured like that for squares, and with a mean of 0
// and a length of 1 for correlation. `mask` is 1 at each compared cell. Both are 0 elsewhere.
pub data Gauge { metric: Metric, center: F64, scale: F64, weights: Grid<F64>, mask: Grid<F64> }

// The margins here allow for the rounding in an exact score of up to this many cells.
pub const most_cells = 1 << 20

// Returns none for a template or a magnitude that the margins weren't made for. The grid can't be
// empty, and a template for correlation can't be flat.
pub fn Gauge.new(metric: Metric, grid: Grid<F64>, template: Template<F64>) -> Gauge? {
  if template.cells.cells.size > most_cells { return none }
  values = template.cells.cells.filter_map(cell => cell)
  levels = Scale.of(values)
  mean = if levels.range > 0.0 { mean_of(values.map(value => levels.level(value))) } else { 0.0 }
  mask = template.cells.map(cell => if cell is none { 0.0 } else { 1.0 })
  match metric {
    :squares => {
      center = levels.low + mean * levels.range
      scale = try scale_for(if levels.range > 0.0 { levels.range } else { spread_of(grid) })
      weights = template.cells.map(cell => ((cell else center) - center) * scale)
      Gauge { metric, center, scale, weights, mask }
    }
    :correlation => {
      scale = try scale_for(spread_of(grid))
      deviations =
        template.cells.map(cell => cell.map(value => levels.level(value) - mean) else 0.0)
      length = energy_of(deviations.cells).sqrt()
      Gauge { metric, center: 0.0, scale, weights: deviations.map(each => each / length), mask }
    }
  }
}

pub fn mean_of(values: [F64]) -> F64 {
  var mean = 0.0
  for value in values { mean += value / F64(values.size) }
  mean
}

pub fn energy_of(values: [F64]) -> F64 {
  var energy = 0.0
  for value in values { energy += value * value }
  energy
}

fn scale_for(spread: F64) -> F64? {
  if 1e-100 < spread < 1e100 { F64(1).ldexp(-spread.frexp().1) } else { none }
}

// Guesses how far apart the grid's values usually are.
fn spread_of(grid: Grid<F64>) -> F64 {
  // A large prime step keeps the samples from lining up in one column.
  sample = List.filled_by(64, i => grid.cells[i * 2_654_435_761 % grid.cells.size])
  gaps = List
    .filled_by(sample.size - 1, i => (sample[i + 1] - sample[i]).abs())
    .filter(gap => gap > 0.0)
    .sorted_by(gap => gap)
  gaps.get(gaps.size / 2) else 1.0
}

// Measures the 16 cells from this index. A cell that's missing, or outside the list, comes out as
// 0, since no placement that has a score compares it. `is_odd` is set if there may be one.
pub inline fn measure(cells: [F64], at: Int, origin: F64, scale: F64, edit is_odd: Bool) -> Row {
  claim every k in 0..lanes {
    if cells.get(at + k) is some(cell) and cell.is_finite() {
      identical(result[k], F32((cell - origin) * scale))
    }
  }

  if 0 <= at <= cells.size - lanes {
    part = cells[at..at + lanes]
    row = row_of(k => F32((part[k] - origin) * scale))
    if masks.bitmask_x16(k => not row[k].is_finite()) == 0 { return row }
    is_odd = true
    return row_of(k => if part[k].is_finite() { row[k] } else { 0.0 })
  }

  if at >= cells.size { return zeros }
  is_odd = true
  measure_at_edge(cells, at, origin, scale)
}

fn measure_at_edge(cells: [F64], at: Int, origin: F64, scale: F64) -> Row {
  row_of(k => if cells.get(at + k) is some(cell) and cell.is_finite() {
    F32((cell - origin) * scale)
  } else {
    0.0
  })
}

// More than a few roundings can change a result, as a part of the largest number involved.
pub const margin = F32(16.0 * roundoff)

// More than all the products that underflow in one sum can add up to.
pub const underflow: F32 = 1e-30

// Returns a lower bound on the measured cells' sum of squares. For correlation that's about their
// own mean. A doubt is the most that a sum may be off by.
pub inline fn Metric.least_spread(
  self,
  totals: Row,
  total_doubts: Row,
  squares: Row,
  square_doubts: Row,
  one_over_count: F32,
) -> Row {
  about_origin = row_of(k => squares[k].mul_add(1.0 - margin, -square_doubts[k]))
  if self is :squares { return about_origin }
  most = row_of(k => totals[k].abs() + total_doubts[k])
  row_of(k => (most[k] * most[k]).mul_add(-one_over_count, about_origin[k]))
}

// Returns a lower bound on the sum of the squared differences between the weights and the cells.
// For correlation the cells are first given the best brightness and contrast, which is what
// leaves 1 - r^2 of the weights' energy. `products` is an upper bound on the sum of their products.
pub inline fn Metric.least_misfit(self, energies: Row, products: Row, spreads: Row) -> Row {
  energy = row_of(k => energies[k] * (1.0 - margin))
  var misfits = row_of(k => products[k].mul_add(-2.0, energy[k] + spreads[k]))
  if self is :correlation {
    positive = row_of(k => if products[k] < 0.0 { 0.0 } else { products[k] })
    left = row_of(k => energy[k] - positive[k] * positive[k] / spreads[k])
    misfits = row_of(k => if spreads[k] > 0.0 { left[k] } else { 0.0 })
  }

  row_of(k => if misfits[k] > 0.0 { misfits[k] } else { 0.0 })
}

// Returns a number that's negative in each lane whose least misfit is more than `most`, apart from
// a few that are very close. It's quicker than finding the misfits, since it doesn't divide.
pub inline fn Metric.room_to_fit(self, energy: F32, products: Row, spreads: Row, most: F32) -> Row {
  if self is :squares {
    least_energy = energy * (1.0 - margin)
    return row_of(k => most - products[k].mul_add(-2.0, least_energy + spreads[k]))
  }

  needed = max(energy * (1.0 - 2.0 * margin) - most, 0.0)
  positive = row_of(k => if products[k] < 0.0 { 0.0 } else { products[k] })
  row_of(k => positive[k].mul_add(positive[k], -needed * spreads[k]))
}

// Sets the bit of each lane that isn't negative in some row. A NaN isn't.
pub inline fn any_room<n>(rooms: [Row; n]) -> u16 {
  ~masks.bitmask_x16(k => {
    var is_out = true
    for i in 0..n { is_out = is_out & (rooms[i][k] < 0.0) }
    is_out
  })
}

// A misfit of only some of the cells, or of their sums over blocks, is no more than that of all.
pub inline fn Metric.least_distance(self, misfits: Row) -> Row {
  if self is :squares { return misfits }
  row_of(k => misfits[k] / (1.0 + (1.0 - misfits[k]).sqrt()))
}

// Puts bounds and exact costs in one order. A lower rank means a better cost, or an equally perfect
// one in a higher row, so that a grid full of perfect matches needn't be searched to its end.
pub type Rank = u32

// A grid has to have fewer rows than this.
pub const first_imperfect: Rank = 1 << 31

// Returns a rank that no placement from row y down can beat, if its distance is at least this.
pub inline fn rank_of_bound(distance: F32, y: Int) -> Rank {
  if distance > 0.0 { first_imperfect | distance.bits() } else { u32(max(y, 0)) }
}

pub fn Gauge.rank_of_cost(self, cost: F64, y: Size) -> Rank {
  (perfect, unit) = if @metric is :squares { (0.0, @scale * @scale) } else { (-1.0, 1.0) }
  if cost > perfect { first_imperfect | F32((cost - perfect) * unit).bits() } else { u32(y) }
}

// Returns a cost that a placement can't beat, if its distance is at least this.
pub fn Gauge.least_cost(self, distance: F32) -> F64 {
  if @metric is :squares { F64(distance) / (@scale * @scale) } else { F64(distance) - 1.0 }
}

// Returns the greatest distance that has this rank or a lower one.
pub fn most_distance(rank: Rank) -> F32 {
  if rank < first_imperfect { 0.0 } else { F32.from_bits(rank - first_imperfect) }
}

// Returns a misfit that's no less than any whose least distance has this rank or a lower one.
pub fn Metric.most_misfit(self, rank: Rank) -> F32 {
  distance = most_distance(rank)
  if self is :squares { return distance }
  if distance < 1.0 { distance * (2.0 - distance) * (1.0 + margin) } else { 1.0 }
}
