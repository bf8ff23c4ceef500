// The template as it looks in a grid's blocks.
//
// There are 16 ways for a placement to line up with the blocks, one for each placement of a lead,
// and each such *phase* gives the template other block sums. Only the blocks that lie wholly in its
// compared cells in every phase are used.

import ../grid { Grid }
import ../orientation { Orientation }
import ../numbers/gauge { Gauge, Metric, energy_of, margin, mean_of, most_distance, underflow }
import ../numbers/rows { Row, add_multiple, lanes, plus, roundoff, row_of, zeros }
import ./blocks { Blocks }
import ./lead { Lead, side }
import ./window { Stencil }

pub type Sketch {
  // For the grid of blocks. Its weights are the mean of all the phases'.
  pub readonly gauge: Gauge,
  pub readonly leeway: Leeway,
  // Each used block's weight in each phase, in fours, and each phase's energy and length.
  weights: List<[Row; 4]>,
  energies: Row,
  lengths: Row,
  pub readonly count: Size,
  // By position in Orientation.all.
  views: List<View>,
}

// `places` says where each used block is in the window, and `phases` has each placement's phase.
// `anchor` is a used block near the middle.
type View { stencil: Stencil, places: List<[u32; 4]>, phases: [u32; lanes], anchor: (Size, Size) }

// What a sweep of the blocks has to allow for.
pub data Leeway {
  // The upright template's columns and rows that are past the last block in every phase.
  spare_columns: Size,
  spare_rows: Size,
  // For squares, no phase's weights are further than `across` from the mean weights. For
  // correlation, each phase's go at least `along` in the mean's direction, and at most `across` in
  // any other.
  along: F32,
  across: F32,
  // What the rounding of the blocks' sums adds to the doubts about products and squares.
  product_doubt: F32,
  square_doubt: F32,
}

// Returns none if no block is used. The blocks' blur is left out until `allow_for`.
pub fn Sketch.new(full: Gauge) -> Sketch? {
  (width, height) = ((full.mask.width - side + 1) / side, (full.mask.height - side + 1) / side)
  if width <= 0 or height <= 0 { return none }
  (sums, counts) = (box_sums(full.weights), box_sums(full.mask))
  mask = Grid<F64>.filled_by(width, height, (x, y) => {
    F64(Int(phases_at(counts, x, y).all(count => count == F64(side))))
  })

  used = List
    .filled_by(mask.cells.size, i => (i % width, i / width))
    .filter(((x, y)) => mask.at(x, y) == 1.0)
  if used.is_empty() { return none }
  var blocks = used.map(((x, y)) => phases_at(sums, x, y))
  if full.metric is :correlation {
    for k in 0..lanes {
      mean = mean_of(blocks.map(block => block[k]))
      for edit block in blocks { block[k] -= mean }
    }
  }

  means = blocks.map(block => mean_of(block))
  var cells = List.filled(width * height, 0.0)
  var weights = List.filled(used.size.ceil_div(4), [zeros; 4])
  for i, (x, y) in used {
    cells[y * width + x] = means[i]
    weights[i / 4][i % 4] = row_of(k => F32(blocks[i][k]))
  }

  energies = row_of(k => F32(energy_of(blocks.map(block => block[k]))))
  (along, across) = spread_about(means, blocks, full.metric)
  Sketch {
    gauge: Gauge { ..full, center: full.center * F64(side), weights: mask.with_cells(cells), mask },
    leeway: Leeway {
      spare_columns: (full.mask.width - side + 1) % side,
      spare_rows: (full.mask.height - side + 1) % side,
      along,
      across,
      product_doubt: 0.0,
      square_doubt: 0.0,
    },
    weights,
    energies,
    lengths: row_of(k => energies[k].sqrt()),
    count: used.size,
    views: Orientation.all.map(orientation => View.new(mask, used, orientation)),
  }
}

// Returns the sum of the 4 by 4 cells from each position, divided by 4.
fn box_sums(grid: Grid<F64>) -> Grid<F64> {
  (cells, width) = (grid.cells[..], grid.width)
  columns = List.filled_by(cells.size - 3 * width, i => {
    (cells[i] + cells[i + width]) + (cells[i + 2 * width] + cells[i + 3 * width])
  })

  Grid<F64>.filled_by(width - 3, grid.height - 3, (x, y) => {
    four = columns[y * width + x..y * width + x + 4]
    ((four[0] + four[1]) + (four[2] + four[3])) * 0.25
  })
}

// In phase k, the first block starts at the template's cell (k % 4, k / 4).
fn phases_at(sums: Grid<F64>, x: Size, y: Size) -> [F64; lanes] {
  var phases = [0.0; lanes]
  for k in 0..lanes {
    phases[k] = sums.at(side * x + k % side, side * y + k / side)
  }

  phases
}

// Returns a leeway's `along` and `across`, with a margin that's far more than rounding needs.
fn spread_about(means: [F64], blocks: [[F64; lanes]], metric: Metric) -> (F32, F32) {
  energy = energy_of(means)
  var along = F64.infinity(), across = 0.0
  for k in 0..lanes {
    var product = 0.0, off = 0.0
    for i, mean in means { product += mean * blocks[i][k] }
    gain = if metric is :correlation and energy > 0.0 { product / energy } else { 1.0 }
    for i, mean in means { off += (blocks[i][k] - gain * mean).powi(2) }
    (along, across) = (min(along, gain * energy.sqrt()), max(across, off.sqrt()))
  }

  slack = 1e-5 * (energy.sqrt() + across + 1.0)
  (F32(along - slack), F32(across + slack))
}

fn View.new(mask: Grid<F64>, used: [(Int, Int)], orientation: Orientation) -> View {
  look = orientation.apply(mask)
  stencil = Stencil.new(look.width, look.height, (x, y) => look.at(x, y) == 1.0)
  steps = orientation.steps(mask.width, mask.height, stencil.stride())

  // The last four is filled up with the first block, whose weights are 0 there.
  var places = List.filled(used.size.ceil_div(4), [u32(steps.to(used[0].0, used[0].1)); 4])
  for i, (x, y) in used { places[i / 4][i % 4] = u32(steps.to(x, y)) }

  var phases = [u32(0); lanes]
  for k in 0..lanes {
    across = if orientation.flips_x { k % side } else { side - 1 - k % side }
    down = if orientation.flips_y { k / side } else { side - 1 - k / side }
    (x, y) = orientation.size_of(across, down)
    phases[k] = u32(side * y + x)
  }

  middle = Int(places[places.size / 2][0])
  View { stencil, places, phases, anchor: (middle % stencil.stride(), middle / stencil.stride()) }
}

// Whether the blocks show enough of the template to rule out many placements.
pub fn Sketch.is_telling(self) -> Bool {
  @count >= 20 and (@gauge.metric is :squares or @leeway.along > 0.75)
}

// Allows for the rounding of the blocks' sums. Returns false if there's too much of it, as when a
// few cells are vastly larger than the rest.
pub fn Sketch.allow_for(edit self, blocks: Blocks) -> Bool {
  blur = blocks.blur * @gauge.scale
  if not (blur < 1e-7) { return false }

  // For any d and part p, (d - length)^2 >= d^2 (1 - p) - length^2 / p. `margin` has room for p.
  length = blur * F64(@count).sqrt()
  @leeway.square_doubt = F32(length * length / roundoff)
  @leeway.product_doubt = F32(length * 2.0 * F64(@lengths.max_by(each => each) else 0.0))
  true
}

// Returns how far a lead's top left placement is from its first block, across and down.
pub fn Leeway.overhang(self, orientation: Orientation) -> (Size, Size) {
  (columns, rows) = orientation.size_of(@spare_columns, @spare_rows)
  (side - 1 + Int(orientation.flips_x) * columns, side - 1 + Int(orientation.flips_y) * rows)
}

// Turns misfits of the mean weights, which have this energy, into ones that no phase can beat.
pub inline fn Leeway.loosen(self, metric: Metric, energy: F32, misfits: Row) -> Row {
  var lengths = row_of(k => misfits[k].sqrt().mul_add(1.0 - margin, -@across))
  if metric is :correlation {
    // The angle to a phase is at least that to the mean, less the angle between those two.
    factor = (1.0 - margin) / energy
    parts = row_of(k => misfits[k] * factor)
    lengths = row_of(k => @along * parts[k].sqrt() - @across * (1.0 - parts[k]).sqrt())
  }

  row_of(k => if lengths[k] > 0.0 { lengths[k] * lengths[k] } else { 0.0 })
}

// Returns a misfit that's no less than any that `loosen` takes to `most` or less.
pub fn Leeway.most_before_loosening(self, metric: Metric, energy: F32, most: F32) -> F32 {
  if metric is :squares { return (most.sqrt() + @across).powi(2) * 1.001 }
  if most >= @along * @along or @along <= 0.0 { return F32.infinity() }
  angle = @across.atan2(@along) + (most.sqrt() / @along.hypot(@across)).asin()
  energy * (angle.sin().powi(2) + 0.001)
}

// More than rounding can raise an exact correlation. `margin` doesn't cover that here, since it's a
// part of the blocks' energy, which may be next to none.
const score_doubt: F32 = 1e-9

// Tightens a lead by each phase's own weights, and rules out the placements that are beyond the
// limit. `window` is scratch space.
pub simd fn Sketch.tighten(
  self,
  blocks: Blocks,
  edit lead: Lead,
  limit: F32,
  edit window: List<F32>,
) {
  view = @views[Int(lead.orientation)]
  (left, top) = @leeway.overhang(lead.orientation)
  (x, y) = ((Int(lead.x) + left) / side, (Int(lead.y) + top) / side)
  (metric, anchor) = (@gauge.metric, view.anchor)
  origin = if metric is :squares {
    @gauge.center
  } else {
    blocks.sums.at(x + anchor.0, y + anchor.1)
  }

  (total, squares) = view.stencil.read(blocks.sums, x, y, origin, @gauge.scale, edit window)

  var sums = [zeros; 4]
  weights = @weights[..view.places.size]
  for i, places in view.places {
    for j in 0..4 { add_multiple(edit sums[j], weights[i][j], window[places[j]]) }
  }

  products = plus(plus(sums[0], sums[1]), plus(sums[2], sums[3]))

  // The 16 is for the roundings of the inputs, and the last additions.
  doubt = F32(F64(max(view.stencil.roundings(), weights.size) + 16) * roundoff)
  length = (squares + underflow).sqrt() * doubt
  spreads = metric.least_spread(
    row_of(_ => total),
    row_of(_ => length * F32(@count).sqrt()),
    row_of(_ => squares),
    row_of(_ => squares * doubt + underflow + @leeway.square_doubt),
    1.0 / F32(@count),
  )

  most_products = row_of(k => products[k] + length.mul_add(@lengths[k], @leeway.product_doubt))
  by_phase = metric.least_distance(metric.least_misfit(@energies, most_products, spreads))
  spare = if metric is :correlation { score_doubt } else { 0.0 }
  lead.narrow(row_of(k => by_phase[Int(view.phases[k] & 15)] - spare), limit)
}
