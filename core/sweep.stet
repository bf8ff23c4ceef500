// Bounds the distance of every placement in a grid, and lists the leads that come close enough.

import masks
import ./chosen { Chosen }
import ./fourier { Complex, Fourier, complex_zeros }
import ./gauge { Gauge, Metric, Rank, energy_of, margin, measure, rank_of_bound, underflow }
import ./grid { Grid }
import ./kernel { Kernel, Spectra }
import ./lead { Lead, side, within }
import ./orientation { Orientation }
import ./sketch { Leeway, Sketch }
import ./rows { Row, add_product, lanes, load, plus, row_of, store, zeros }

// A sweep covers the orientations that have one width and height. It goes a tile at a time, and a
// tile is two bands of positions, one above the other.
pub type Sweep {
  metric: Metric,
  center: F64,
  scale: F64,
  width: Size,
  height: Size,
  // How many positions there are in what's swept, across and down.
  columns: Size,
  rows: Size,
  // If that's a grid's blocks, then each position is a lead. `placements` is how many the grid
  // itself has, across and down.
  leeway: Leeway?,
  placements: (Int, Int),
  fourier: Fourier,
  band_rows: Size,
  tile_strips: Size,
  poses: List<Pose>,
  energy: F32,
  one_over_count: F32,
}

// The template upright or transposed, and the orientations that are flips of that. `mask` is none
// if the pose before has the same symmetric mask, so that its sums serve again.
data Pose { weights: Kernel, mask: Kernel?, orientations: List<Orientation> }

// The top left position of a few tiles, side by side, that are swept as one job.
pub data Job { sweep: Size, left: Size, top: Size }

// A sweep lists the leads whose ranks are above `floor`, and no higher than `ceiling`. Their
// placements are left open if they're within `limit`.
pub data Wanted { floor: Int, ceiling: Rank, limit: Rank }

// Returns a sweep of the grid for each size that the orientations have. They have to fit in it.
// With a sketch, the sweeps are to be run on the grid's blocks.
pub fn sweeps_for(
  full: Gauge,
  sketch: Sketch?,
  grid: Grid<F64>,
  orientations: [Orientation],
) -> List<Sweep> {
  gauge = sketch?.gauge else full
  var sweeps = List<Sweep>(), last_mask: Grid<F64>? = none
  for base in [Orientation.upright, :mirrored_270] {
    flips = orientations.filter(orientation => orientation.is_sideways == base.is_sideways)
    (weights, mask) = (base.apply(gauge.weights), base.apply(gauge.mask))
    if flips.is_empty() { continue }
    if sweeps.is_empty() or full.mask.width != full.mask.height {
      (width, height) = base.size_of(full.mask.width, full.mask.height)
      placements = (grid.width - width + 1, grid.height - height + 1)
      sweeps.push(Sweep.new(gauge, mask, sketch?.leeway, grid, placements))
    }

    edit sweep = sweeps[sweeps.size - 1]
    is_shared = last_mask == mask and sweep.poses.last()?.mask?.is_symmetric == true
    sweep.poses.push(Pose {
      weights: Kernel.new(weights, sweep.fourier),
      mask: if is_shared { none } else { Kernel.new(mask, sweep.fourier) },
      orientations: flips,
    })

    last_mask = mask
  }

  sweeps
}

fn Sweep.new(
  gauge: Gauge,
  mask: Grid<F64>,
  leeway: Leeway?,
  grid: Grid<F64>,
  placements: (Int, Int),
) -> Sweep {
  (width, height) = (mask.width, mask.height)
  step = if leeway is none { 1 } else { side }
  (columns, rows) = (grid.width / step - width + 1, grid.height / step - height + 1)

  // A transform wastes about as many rows as the template has, and a tile as many columns.
  var size = 4
  while size < min(
    max(if leeway is none { 3 * height } else { 2 * height }, 32),
    height - 1 + rows.ceil_div(2).round_up(side),
  ) {
    size *= 2
  }

  Sweep {
    metric: gauge.metric,
    center: gauge.center,
    scale: gauge.scale,
    width,
    height,
    columns,
    rows,
    leeway,
    placements,
    fourier: Fourier.new(size),
    band_rows: (size - height + 1) / side * side,
    tile_strips: min(max(64, 2 * width), columns).ceil_div(lanes),
    poses: [],
    energy: F32(energy_of(gauge.weights.cells)),
    one_over_count: F32(1.0 / energy_of(mask.cells)),
  }
}

// A job is this many cells wide, or one tile if that's wider.
const job_columns = 256

fn Sweep.job_width(self) -> Size {
  (if @leeway is none { job_columns } else { job_columns / side }).round_up(@tile_strips * lanes)
}

pub fn jobs_of(sweeps: [Sweep]) -> List<Job> {
  var jobs = List<Job>()
  for i, sweep in sweeps {
    for top in 0..sweep.rows by 2 * sweep.band_rows {
      for left in 0..sweep.columns by sweep.job_width() { jobs.push(Job { sweep: i, left, top }) }
    }
  }

  jobs
}

// The spectra of a tile's cells and of their squares, and the energy of each of their columns.
type Tile { cells: Spectra, squares: Spectra, energies: List<F32>, square_energies: List<F32> }

pub simd fn Sweep.run(
  self,
  grid: Grid<F64>,
  job: Job,
  wanted: Wanted,
  chosen: Chosen,
) -> List<Lead> {
  (size, margin_strips) = (@fourier.size, (@width - 1).ceil_div(lanes))
  all_strips = @tile_strips + margin_strips
  var tile = Tile {
    cells: Spectra.new(all_strips, @fourier),
    squares: Spectra.new(all_strips, @fourier),
    energies: List.filled(all_strips * lanes, F32(0)),
    square_energies: List.filled(all_strips * lanes, F32(0)),
  }

  var leads = List<Lead>(), spreads = List.filled(@band_rows, complex_zeros)
  var products = List.filled(4 * size, complex_zeros), squares = copy products
  var totals = if @metric is :squares { [] } else { copy products }
  for left in job.left..min(job.left + @job_width(), @columns) by @tile_strips * lanes {
    strips = min(@tile_strips, (@columns - left).ceil_div(lanes))
    @read(grid, left, job.top, strips + margin_strips, edit tile, edit products)
    for strip in 0..strips {
      lengths = @lengths_of(tile.energies[strip * lanes..])
      square_lengths = @lengths_of(tile.square_energies[strip * lanes..])
      for pose in @poses {
        if pose.mask is some(mask) {
          mask.slide(tile.squares, strip, edit squares)
          if @metric is :correlation { mask.slide(tile.cells, strip, edit totals) }
        }

        pose.weights.slide(tile.cells, strip, edit products)
        for i, orientation in pose.orientations {
          if pose.mask is some(mask) and (i == 0 or not mask.is_symmetric) {
            @find_spreads(
              mask,
              orientation,
              edit totals,
              lengths,
              edit squares,
              square_lengths,
              edit spreads,
            )
          }

          (flip, top) = pose.weights.place_of(orientation)
          edit sums = products.chunk(flip, size)
          if i == 0 or not pose.weights.is_symmetric { @fourier.inverse(edit sums) }
          blur = @leeway?.product_doubt else 0.0
          doubts = row_of(k => lengths[k].mul_add(F32(pose.weights.error), blur))
          place = Place { left: left + strip * lanes, top: job.top, orientation }
          @list_leads(
            sums[top..top + @band_rows],
            doubts,
            spreads,
            place,
            wanted,
            chosen,
            edit leads,
          )
        }
      }
    }
  }

  leads
}

// Fills the tile from the grid. `scratch` has room for two strips.
simd fn Sweep.read(
  self,
  grid: Grid<F64>,
  left: Size,
  top: Size,
  strips: Size,
  edit tile: Tile,
  edit scratch: [Complex],
) {
  size = @fourier.size
  origins = [@origin_for(grid, left, top), @origin_for(grid, left, top + @band_rows)]
  for strip in 0..strips {
    var energies = zeros, square_energies = zeros
    for band in 0..2 {
      var at = (top + band * @band_rows) * grid.width + left + strip * lanes
      for y in 0..size {
        grid.cells.prefetch(at + 2 * lanes)
        grid.cells.prefetch(at + 2 * lanes + 8)
        cells = measure(grid.cells, at, origins[band], @scale)
        squares = row_of(k => cells[k] * cells[k])
        scratch[y][band] = cells
        scratch[size + y][band] = squares
        energies = plus(energies, squares)
        add_product(edit square_energies, squares, squares)
        at += grid.width
      }
    }

    store(edit tile.energies, strip * lanes, energies)
    store(edit tile.square_energies, strip * lanes, square_energies)
    tile.cells.set(strip, edit scratch[..size], @fourier)
    tile.squares.set(strip, edit scratch[size..2 * size], @fourier)
  }
}

// Rounding grows with the cells' distance from the origin, so a band's is the mean of a few.
fn Sweep.origin_for(self, grid: Grid<F64>, left: Size, top: Size) -> F64 {
  if @metric is :squares { return @center }
  (width, height) = (@tile_strips * lanes + @width, @fourier.size)
  var total = 0.0, count = 0
  for i in 0..9 {
    x = min(left + (1 + i % 3 * 2) * width / 6, grid.width - 1)
    value = grid.at(x, min(top + (1 + i / 3 * 2) * height / 6, grid.height - 1))
    if value.is_finite() { (total, count) = (total + value, count + 1) }
  }

  if count > 0 { total / F64(count) } else { 0.0 }
}

// Returns an upper bound on the Euclidean length of the columns that each position covers.
inline fn Sweep.lengths_of(self, energies: [F32]) -> Row {
  var totals = zeros
  for x in 0..@width { totals = plus(totals, load(energies, x)) }
  growth = 1.0 + margin * F32(@fourier.size + @width)
  row_of(k => totals[k].mul_add(growth, underflow).sqrt())
}

simd fn Sweep.find_spreads(
  self,
  mask: Kernel,
  orientation: Orientation,
  edit all_totals: [Complex],
  lengths: Row,
  edit all_squares: [Complex],
  square_lengths: Row,
  edit spreads: [Complex],
) {
  (flip, top) = mask.place_of(orientation)
  total_doubts = row_of(k => lengths[k] * F32(mask.error))
  blur = @leeway?.square_doubt else 0.0
  square_doubts = row_of(k => square_lengths[k].mul_add(F32(mask.error), blur))
  edit squares = all_squares.chunk(flip, @fourier.size)
  @fourier.inverse(edit squares)
  if @metric is :squares {
    for y, edit spread in spreads {
      for band in 0..2 {
        spread[band] =
          Metric.squares.least_spread(zeros, zeros, squares[top + y][band], square_doubts, 0.0)
      }
    }

    return
  }

  edit totals = all_totals.chunk(flip, @fourier.size)
  @fourier.inverse(edit totals)
  for y, edit spread in spreads {
    for band in 0..2 {
      spread[band] = Metric.correlation.least_spread(
        totals[top + y][band],
        total_doubts,
        squares[top + y][band],
        square_doubts,
        @one_over_count,
      )
    }
  }
}

// The first position of a strip.
data Place { left: Size, top: Size, orientation: Orientation }

simd fn Sweep.list_leads(
  self,
  products: [Complex],
  doubts: Row,
  spreads: [Complex],
  place: Place,
  wanted: Wanted,
  chosen: Chosen,
  edit leads: List<Lead>,
) {
  require spreads.size == products.size

  if @leeway is some(leeway) {
    return @list_block_leads(leeway, products, doubts, spreads, place, wanted, chosen, edit leads)
  }

  most_misfit = @metric.most_misfit(wanted.ceiling)
  (energies, limit) = (row_of(_ => @energy), gauge.most_distance(wanted.limit))
  for y in 0..products.size by side {
    (sums, spread) = (products[y..y + side], spreads[y..y + side])
    for band in 0..2 {
      var close: u16 = 0
      for i in 0..side {
        close |= @metric.may_fit(@energy, plus(sums[i][band], doubts), spread[i][band], most_misfit)
      }

      top = place.top + band * @band_rows + y
      if close == 0 or top >= @rows { continue }

      var least = [F32.infinity(); lanes], open: [u16; side] = [0; side]
      for i in 0..side {
        misfits = @metric.least_misfit(energies, plus(sums[i][band], doubts), spread[i][band])
        distances = @metric.least_distance(misfits)
        least = row_of(k => if distances[k] < least[k] { distances[k] } else { least[k] })
        open[i] = masks.bitmask_x16(k => distances[k] <= limit)
      }

      for x in 0..lanes by side {
        if (close >> x) & 15 == 0 { continue }
        rank = rank_of_bound(min(min(least[x], least[x + 1]), min(least[x + 2], least[x + 3])), top)
        if not (wanted.floor < rank <= wanted.ceiling) { continue }
        var lead = Lead {
          rank,
          x: i32(place.left + x),
          y: i32(top),
          open: 0,
          orientation: place.orientation,
        }

        for i in 0..side { lead.open |= ((open[i] >> x) & 15) << (side * i) }
        lead.open &= within(lead.x, lead.y, @columns, @rows)
        if lead.survives(chosen) { leads.push(lead) }
      }
    }
  }
}

simd fn Sweep.list_block_leads(
  self,
  leeway: Leeway,
  products: [Complex],
  doubts: Row,
  spreads: [Complex],
  place: Place,
  wanted: Wanted,
  chosen: Chosen,
  edit leads: List<Lead>,
) {
  require spreads.size == products.size

  most_misfit = leeway.most_before_loosening(@metric, @energy, @metric.most_misfit(wanted.ceiling))
  (left, above) = leeway.overhang(place.orientation)
  for band in 0..2 {
    top = place.top + band * @band_rows
    for y in 0..min(products.size, @rows - top) {
      (sums, spread) = (plus(products[y][band], doubts), spreads[y][band])
      var close = @metric.may_fit(@energy, sums, spread, most_misfit)
      if close == 0 { continue }

      misfits = @metric.least_misfit(row_of(_ => @energy), sums, spread)
      distances = @metric.least_distance(leeway.loosen(@metric, @energy, misfits))
      lead_y = side * (top + y) - above
      while close != 0 {
        k = close.trailing_zeros()
        close &= close - 1
        rank = rank_of_bound(distances[k], lead_y)
        if not (wanted.floor < rank <= wanted.ceiling) { continue }
        lead_x = side * (place.left + k) - left
        open = within(lead_x, lead_y, @placements.0, @placements.1)
        var lead = Lead {
          rank,
          x: i32(lead_x),
          y: i32(lead_y),
          open,
          orientation: place.orientation,
        }

        if lead.survives(chosen) { leads.push(lead) }
      }
    }
  }
}

// Guesses how long it would take to sweep the grid's cells.
pub fn cycles_to_sweep(gauge: Gauge, grid: Grid<F64>, orientations: [Orientation]) -> F64 {
  is_symmetric = Orientation.turned_180.apply(gauge.mask) == gauge.mask
  kernels = if is_symmetric { 1.0 } else if gauge.metric is :squares { 1.4 } else { 2.0 }
  per_cell = 10.0 + 0.3 * F64(gauge.mask.width + gauge.mask.height)
  F64(grid.cells.size) * per_cell * kernels * (0.4 + 0.075 * F64(orientations.size))
}
