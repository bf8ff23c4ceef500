// Bounds the distance of every placement in a grid, and lists the leads that come close enough.

import masks
import ../chosen { Chosen }
import ../grid { Grid }
import ../orientation { Orientation }
import ../numbers/gauge {
  Gauge, Metric, Rank, any_room, energy_of, most_distance, rank_of_bound, underflow,
}
import ../numbers/rows { Row, lanes, plus, row_of, zeros }
import ./fourier { Complex, Fourier, complex_zeros }
import ./kernel { Kernels, Upcoming, is_symmetric }
import ./lead { Lead, side, within }
import ./sketch { Leeway, Sketch }
import ./tile { Band, Tile }

// A sweep covers the orientations that have one width and height. It goes a tile at a time, and a
// tile is two bands of positions, one above the other.
pub type Sweep {
  metric: Metric,
  center: F64,
  scale: F64,
  energy: F32,
  count: F32,
  width: Size,
  // How many positions there are in what's swept, across and down.
  columns: Size,
  rows: Size,
  // If that's a grid's blocks, then each position is a lead. `placements` is how many the grid
  // itself has, across and down.
  leeway: Leeway?,
  placements: (Int, Int),
  fourier: Fourier,
  band_rows: Size,
  tile_strips: Size,
  // A pose is the template upright or transposed. These are the orientations that are flips of
  // each.
  poses: List<List<Orientation>>,
  // Each has a rectangle for each pose, unless one symmetric mask serves them all. For correlation,
  // that's slid along with the weights too.
  weights: Kernels,
  masks: Kernels,
  has_one_mask: Bool,
}

// The top left position of a few tiles, side by side, that are swept as one job.
pub data Job { sweep: Size, left: Size, top: Size }

// A sweep lists the leads whose ranks are above `floor`, and no higher than `ceiling`. Their
// placements are left open if they're within `limit`.
pub data Wanted { floor: Int, ceiling: Rank, limit: Rank }

// Returns a sweep of the grid for each size that the orientations have. They have to fit in it.
// With a sketch, the sweeps are to be run on the grid's blocks.
pub fn sweeps_for(
  full: Gauge,
  sketch: read Sketch?,
  grid: Grid<F64>,
  orientations: [Orientation],
) -> List<Sweep> {
  poses = [false, true]
    .map(is_sideways => orientations.filter(orientation => orientation.is_sideways == is_sideways))
    .filter(pose => not pose.is_empty())
  poses.chunks(if full.mask.width == full.mask.height { 2 } else { 1 })
    .map(alike => Sweep.new(full, sketch, grid, alike))
}

fn Sweep.new(
  full: Gauge,
  sketch: read Sketch?,
  grid: Grid<F64>,
  poses: [List<Orientation>],
) -> Sweep {
  gauge = sketch?.gauge else full
  bases = poses.map(pose => if pose[0].is_sideways { Orientation.mirrored_270 } else { :upright })
  (weights, all_masks) =
    (bases.map(base => base.apply(gauge.weights)), bases.map(base => base.apply(gauge.mask)))
  mask = all_masks[0]
  has_one_mask = is_symmetric(mask) and all_masks.all(each => each == mask)

  (step, least_heights) = if sketch is none { (1, 3) } else { (side, 2) }
  (columns, rows) = (grid.width / step - mask.width + 1, grid.height / step - mask.height + 1)
  (full_width, full_height) = bases[0].size_of(full.mask.width, full.mask.height)

  // A transform wastes about as many rows as the template has, and a tile as many columns.
  enough = mask.height - 1 + rows.ceil_div(2).round_up(side)
  var size = 4
  while size < min(max(least_heights * mask.height, 32), enough) { size *= 2 }
  fourier = Fourier.new(size)
  Sweep {
    metric: gauge.metric,
    center: gauge.center,
    scale: gauge.scale,
    energy: F32(energy_of(gauge.weights.cells)),
    count: F32(energy_of(mask.cells)),
    width: mask.width,
    columns,
    rows,
    leeway: sketch?.leeway,
    placements: (grid.width - full_width + 1, grid.height - full_height + 1),
    band_rows: (size - mask.height + 1) / side * side,
    tile_strips: min(max(64, 2 * mask.width), columns).ceil_div(lanes),
    poses,
    weights: Kernels.new(
      weights,
      if has_one_mask and gauge.metric is :correlation { mask } else { none },
      fourier,
    ),
    masks: if has_one_mask {
      Kernels.new([], mask, fourier)
    } else {
      Kernels.new(all_masks, none, fourier)
    },
    has_one_mask,
    fourier,
  }
}

// A job is this many cells wide, or one tile if that's wider.
const job_columns = 256

fn Sweep.job_width(self) -> Size {
  (if @leeway is none { job_columns } else { job_columns / side }).round_up(@tile_strips * lanes)
}

pub fn jobs_of(sweeps: [Sweep]) -> List<Job> {
  var jobs = List<Job>()
  for i, sweep in sweeps {
    for top in 0..sweep.rows by 2 * sweep.band_rows {
      for left in 0..sweep.columns by sweep.job_width() { jobs.push(Job { sweep: i, left, top }) }
    }
  }

  jobs
}

// Guesses how long it would take to sweep the grid's cells.
pub fn cycles_to_sweep(gauge: Gauge, grid: Grid<F64>, orientations: [Orientation]) -> F64 {
  kernels = if is_symmetric(gauge.mask) {
    1.0
  } else if gauge.metric is :squares {
    1.4
  } else {
    2.0
  }

  per_cell = 10.0 + 0.3 * F64(gauge.mask.width + gauge.mask.height)
  F64(grid.cells.size) * per_cell * kernels * (0.4 + 0.075 * F64(orientations.size))
}

// One strip's sums: of the cells by the weights, of the cells by the masks, and of their squares by
// the masks. Each item of `spreads` is for a row of each band.
type StripSums {
  products: List<Complex>,
  totals: List<Complex>,
  squares: List<Complex>,
  spreads: List<Complex>,
}

// The first position of a strip.
data Place { left: Size, top: Size, orientation: Orientation }

// Returns the job's leads, and whether it may have met a missing cell.
pub simd fn Sweep.run(
  self,
  grid: Grid<F64>,
  job: Job,
  wanted: Wanted,
  chosen: Chosen,
) -> (List<Lead>, Bool) {
  size = @fourier.size
  needs_totals = @metric is :correlation and not @has_one_mask
  var sums = StripSums {
    products: List.filled(@weights.outputs() * size, complex_zeros),
    totals: List.filled(Int(needs_totals) * @masks.outputs() * size, complex_zeros),
    squares: List.filled(@masks.outputs() * size, complex_zeros),
    spreads: List.filled(@band_rows, complex_zeros),
  }

  var most_misfit = @metric.most_misfit(wanted.ceiling)
  if @leeway is some(leeway) {
    most_misfit = leeway.most_before_loosening(@metric, @energy, most_misfit)
  }

  var tile = Tile.new(@tile_strips, @width, @scale, @fourier), leads = List<Lead>()
  for left in job.left..min(job.left + @job_width(), @columns) by @tile_strips * lanes {
    tile.move_to([@band_at(grid, left, job.top), @band_at(grid, left, job.top + @band_rows)])
    for strip in 0..min(@tile_strips, (@columns - left).ceil_div(lanes)) {
      tile.read(strip, grid)
      least_misfit = @least_misfit_in(tile, strip)
      if least_misfit > most_misfit { continue }
      (lengths, square_lengths) = tile.transform(strip, @fourier)
      upper = Upcoming { cells: grid.cells, start: tile.next_start(0), stride: grid.width }
      lower = Upcoming { ..upper, start: tile.next_start(1) }
      @masks.slide(tile.squares, strip, upper, edit sums.squares)
      if needs_totals { @masks.slide(tile.cells, strip, upper, edit sums.totals) }
      @weights.slide(tile.cells, strip, lower, edit sums.products)

      if @has_one_mask {
        @find_spreads(0, :upright, lengths, square_lengths, edit sums)
      }

      for pose, orientations in @poses {
        (error, blur) = (F32(@weights.errors[pose]), @leeway?.product_doubt else 0.0)
        doubts = row_of(k => lengths[k].mul_add(error, blur))
        for orientation in orientations {
          if not @has_one_mask {
            @find_spreads(pose, orientation, lengths, square_lengths, edit sums)
          }

          (output, first) = @weights.place_of(pose, orientation)
          @fourier.inverse(edit sums.products.chunk(output, size))
          bounds = Bounds {
            products: sums.products[output * size + first..][..@band_rows],
            doubts,
            spreads: sums.spreads,
            least_misfit,
            most_misfit,
            rows: [@rows - job.top, @rows - job.top - @band_rows],
          }

          place = Place { left: left + strip * lanes, top: job.top, orientation }
          if @leeway is some(leeway) {
            @list_block_leads(leeway, bounds, place, wanted, chosen, edit leads)
          } else {
            @list_leads(bounds, place, wanted, chosen, edit leads)
          }
        }
      }
    }
  }

  (leads, tile.has_odd_cell)
}

// Returns a misfit that none of a strip's positions can beat, from how far its cells are from the
// template's. That only tells for squares, in the grid's own cells.
fn Sweep.least_misfit_in(self, tile: Tile, strip: Size) -> F32 {
  if @metric is :correlation or @leeway is not none { return 0.0 }
  length = tile.nearest_in(strip) * @count.sqrt() / 1.01 - @energy.sqrt()
  if length > 0.0 and length * length > underflow { length * length } else { 0.0 }
}

fn Sweep.band_at(self, grid: Grid<F64>, left: Size, top: Size) -> Band {
  Band {
    start: top * grid.width + left,
    origin: if @metric is :squares { @center } else { @origin_for(grid, left, top) },
  }
}

// Rounding grows with the cells' distance from the origin, so a band's is the mean of a few.
fn Sweep.origin_for(self, grid: Grid<F64>, left: Size, top: Size) -> F64 {
  (width, height) = (@tile_strips * lanes + @width, @fourier.size)
  var total = 0.0, count = 0
  for i in 0..9 {
    x = min(left + (1 + i % 3 * 2) * width / 6, grid.width - 1)
    value = grid.at(x, min(top + (1 + i / 3 * 2) * height / 6, grid.height - 1))
    if value.is_finite() { (total, count) = (total + value, count + 1) }
  }

  if count > 0 { total / F64(count) } else { 0.0 }
}

// Fills `sums.spreads` for one mask in one orientation. That uses up its spectra.
simd fn Sweep.find_spreads(
  self,
  mask: Size,
  orientation: Orientation,
  lengths: Row,
  square_lengths: Row,
  edit sums: StripSums,
) {
  (size, (output, first)) = (@fourier.size, @masks.place_of(mask, orientation))
  (error, blur) = (F32(@masks.errors[mask]), @leeway?.square_doubt else 0.0)
  total_doubts = row_of(k => lengths[k] * error)
  square_doubts = row_of(k => square_lengths[k].mul_add(error, blur))
  edit spreads = sums.spreads[..]
  @fourier.inverse(edit sums.squares.chunk(output, size))
  squares = sums.squares[output * size + first..][..spreads.size]
  if @metric is :squares {
    for y, edit spread in spreads {
      for band in 0..2 {
        spread[band] =
          Metric.squares.least_spread(zeros, zeros, squares[y][band], square_doubts, 0.0)
      }
    }

    return
  }

  edit spectrum = if @has_one_mask {
    sums.products[sums.products.size - size..]
  } else {
    sums.totals.chunk(output, size)
  }

  @fourier.inverse(edit spectrum)
  (totals, share) = (spectrum[first..][..spreads.size], 1.0 / @count)
  for y, edit spread in spreads {
    for band in 0..2 {
      spread[band] = Metric.correlation.least_spread(
        totals[y][band],
        total_doubts,
        squares[y][band],
        square_doubts,
        share,
      )
    }
  }
}

// What one strip's positions are judged by, in one orientation. Each product may be off by its
// lane's doubt. `rows` counts the positions from the top of each band to the bottom of the grid.
//
// No misfit is taken to be below `least_misfit`, by which a strip is skipped. Otherwise its leads
// could rank within the ceiling of a sweep that skipped them, and so under the floor of the next.
data Bounds {
  products: [Complex],
  doubts: Row,
  spreads: [Complex],
  least_misfit: F32,
  most_misfit: F32,
  rows: [Int; 2],
} where spreads.size == products.size

// Returns the first of the strip's items, from `start` on and in steps of 4, at which some position
// of 4 rows in either band may be close enough. Most strips have none.
inline fn Sweep.next_close(self, bounds: Bounds, start: Size) -> Size? {
  if @metric is :squares {
    next_close_by(:squares, @energy, bounds, start)
  } else {
    next_close_by(:correlation, @energy, bounds, start)
  }
}

inline fn next_close_by(metric: Metric, energy: F32, bounds: Bounds, start: Size) -> Size? {
  for y in start..min(bounds.products.size, bounds.rows[0]) by side {
    (products, spreads) = (bounds.products[y..y + side], bounds.spreads[y..y + side])
    var rooms = [zeros; 2 * side]
    for i in 0..2 * side {
      most = plus(products[i / 2][i % 2], bounds.doubts)
      rooms[i] = metric.room_to_fit(energy, most, spreads[i / 2][i % 2], bounds.most_misfit)
    }

    if any_room(rooms) == 0 { continue }
    if y < bounds.rows[1] or any_room([rooms[0], rooms[2], rooms[4], rooms[6]]) != 0 { return y }
  }

  none
}

inline fn Sweep.misfits(self, bounds: Bounds, y: Size, band: Size) -> Row {
  most = plus(bounds.products[y][band], bounds.doubts)
  misfits = @metric.least_misfit(row_of(_ => @energy), most, bounds.spreads[y][band])
  rows.higher(misfits, row_of(_ => bounds.least_misfit))
}

simd fn Sweep.list_leads(
  self,
  bounds: Bounds,
  place: Place,
  wanted: Wanted,
  chosen: Chosen,
  edit leads: List<Lead>,
) {
  (ceiling, limit) = (most_distance(wanted.ceiling), most_distance(wanted.limit))
  var start = 0
  while @next_close(bounds, start) is some(y) {
    start = y + side
    for band in 0..2 {
      if y >= bounds.rows[band] { continue }
      top = place.top + band * @band_rows + y
      var least = [F32.infinity(); lanes], open: u64 = 0
      for i in 0..side {
        distances = @metric.least_distance(@misfits(bounds, y + i, band))
        least = rows.lower(least, distances)
        open |= u64(masks.bitmask_x16(k => distances[k] <= limit)) << (lanes * i)
      }

      for half in [1, 2] { least = rows.lower(least, row_of(k => least[k ^ half])) }
      var close = masks.bitmask_x16(k => least[k] <= ceiling) & 0x1111
      while close != 0 {
        x = close.trailing_zeros()
        close &= close - 1
        rank = rank_of_bound(least[x], top)
        if not (wanted.floor < rank <= wanted.ceiling) { continue }
        var own: u16 = 0
        for i in 0..side { own |= u16((open >> (lanes * i + x)) & 15) << (side * i) }
        own &= within(place.left + x, top, @columns, @rows)
        var lead = Lead {
          rank,
          x: i32(place.left + x),
          y: i32(top),
          open: own,
          orientation: place.orientation,
        }

        if lead.survives(chosen) { leads.push(lead) }
      }
    }
  }
}

simd fn Sweep.list_block_leads(
  self,
  leeway: Leeway,
  bounds: Bounds,
  place: Place,
  wanted: Wanted,
  chosen: Chosen,
  edit leads: List<Lead>,
) {
  (ceiling, (left, above)) = (most_distance(wanted.ceiling), leeway.overhang(place.orientation))
  var start = 0
  while @next_close(bounds, start) is some(first) {
    start = first + side
    for i in 0..2 * side {
      (y, band) = (first + i / 2, i % 2)
      if y >= bounds.rows[band] { continue }
      misfits = @misfits(bounds, y, band)
      if masks.bitmask_x16(k => misfits[k] <= bounds.most_misfit) == 0 { continue }
      distances = @metric.least_distance(leeway.loosen(@metric, @energy, misfits))
      top = side * (place.top + band * @band_rows + y) - above
      var close = masks.bitmask_x16(k => distances[k] <= ceiling)
      while close != 0 {
        k = close.trailing_zeros()
        close &= close - 1
        (x, rank) = (side * (place.left + k) - left, rank_of_bound(distances[k], top))
        open = within(x, top, @placements.0, @placements.1)
        if open == 0 or not (wanted.floor < rank <= wanted.ceiling) { continue }
        var lead = Lead { rank, x: i32(x), y: i32(top), open, orientation: place.orientation }
        if lead.survives(chosen) { leads.push(lead) }
      }
    }
  }
}
