// Brackets the cost of every placement over numbers, whole or partly seen, from sums over its seen
// cells. A NaN, which is what an overflow leads to, only makes a bracket useless.

import parallel
import random
import ../grid { Frame, Grid }
import ../orientation { Orientation }
import ../partial { Share }
import ../template { Template }
import ../numbers/gauge { Metric }
import ./hints { Segment }
import ./spectrum { Line, Sheet, Spectrum, Sums, Transform, lanes, line_of }
import ./tiling { Board, Bracket, Tiling }

// A value is measured as `(value - origin) * scale`.
internal data Ruler { origin: F64, scale: F64 }

inline fn Ruler.measure(self, value: F64) -> F64 { (value - @origin) * @scale }

// `ruler` is for the template, and its scale is a power of two. For squares it's the grid's too.
internal data Bracketing {
  metric: Metric,
  grid: read Grid<F64>,
  template: read Template<F64>,
  ruler: Ruler,
  share: Share,
  max_cost: F64,
}

// The template in a pair of orientations, and whether their masks are those of the pair before.
data Poses { orientations: List<Orientation>, layers: Layers, repeats_masks: Bool }

internal fn Bracketing.segments(self, tiling: Tiling) -> List<Segment> {
  (values, pairs) = (@template.cells.map(cell => cell else F64.nan()), tiling.pairs())
  mask = @template.cells.map(cell => cell is none)
  masks = pairs.map(pair => pair.map(orientation => orientation.apply(mask)))
  poses = parallel.filled_by(pairs.size, i => Poses {
    orientations: pairs[i],
    layers: @layers_of(tiling.sheets_of(values, pairs[i]), @ruler, tiling.transform),
    repeats_masks: i > 0 and masks[i] == masks[i - 1],
  })

  var segments = List<Segment>()
  for found in take parallel.map(tiling.tiles, tile => @segments_of(tile, tiling, poses)) {
    segments.append(found)
  }

  segments
}

// The spectra of a tile or of a pair of poses: of a 1 for each cell that counts, of those cells'
// measured values, and of the numbers of their plateaus.
data Layers { ones: Spectrum, values: Powers, plateaus: Powers?, has_fraction: Bool }

data Powers { first: Spectrum, second: Spectrum }

fn Bracketing.layers_of(self, sheets: [Sheet], ruler: Ruler, transform: Transform) -> Layers {
  plateaus = if @metric is :correlation { plateaus_in(sheets[0], @share.least) } else { [] }
  Layers {
    ones: transform.spectrum(sheets, _ => 1.0),
    values: Powers.of(sheets, ruler, transform),
    plateaus: if plateaus.is_empty() {
      none
    } else {
      numbered = sheets.map(sheet => numbered_by(plateaus, sheet))
      Powers.of(numbered, Ruler { origin: 0.0, scale: 1.0 }, transform)
    },
    has_fraction: has_fraction(sheets[0]),
  }
}

fn Powers.of(sheets: [Sheet], ruler: Ruler, transform: Transform) -> Powers {
  Powers {
    first: transform.spectrum(sheets, value => ruler.measure(value)),
    second: transform.spectrum(sheets, value => ruler.measure(value) * ruler.measure(value)),
  }
}

simd fn has_fraction(sheet: Sheet) -> Bool {
  var fractions = [0.0; lanes]
  for line in sheet.lines {
    fractions = line_of(k => if line[k] > line[k].floor() { 1.0 } else { fractions[k] })
  }

  fractions.sum() > 0.0
}

// With no more than this, the sums of their numbers can be rounded and multiplied exactly.
const most_plateaus = 64

// Rounding hides whether a placement's seen cells are all equal, and so have no correlation. Small
// whole numbers would show it, so one is given to each *plateau*, which is a value that enough
// cells seem to have.
fn plateaus_in(sheet: Sheet, enough: Size) -> List<F64> {
  // A sample is drawn from each stretch of cells, since evenly spaced ones could all be in one row.
  var counts = Map<u64, Int>(), rng = random.new(0)
  step = enough / 64 + 1
  for stretch in 0..sheet.lines.size * lanes / step {
    at = stretch * step + rng.below(step)
    value = sheet.lines[at / lanes][at % lanes]
    if not value.is_nan() { counts.increment(value.bits()) }
  }

  counts.entry_list()
    .filter(entry => 2 * entry.value * step >= enough)
    .sorted_by(entry => -entry.value)
    .first_items(most_plateaus)
    .map(entry => F64.from_bits(entry.key))
}

// The plateaus are numbered from 1, and any other cell gets 0.
simd fn numbered_by(plateaus: [F64], sheet: Sheet) -> Sheet {
  var lines = List.filled(sheet.lines.size, [0.0; lanes])
  for at, line in sheet.lines {
    var numbers = [0.0; lanes]
    for i, value in plateaus {
      numbers = line_of(k => if line[k] == value { F64(i + 1) } else { numbers[k] })
    }

    lines[at] = numbers
  }

  Sheet { lines }
}

// Rounding grows with the cells' distance from the origin, so a tile's is their mean.
simd fn Ruler.around(sheet: Sheet) -> Ruler {
  var totals = [0.0; lanes], counts = [0.0; lanes], reaches = [0.0; lanes]
  for line in sheet.lines {
    totals = line_of(k => if line[k].is_nan() { totals[k] } else { totals[k] + line[k] })
    counts = line_of(k => if line[k].is_nan() { counts[k] } else { counts[k] + 1.0 })
  }

  origin = totals.sum() / max(counts.sum(), 1.0)
  for line in sheet.lines {
    distances = line_of(k => (line[k] - origin).abs())
    reaches = line_of(k => if distances[k] > reaches[k] { distances[k] } else { reaches[k] })
  }

  reach = reaches.max_by(each => each) else panic("a line has lanes")
  Ruler { origin, scale: if reach > 0.0 { 1.0 / reach } else { 1.0 } }
}

// The sums of some numbers over each placement's seen cells, and of their squares.
data Moments { totals: Sums, squares: Sums }

// The moments of one side, which is the grid or the template.
data Side { values: Moments, plateaus: Moments }

// All that a pair of poses' placements in one tile are judged by.
data Evidence { counts: read Sums, products: read Sums, wanted: read Side, found: read Side }

fn Bracketing.segments_of(self, tile: Frame, tiling: Tiling, all: [Poses]) -> List<Segment> {
  (transform, columns, rows) = (tiling.transform, tile.width, tile.height)
  sheet = tiling.sheet_under(tile, @grid, cell => if cell.is_finite() { cell } else { F64.nan() })
  ruler = if @metric is :squares { @ruler } else { Ruler.around(sheet) }
  cells = @layers_of([sheet], ruler, transform)
  var board = Board.new(tile, @max_cost), under_masks: (Sums, Side)? = none
  for Poses { orientations, layers, repeats_masks } in all {
    if not repeats_masks {
      seen = transform.slide(cells.ones, layers.ones, columns, rows)
      side =
        @side_of(cells, seen, tile, layer => transform.slide(layer, layers.ones, columns, rows))
      under_masks = (seen, side)
    }

    (counts, found) = under_masks else panic("the first masks aren't a repeat")
    wanted =
      @side_of(layers, counts, tile, layer => transform.slide(cells.ones, layer, columns, rows))
    products = transform.slide(cells.values.first, layers.values.first, columns, rows)
    evidence = Evidence { counts, products, wanted, found }
    for part, orientation in orientations {
      if @metric is :squares {
        is_whole = not (cells.has_fraction or layers.has_fraction)
        @note_squares(evidence, part, is_whole, orientation, edit board)
      } else {
        @note_correlations(evidence, part, orientation, edit board)
      }
    }
  }

  board.segments(tiling.orientations)
}

// It only adds up the plateaus if some placement needs them.
inline fn Bracketing.side_of(
  self,
  layers: Layers,
  counts: Sums,
  tile: Frame,
  add_up: fn(Spectrum) -> Sums,
) -> Side {
  nothing = add_up(Spectrum.zero())
  totals = if @metric is :squares { nothing } else { add_up(layers.values.first) }
  var side = Side {
    values: Moments { totals, squares: add_up(layers.values.second) },
    plateaus: Moments { totals: nothing, squares: nothing },
  }

  if layers.plateaus is some(numbers) and side.may_be_flat(counts, tile, @share.least) {
    side.plateaus = Moments { totals: add_up(numbers.first), squares: add_up(numbers.second) }
  }

  side
}

// Whether some placement that sees enough has an energy that may be 0.
simd fn Side.may_be_flat(self, counts: Sums, tile: Frame, least_seen: Size) -> Bool {
  for at in 0..tile.width.ceil_div(lanes) * tile.height {
    for part in 0..2 {
      seen = counts.whole_line(at, part)
      spread = @spread_at(at, part, seen, line_of(k => 1.0 / seen[k]))
      var doubtful = 0
      for k in 0..lanes {
        doubtful += Int(
          (seen[k] >= F64(least_seen)) & (not (spread.energies[k] > spread.doubts[k]))
        )
      }

      if doubtful > 0 { return true }
    }
  }

  false
}

// If every value `is_whole`, so is every total, and the bracket can usually close on it.
simd fn Bracketing.note_squares(
  self,
  evidence: Evidence,
  part: Size,
  is_whole: Bool,
  orientation: Orientation,
  edit board: Board,
) {
  (wanted, found) = (evidence.wanted.values.squares, evidence.found.values.squares)
  doubt = wanted.doubt + found.doubt + 2.0 * evidence.products.doubt
  (compared, unit) = (F64(@share.compared), 1.0 / (@ruler.scale * @ruler.scale))

  // This is for the rounding in an exact total.
  slack = (compared + 8.0) * F64.epsilon()
  board.note(orientation, at => {
    (seen, products) = (evidence.counts.whole_line(at, part), evidence.products.line(at, part))
    (wanted_squares, found_squares) = (wanted.line(at, part), found.line(at, part))
    totals = line_of(k => wanted_squares[k] + found_squares[k] - 2.0 * products[k])
    var lows = line_of(k => (totals[k] - doubt) * (1.0 - slack) * unit)
    var highs = line_of(k => (totals[k] + doubt) * (1.0 + slack) * unit)
    if is_whole {
      (lows, highs) = (line_of(k => lows[k].ceil()), line_of(k => highs[k].floor()))
    }

    Bracket.of_totals(lows, highs, seen, @share)
  })
}

simd fn Bracketing.note_correlations(
  self,
  evidence: Evidence,
  part: Size,
  orientation: Orientation,
  edit board: Board,
) {
  Evidence { counts, products, wanted, found } = evidence
  (compared, least) = (F64(@share.compared), F64(max(@share.least, 2)))

  // This is for the rounding in an exact score, which is then rounded to 12 places.
  slack = 1e-12 + 4.0 * (compared + 16.0) * F64.epsilon()
  board.note(orientation, at => {
    (seen, sums) = (counts.whole_line(at, part), products.line(at, part))
    shares = line_of(k => 1.0 / seen[k])
    (a, b) = (wanted.spread_at(at, part, seen, shares), found.spread_at(at, part, seen, shares))
    (a_doubt, b_doubt) = (wanted.values.totals.doubt, found.values.totals.doubt)
    scales = line_of(k => 1.0 / (a.energies[k] * b.energies[k]).sqrt())
    costs = line_of(k => (a.totals[k] * b.totals[k] * shares[k] - sums[k]) * scales[k])

    // An energy that's off by some part of itself moves a correlation by less than that part.
    doubts = line_of(k => {
      of_means = a_doubt * (b.totals[k].abs() + b_doubt) + b_doubt * a.totals[k].abs()
      of_energies = (a.doubts[k] * b.energies[k] + b.doubts[k] * a.energies[k]) * scales[k]
      doubt = (products.doubt + of_means * shares[k] + of_energies) * scales[k] + slack
      is_sure = (a.energies[k] > a.doubts[k]) & (b.energies[k] > b.doubts[k])
      if is_sure { doubt } else { F64.nan() }
    })

    Bracket {
      lows: line_of(k => {
        low = if costs[k] - doubts[k] > -1.0 { costs[k] - doubts[k] } else { -1.0 }
        if (seen[k] < least) | (a.flats[k] + b.flats[k] > 0.0) { F64.infinity() } else { low }
      }),
      highs: line_of(k => {
        high = costs[k] + doubts[k]
        if (seen[k] < least) | high.is_nan() { F64.infinity() } else { high }
      }),
      unseen: line_of(k => compared - seen[k]),
    }
  })
}

// An energy is the sum of the seen values' squared distances from their mean, and is off by at most
// its doubt. `flats` is 1 where they're known to be all equal, and otherwise 0.
data Spread { totals: Line, energies: Line, doubts: Line, flats: Line }

// `shares` has 1 over each of `seen`.
inline fn Side.spread_at(self, at: Size, part: Size, seen: Line, shares: Line) -> Spread {
  (totals, squares) = (@values.totals.line(at, part), @values.squares.line(at, part))
  (total_doubt, square_doubt) = (@values.totals.doubt, @values.squares.doubt)
  numbers = @plateaus.totals.whole_line(at, part)
  number_squares = @plateaus.squares.whole_line(at, part)
  Spread {
    totals,
    energies: line_of(k => squares[k] - totals[k] * totals[k] * shares[k]),
    doubts: line_of(
      k => square_doubt + (2.0 * totals[k].abs() + total_doubt) * total_doubt * shares[k]
    ),
    flats: line_of(k => {
      is_flat = (numbers[k] > 0.0) & (numbers[k] * numbers[k] == seen[k] * number_squares[k])
      if is_flat { 1.0 } else { 0.0 }
    }),
  }
}
