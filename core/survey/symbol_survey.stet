// A survey for counting mismatches, for when a large template may overhang the grid.
//
// The hints for whole placements are the counts that have already been made. Near the edges, each
// symbol's matches are counted for a tile at a time: by sliding if it's common, and otherwise by a
// vote from each pair of cells that have it.

import parallel
import ../bitmap { block }
import ../grid { Frame, Grid }
import ../left_out { left_out_near }
import ../orientation { Orientation }
import ../partial { Share, is_rival }
import ../suppression { Detection }
import ../terms { Terms }
import ../symbols/counted { Block }
import ../symbols/partial_symbols { SymbolViewer }
import ../symbols/tally { Format }
import ./hints { Hint, Patience, Segment, bits_of, no_hint, segment_width }
import ./spectrum { Sheet, Sums, lanes, line_of }
import ./tiling { Board, Bracket, Tiling, tilings_for }

// Returns rivals that include each partly seen placement that's to be reported. `blocks` has the
// counts of the whole ones. Only a wrong hint could make it return none.
pub fn rivals<T: Owned + Copy + Equal>(
  viewer: SymbolViewer<T>,
  terms: Terms,
  share: Share,
  format: Format,
  blocks: [Block],
) -> List<Detection>? {
  claim if result is some(all) {
    every each in all { is_rival(viewer, terms, share, each) }
  }

  // Nothing is proved of the hints, so what they lead to is counted again.
  proposed = try propose(viewer, terms, share, format, blocks)
  counted = parallel.map(proposed, each => {
    rival_at(viewer, terms, share, each.x, each.y, each.orientation)
  })

  for i, each in proposed {
    if counted[i] != each { return none }
  }

  proposed
}

fn rival_at<T: Owned + Copy + Equal>(
  viewer: SymbolViewer<T>,
  terms: Terms,
  share: Share,
  x: Int,
  y: Int,
  orientation: Orientation,
) -> Detection? {
  claim if result is some(each) { is_rival(viewer, terms, share, each) }

  rival = try viewer.glimpse(x, y, orientation).detection(x, y, orientation, share, terms.max_cost)
  is_left_in = left_out_near(terms.spacing.area(rival), terms.left_out).is_empty()
  if is_left_in and terms.orientations.has(orientation) { rival } else { none }
}

fn propose<T: Owned + Copy + Equal>(
  viewer: SymbolViewer<T>,
  terms: Terms,
  share: Share,
  format: Format,
  blocks: [Block],
) -> List<Detection>? {
  var segments = List<Segment>()
  for found in take parallel.map(blocks, each => segments_of_block(each, format, terms)) {
    segments.append(found)
  }

  alphabet = Alphabet<T>.of(viewer.template.cells)
  for each in tilings_for(terms, share.least) {
    (columns, rows) = (terms.width - each.width + 1, terms.height - each.height + 1)
    edges = each.tiles.filter(tile => not tile.is_inside(max(columns, 0), max(rows, 0)))
    found = parallel.map(edges, tile => {
      sheet = each.sheet_under(tile, viewer.grid, cell => F64(alphabet.symbols.find(cell) else -1))
      segments_of_tile(tile, each, sheet, alphabet.pattern, share, terms.max_cost)
    })

    for some_segments in take found { segments.append(some_segments) }
  }

  // These hints are exact, so ties cost nothing.
  patience = Patience { without_twins: Size.max_items(), in_all: Size.max_items() }
  hints.follow(
    segments,
    terms,
    patience,
    () => [],
    (x, y, orientation) => { rival_at(viewer, terms, share, x, y, orientation) },
  )
}

fn segments_of_block(counted: Block, format: Format, terms: Terms) -> List<Segment> {
  (width, height) = (terms.spacing.width, terms.spacing.height)
  orientations = bits_of(terms.orientations.filter(each => {
    each.size_of(width, height) == counted.family.size_of(width, height)
  }))

  var segments = List<Segment>()
  for k in 0..block {
    if tally.has(counted.counts[tally.out], k) { continue }
    var level = 0
    for digit in reverse counted.counts[1..] { level = 2 * level + Int(tally.has(digit, k)) }
    contenders = u8(1) << counted.orientation_number(k)
    hint = Hint { cost: F64(level - format.zero), unseen: 0, contenders, is_exact: true }

    (x, y) = ((counted.start + k) % terms.width, (counted.start + k) / terms.width)
    if not (segments.last() is some(last) and last.y == y and x - last.x < segment_width) {
      segments.push(Segment { x, y, orientations, hints: [] })
    }

    edit segment = segments[segments.size - 1]
    segment.hints.grow_to(x - segment.x, no_hint)
    segment.hints.push(hint)
  }

  segments
}

// The template's symbols, commonest first. Each is known by its position among them.
data Alphabet<T: Owned + Copy + Equal> { symbols: List<T>, pattern: Pattern }

// `numbers` has the upright template's symbols, with NaN where it's masked, and `places` has the
// columns and rows of each symbol's cells.
data Pattern { numbers: Grid<F64>, places: List<List<(Size, Size)>> }

fn Alphabet.of(cells: Grid<T?>) -> Alphabet<T> {
  var symbols = List<T>(), places = List<List<(Size, Size)>>()
  for at, cell in cells.cells {
    symbol = cell else continue
    number = symbols.find(symbol) else symbols.size
    if number == symbols.size {
      symbols.push(symbol)
      places.push([])
    }

    places[number].push((at % cells.width, at / cells.width))
  }

  order = List<Size>.filled_by(symbols.size, i => i).sorted_by(i => -places[i].size)
  var numbers = List.filled(cells.cells.size, F64.nan())
  for number, i in order {
    for (x, y) in places[i] { numbers[y * cells.width + x] = F64(number) }
  }

  Alphabet {
    symbols: order.map(i => symbols[i]),
    pattern: Pattern { numbers: cells.with_cells(numbers), places: order.map(i => places[i]) },
  }
}

// `sheet` has the symbols under the tile, with -1 for any that the template doesn't have.
simd fn segments_of_tile(
  tile: Frame,
  tiling: Tiling,
  sheet: Sheet,
  pattern: Pattern,
  share: Share,
  max_cost: F64,
) -> List<Segment> {
  // Votes are kept in a list that has room for the template to hang over every edge of the sheet.
  transform = tiling.transform
  stride = transform.width + tiling.width
  origin = tiling.height * stride + tiling.width
  var voters = pattern.places.map(_ => List<Size>())
  for at, line in sheet.lines {
    start = origin + at % transform.height * stride + at / transform.height * lanes
    for k, number in line {
      if number.to_int() is some(symbol) and symbol >= 0 { voters[symbol].push(start + k) }
    }
  }

  // Sliding takes about as long as three votes for each cell.
  var common = List<F64>()
  for symbol, edit own in voters {
    if own.size * pattern.places[symbol].size <= 3 * transform.width * transform.height { continue }
    common.push(F64(symbol))
    own.clear()
  }

  pairs = tiling.pairs()
  sums = slide_symbols(common, tile, tiling, sheet, pattern)
  var board = Board.new(tile, max_cost)
  var votes = List.filled((transform.height + tiling.height) * stride, u32(0))
  for i, (counts, matches) in sums {
    for part, orientation in pairs[i] {
      votes.fill(0)
      steps = orientation.steps(pattern.numbers.width, pattern.numbers.height, stride)
      for symbol, places in pattern.places {
        for (x, y) in places {
          offset = steps.to(x, y)
          for at in voters[symbol] { votes[at - offset] += 1 }
        }
      }

      board.note(orientation, at => {
        (seen, slid) = (counts.whole_line(at, part), matches.whole_line(at, part))
        voted = votes[origin + at % tile.height * stride + at / tile.height * lanes..][..lanes]
        wrong = line_of(k => seen[k] - slid[k] - F64(voted[k]))
        Bracket.of_totals(wrong, wrong, seen, share)
      })
    }
  }

  board.segments(tiling.orientations)
}

// For each pair of orientations, counts the cells that each placement sees, and those in which it
// matches one of these symbols.
fn slide_symbols(
  symbols: [F64],
  tile: Frame,
  tiling: Tiling,
  sheet: Sheet,
  pattern: Pattern,
) -> List<(Sums, Sums)> {
  (transform, cells) = (tiling.transform, [sheet])
  poses = tiling.pairs().map(pair => tiling.sheets_of(pattern.numbers, pair))
  var matches = poses.map(_ => transform.no_products())
  for symbol in symbols {
    found = transform.spectrum(cells, number => if number == symbol { 1.0 } else { 0.0 })
    matches.parallel_each((i, edit products) => {
      wanted = transform.spectrum(poses[i], number => if number == symbol { 1.0 } else { 0.0 })
      transform.add_products(found, wanted, edit products)
    })
  }

  inside = transform.spectrum(cells, _ => 1.0)
  parallel.filled_by(poses.size, i => {
    counts =
      transform.slide(inside, transform.spectrum(poses[i], _ => 1.0), tile.width, tile.height)
    (counts, transform.sums_of(matches[i], tile.width, tile.height))
  })
}
