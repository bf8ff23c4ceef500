// Cuts a search's corners into tiles that each fit one transform, and gathers a tile's hints.

import ../grid { Frame, Grid }
import ../orientation { Orientation }
import ../partial { Share, range_of }
import ../terms { Terms }
import ./hints { Hint, Segment, bits_of, segment_width }
import ./spectrum { Line, Sheet, Transform, lanes, line_of }

// It's for the orientations in which the template has this width and height.
internal data Tiling {
  orientations: List<Orientation>,
  width: Size,
  height: Size,
  corners: Frame,
  tiles: List<Frame>,
  transform: Transform,
}

// Returns a tiling for each size that has a placement, with the upright one first. Without
// `least_seen`, that's just the whole placements.
internal fn tilings_for(terms: Terms, least_seen: Size?) -> List<Tiling> {
  is_square = terms.spacing.width == terms.spacing.height
  [false, true].filter_map(is_other => {
    orientations =
      terms.orientations.filter(each => (each.is_sideways and not is_square) == is_other)
    Tiling.new(terms, least_seen, orientations)
  })
}

fn Tiling.new(terms: Terms, least_seen: Size?, orientations: [Orientation]) -> Tiling? {
  first = try orientations.first()
  (width, height) = first.size_of(terms.spacing.width, terms.spacing.height)
  corners = if least_seen is some(least) {
    (try range_of(terms, least, first)).corners
  } else {
    if not terms.have_placement(0, 0, first) { return none }
    Frame { x: 0, y: 0, width: terms.width - width + 1, height: terms.height - height + 1 }
  }

  transform = Transform.new(size_for(width, corners.width), size_for(height, corners.height))
  (across, down) = (transform.width - width + 1, transform.height - height + 1)
  var tiles = List<Frame>()
  for y in 0..corners.height by down {
    for x in 0..corners.width by across {
      (columns, rows) = (min(across, corners.width - x), min(down, corners.height - y))
      tiles.push(Frame { x: corners.x + x, y: corners.y + y, width: columns, height: rows })
    }
  }

  Tiling { orientations, width, height, corners, tiles, transform }
}

// A transform wastes as much as the template's length, but one over 512 doesn't fit the cache.
fn size_for(length: Size, corners: Size) -> Size {
  enough = min(max((4 * length).clamp(64, 512), length * 3 / 2), length + corners - 1)
  var size = lanes
  while size < enough { size *= 2 }
  size
}

// The orientations that share each transform.
internal fn Tiling.pairs(self) -> List<List<Orientation>> {
  @orientations.chunks(2).map(pair => copy pair)
}

// Lays out the upright template's numbers in each of a pair of orientations.
internal fn Tiling.sheets_of(self, upright: Grid<F64>, pair: [Orientation]) -> List<Sheet> {
  pair.map(orientation => {
    look = orientation.apply(upright)
    @transform.sheet_of_weights((x, y) => {
      if x < @width and y < @height { look.at(x, y) } else { F64.nan() }
    })
  })
}

// Lays out a number for each of the grid's cells that a tile's placements cover, and a few more.
internal inline fn Tiling.sheet_under<T: Owned + Copy>(
  self,
  tile: Frame,
  grid: Grid<T>,
  number_for: fn(T) -> F64,
) -> Sheet {
  @transform.sheet((across, down) => {
    (x, y) = (tile.x + across, tile.y + down)
    if 0 <= x < grid.width and 0 <= y < grid.height { number_for(grid.at(x, y)) } else { F64.nan() }
  })
}

// The least and the most that a line of placements may cost, and how many cells each doesn't see.
// `lows` is infinite if a placement has no score, and `highs` is if it may have none.
internal data Bracket { lows: Line, highs: Line, unseen: Line }

// Scales up bounds on the totals over the seen cells, with the very roundings of `prorated`.
internal inline fn Bracket.of_totals(lows: Line, highs: Line, seen: Line, share: Share) -> Bracket {
  (compared, least) = (F64(share.compared), F64(share.least))
  Bracket {
    lows: line_of(k => {
      scaled = lows[k] * compared / seen[k]
      low = if (seen[k] < compared) & (scaled < F64.infinity()) { scaled } else { lows[k] }
      if seen[k] < least { F64.infinity() } else if low > 0.0 { low } else { 0.0 }
    }),
    highs: line_of(k => {
      high = if seen[k] < compared { highs[k] * compared / seen[k] } else { highs[k] }
      if (seen[k] < least) | high.is_nan() { F64.infinity() } else { high }
    }),
    unseen: line_of(k => compared - seen[k]),
  }
}

// For each line of a tile's corners, the best of all the orientations so far.
internal type Board {
  tile: Frame,
  max_cost: F64,
  best: List<Bracket>,
  contenders: List<[u8; lanes]>,
}

internal fn Board.new(tile: Frame, max_cost: F64) -> Board {
  (lines, endless) = (tile.width.ceil_div(lanes) * tile.height, [F64.infinity(); lanes])
  Board {
    tile,
    max_cost,
    best: List.filled(lines, Bracket { lows: endless, highs: endless, unseen: [0.0; lanes] }),
    contenders: List.filled(lines, [u8(0); lanes]),
  }
}

// Takes one orientation's bracket for each line.
internal inline fn Board.note(
  edit self,
  orientation: Orientation,
  bracket_at: fn(Size) -> Bracket,
) {
  (bit, max_cost) = (bits_of([orientation]), @max_cost)
  for at, edit best in @best {
    (own, others) = (bracket_at(at), @contenders[at])
    var contenders = others
    for k in 0..lanes {
      kept = if own.highs[k] < best.lows[k] { 0 } else { others[k] }
      is_contender = (own.lows[k] <= best.highs[k]) & (own.lows[k] <= max_cost)
      contenders[k] = kept | if is_contender { bit } else { 0 }
    }

    @contenders[at] = contenders
    best = Bracket {
      unseen: line_of(k => {
        wins_tie = (own.lows[k] == best.lows[k]) & (own.unseen[k] < best.unseen[k])
        if (own.lows[k] < best.lows[k]) | wins_tie { own.unseen[k] } else { best.unseen[k] }
      }),
      lows: line_of(k => if own.lows[k] < best.lows[k] { own.lows[k] } else { best.lows[k] }),
      highs: line_of(k => if own.highs[k] < best.highs[k] { own.highs[k] } else { best.highs[k] }),
    }
  }
}

// Leaves out the segments in which nothing qualifies.
internal fn Board.segments(self, orientations: [Orientation]) -> List<Segment> {
  var segments = List<Segment>()
  for left in 0..@tile.width by segment_width {
    for y in 0..@tile.height {
      hints = List.filled_by(min(segment_width, @tile.width - left), i => {
        (at, k) = ((left + i) / lanes * @tile.height + y, i % lanes)
        unseen = @best[at].unseen[k].to_int() else panic("a count is finite")
        Hint { cost: @best[at].lows[k], unseen: u32(unseen), contenders: @contenders[at][k] }
      })

      if hints.all(hint => hint.contenders == 0) { continue }
      segments.push(Segment {
        x: @tile.x + left,
        y: @tile.y + y,
        orientations: bits_of(orientations),
        hints,
      })
    }
  }

  segments
}
