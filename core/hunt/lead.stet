// A square of 4 by 4 placements in one orientation, which may hold a match.

import masks
import ../chosen { Chosen }
import ../orientation { Orientation }
import ../numbers/gauge { Rank, rank_of_bound }
import ../numbers/rows { Row, row_of }

pub const side = 4

// Bit k of `open` is for the placement at (x + k % 4, y + k / 4), and is clear once that's been
// ruled out. None of the others has a lower rank than the lead's. Near an edge, x or y may be
// negative, but only placements inside the grid are open.
pub data Lead { rank: Rank, x: i32, y: i32, open: u16, orientation: Orientation }

pub inline fn Lead.position(self, k: Size) -> (Int, Int) {
  (Int(@x) + k % side, Int(@y) + k / side)
}

pub fn is_earlier(a: Lead, b: Lead) -> Bool { a.rank < b.rank }

// Returns the bits of the placements at (x, y) that have a column in 0..columns and a row in
// 0..rows.
pub inline fn within(x: Int, y: Int, columns: Int, rows: Int) -> u16 {
  if 0 <= x <= columns - side and 0 <= y <= rows - side { return ~u16(0) }
  var open: u16 = 0
  for k in 0..side * side {
    if 0 <= x + k % side < columns and 0 <= y + k / side < rows { open |= u16(1) << k }
  }

  open
}

// Rules out the placements that are suppressed or left out, and says whether any remain.
pub inline fn Lead.survives(edit self, chosen: Chosen) -> Bool {
  if chosen.may_suppress() {
    // A lead that overhangs the top or the left is looked up from the edge.
    (x, y) = (max(Int(@x), 0), max(Int(@y), 0))
    var suppressed = chosen.suppressed_square(x, y, @orientation)
    if @x < 0 or @y < 0 { suppressed = moved(suppressed, x - @x, y - @y) }
    @open &= ~suppressed
  }

  @open != 0
}

fn moved(placements: u16, across: Size, down: Size) -> u16 {
  if across >= side or down >= side { return 0 }
  staying = u16(15 >> across) * 0x1111
  (placements & staying) <<% (side * down + across)
}

// Takes a lower bound on each placement's distance. Rules out those beyond the limit, and raises
// the lead's rank to the best of the others.
pub inline fn Lead.narrow(edit self, distances: Row, limit: F32) {
  open = @open & masks.bitmask_x16(k => distances[k] <= limit)
  least = rows.least(row_of(k => if (open >> k) & 1 == 1 { distances[k] } else { F32.infinity() }))
  (@open, @rank) = (open, max(@rank, rank_of_bound(least, @y)))
}
