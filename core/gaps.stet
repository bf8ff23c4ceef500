// Rules out the placements that compare a missing cell. The bounds take such a cell for an ordinary
// one, so without this they'd each be scored.

import ./closeup { Closeups }
import ./grid { Grid }
import ./lead { Lead }

// The leads should be near each other.
pub fn rule_out(edit leads: List<Lead>, grid: Grid<F64>, closeups: Closeups) {
  var left = grid.width, top = grid.height, right = 0, bottom = 0
  for lead in leads {
    cover = closeups.of(lead.orientation).cover
    (left, top) = (min(left, max(lead.x, 0)), min(top, max(lead.y, 0)))
    (right, bottom) = (max(right, lead.x + cover.width), max(bottom, lead.y + cover.height))
  }

  // Each is a row and a column, and they're in order.
  var gaps = List<(Int, Int)>()
  for y in top..min(bottom, grid.height) {
    cells = grid.row(y)[left..min(right, grid.width)]
    if are_finite(cells) { continue }
    for x, cell in cells {
      if not cell.is_finite() { gaps.push((y, left + x)) }
    }
  }

  if gaps.is_empty() { return }
  for edit lead in leads {
    lead.open = clear_of(gaps, lead, closeups.of(lead.orientation).cover)
  }

  leads.retain(lead => lead.open != 0)
}

simd fn are_finite(cells: [F64]) -> Bool {
  var missing = 0
  for cell in cells { missing += Int(not cell.is_finite()) }
  missing == 0
}

// Returns the lead's open placements that compare none of the gaps.
fn clear_of(gaps: [(Int, Int)], lead: Lead, cover: Grid<u16>) -> u16 {
  (left, top) = (Int(lead.x), Int(lead.y))
  var open = lead.open, rest = gaps[gaps.partition_point(gap => gap < (top, left))..]
  while open != 0 and rest.first() is some((y, x)) and y < top + cover.height {
    if left <= x < left + cover.width {
      open &= ~cover.at(x - left, y - top)
      rest = rest[1..]
    } else {
      next = (if x < left { y } else { y + 1 }, left)
      is_near = rest.get(1) is some(gap) and gap >= next
      rest = rest[if is_near { 1 } else { rest.partition_point(gap => gap < next) }..]
    }
  }

  open
}
