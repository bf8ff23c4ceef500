// Rules out the placements that compare a missing cell. The bounds take such a cell for an ordinary
// one, so without this they'd each be scored.

import ../grid { Grid, Rect }
import ../numbers/numbers { are_finite }
import ./blocks { Blocks }
import ./closeup { Closeups }
import ./lead { Lead, side }

// The leads should be near each other. The grid's blocks only make it quicker.
pub fn rule_out(edit leads: List<Lead>, grid: Grid<F64>, blocks: read Blocks?, closeups: Closeups) {
  if blocks?.has_gap == false { return }

  // One look is enough for most of the leads in a large gap.
  leads.retain(lead => {
    closeup = closeups.of(lead.orientation)
    (x, y) = closeup.anchor
    (lead.open & ~closeup.cover.at(x, y)) != 0 or grid.at(lead.x + x, lead.y + y).is_finite()
  })

  area = closeups.around(leads, grid) else return

  // Each is a row and a column, and they're in order.
  var gaps = List<(Int, Int)>()
  for y in area.y..area.y + area.height {
    cells = grid.row(y)[area.x..area.x + area.width]
    if is_known_whole(area, y, blocks) or are_finite(cells) { continue }
    for x, cell in cells {
      if not cell.is_finite() { gaps.push((y, area.x + x)) }
    }
  }

  if gaps.is_empty() { return }
  for edit lead in leads {
    lead.open = clear_of(gaps, lead, closeups.of(lead.orientation).cover)
  }

  leads.retain(lead => lead.open != 0)
}

// Whether the blocks show that this row of the area has no gap.
fn is_known_whole(area: Rect, y: Size, blocks: read Blocks?) -> Bool {
  blocks is some(known)
    and are_finite(known.sums.row(y / side)[area.x / side..(area.x + area.width).ceil_div(side)])
}

// Returns the lead's open placements that compare none of the gaps.
fn clear_of(gaps: [(Int, Int)], lead: Lead, cover: Grid<u16>) -> u16 {
  (left, top) = (Int(lead.x), Int(lead.y))
  var open = lead.open, rest = gaps[gaps.partition_point(gap => gap < (top, left))..]
  while open != 0 and rest.first() is some((y, x)) and y < top + cover.height {
    rest = rest[1..]
    if left <= x < left + cover.width {
      open &= ~cover.at(x - left, y - top)
    } else {
      next = (if x < left { y } else { y + 1 }, left)
      if rest.first() is some(gap) and gap < next {
        rest = rest[rest.partition_point(later => later < next)..]
      }
    }
  }

  open
}
