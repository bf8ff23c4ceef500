// Rules out the leads that lie wholly in a flat area, such as a clipped sky, where nothing has a
// correlation. To the bounds each of them looks like a perfect match that rounding has hidden.

import ../grid { Grid, Rect }
import ../numbers/gauge { first_imperfect }
import ./closeup { Closeups }
import ./lead { Lead }

// The leads should be near each other.
pub fn rule_out(edit leads: List<Lead>, grid: Grid<F64>, closeups: Closeups) {
  around =
    closeups.around(leads.filter(lead => may_be_flat(lead, grid, closeups)), grid) else return
  changes = changes_in(grid, around)
  leads.retain(lead => {
    not may_be_flat(lead, grid, closeups)
      or has_change(changes, around, closeups.window_of(lead, grid))
  })
}

fn may_be_flat(lead: Lead, grid: Grid<F64>, closeups: Closeups) -> Bool {
  if lead.rank >= first_imperfect { return false }
  Rect { x, y, width, height } = closeups.window_of(lead, grid)
  (right, bottom) = (x + width - 1, y + height - 1)
  width > 1
    and height > 1
    and [grid.at(right, y), grid.at(x, bottom), grid.at(right, bottom)] == [grid.at(x, y); 3]
}

// A change is a square of 2 by 2 cells that aren't all equal. Item (x, y) of the result, which is
// as wide as the area, counts those whose top left cells are in its first x columns and y rows.
fn changes_in(grid: Grid<F64>, area: Rect) -> List<Size> {
  var counts = List<Size>.filled(area.width * area.height, 0)
  for y in 1..area.height {
    (above, below) = (grid.row(area.y + y - 1)[area.x..], grid.row(area.y + y)[area.x..])
    var in_row = 0
    for x in 1..area.width {
      in_row += Int(
        (above[x - 1] != above[x]) | (above[x] != below[x]) | (below[x] != below[x - 1])
      )
      counts[y * area.width + x] = counts[(y - 1) * area.width + x] + in_row
    }
  }

  counts
}

fn has_change(counts: [Size], area: Rect, part: Rect) -> Bool {
  first = (part.y - area.y) * area.width + part.x - area.x
  (across, down) = (part.width - 1, (part.height - 1) * area.width)
  counts[first + down + across] - counts[first + down] > counts[first + across] - counts[first]
}
