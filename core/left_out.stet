// Tells which placements the caller wants left out: those whose whole rectangle shares a cell with
// one of a list.

import ./bitmap { Bitmap }
import ./grid { Frame, Rect }

internal spec fn is_left_out(area: Frame, left_out: [Rect]) -> Bool {
  any rect in left_out {
    max(area.x, rect.x) < min(area.x + area.width, rect.x + rect.width)
      and max(area.y, rect.y) < min(area.y + area.height, rect.y + rect.height)
  }
}

// Returns a bit for each cell of a grid, which is set if a placement of this size would be left out
// with its top left corner there.
internal fn corners_left_out(
  grid_width: Size,
  grid_height: Size,
  width: Size,
  height: Size,
  left_out: [Rect],
) -> Bitmap {
  proved require width > 0, height > 0
  claim result.width == grid_width and result.height == grid_height
  claim every x in 0..grid_width {
    every y in 0..grid_height {
      result.has(x, y) == is_left_out(Frame { x, y, width, height }, left_out)
    }
  }

  var bits = Bitmap.new(grid_width, grid_height)
  for i, rect in left_out {
    invariant every x in 0..grid_width {
      every y in 0..grid_height {
        bits.has(x, y) == is_left_out(Frame { x, y, width, height }, left_out[..i])
      }
    }

    if rect.width == 0 or rect.height == 0 { continue }
    bits.mark(rect.x - width + 1, rect.x + rect.width, rect.y - height + 1, rect.y + rect.height)
  }

  bits
}
