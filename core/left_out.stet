// Tells which placements the caller wants left out: those whose whole rectangle shares a cell with
// one of a list.

import masks
import ./bitmap { Bitmap }
import ./grid { Frame, Rect }
import ./suppression { Coordinate }

internal spec fn is_left_out(area: Frame, left_out: [Rect]) -> Bool {
  any rect in left_out {
    max(area.x, rect.x) < min(area.x + area.width, rect.x + rect.width)
      and max(area.y, rect.y) < min(area.y + area.height, rect.y + rect.height)
  }
}

internal spec fn has_cell(rect: Rect, x: Int, y: Int) -> Bool {
  rect.x <= x < rect.x + rect.width and rect.y <= y < rect.y + rect.height
}

// The claims that nothing is missed excuse what's left out, so that has to be no more than was
// asked.
pub proof fn left_out_means_sharing_a_cell(area: Frame, left_out: [Rect]) {
  claim if is_left_out(area, left_out) {
    any rect in left_out {
      (x, y) = (max(area.x, rect.x), max(area.y, rect.y))
      has_cell(rect, x, y) and x < area.x + area.width and y < area.y + area.height
    }
  }
}

inline fn shares_a_cell(area: Frame, rect: Rect) -> Bool {
  (max(area.x, rect.x) < min(area.x + area.width, rect.x + rect.width))
    & (max(area.y, rect.y) < min(area.y + area.height, rect.y + rect.height))
}

// Returns just the rectangles that matter to the placements inside `reach`, which are usually none.
internal fn left_out_near(reach: Frame, left_out: [Rect]) -> List<Rect> {
  claim every area: Frame {
    if reach.x <= area.x <= reach.x + reach.width - area.width
        and reach.y <= area.y <= reach.y + reach.height - area.height {
      is_left_out(area, result) == is_left_out(area, left_out)
    }
  }

  left_out.filter(rect => shares_a_cell(reach, rect))
}

// Returns a bit for each of the 16 placements from (x, y) rightward, which is set unless it's left
// out.
internal inline fn lanes_left_in(
  x: Coordinate,
  y: Coordinate,
  width: Size,
  height: Size,
  left_out: [Rect],
) -> u16 {
  claim every lane in 0..16 {
    has_bit(result, lane) == not is_left_out(Frame { x: x + lane, y, width, height }, left_out)
  }

  var kept = ~u16(0)
  for rect in left_out {
    kept &= ~masks.bitmask_x16(lane => shares_a_cell(Frame { x: x + lane, y, width, height }, rect))
  }

  kept
}

// Returns a bit for each cell of a grid, which is set if a placement of this size would be left out
// with its top left corner there.
internal fn corners_left_out(
  grid_width: Size,
  grid_height: Size,
  width: Size,
  height: Size,
  left_out: [Rect],
) -> Bitmap {
  proved require width > 0, height > 0
  claim result.width == grid_width and result.height == grid_height
  claim every x in 0..grid_width {
    every y in 0..grid_height {
      result.has(x, y) == is_left_out(Frame { x, y, width, height }, left_out)
    }
  }

  var bits = Bitmap.new(grid_width, grid_height)
  for i, rect in left_out {
    invariant every x in 0..grid_width {
      every y in 0..grid_height {
        bits.has(x, y) == is_left_out(Frame { x, y, width, height }, left_out[..i])
      }
    }

    if rect.width == 0 or rect.height == 0 { continue }
    bits.mark(rect.x - width + 1, rect.x + rect.width, rect.y - height + 1, rect.y + rect.height)
  }

  bits
}
