// Makes the grids and templates that are searched, the same on every run.

import patches { Grid, Orientation, Rect, Template }
import random { Rng }

// Random heights on a square lattice, with smooth slopes between them.
type Swell { spacing: Size, heights: Grid<F64> }

fn Swell.new(edit rng: Rng, width: Size, height: Size, spacing: Size, amplitude: F64) -> Swell {
  heights = Grid<F64>.filled_by(width / spacing + 2, height / spacing + 2, (_, _) => {
    amplitude * (2.0 * rng.float() - 1.0)
  })

  Swell { spacing, heights }
}

fn Swell.at(self, x: Size, y: Size) -> F64 {
  (column, row) = (x / @spacing, y / @spacing)
  (across, down) = (F64(x % @spacing) / F64(@spacing), F64(y % @spacing) / F64(@spacing))
  above = blend(@heights.at(column, row), @heights.at(column + 1, row), across)
  below = blend(@heights.at(column, row + 1), @heights.at(column + 1, row + 1), across)
  blend(above, below, down)
}

fn blend(from: F64, to: F64, part: F64) -> F64 {
  from + (to - from) * part * part * (3.0 - 2.0 * part)
}

fn height_at(swells: [Swell], x: Size, y: Size) -> F64 {
  var height = 0.0
  for swell in swells { height += swell.at(x, y) }
  height
}

pub fn photograph() -> Grid<F64> {
  var rng = random.new(1)
  swells = [(509, 55.0), (131, 35.0), (37, 16.0), (9, 6.0)].map(
    ((spacing, amplitude)) => Swell.new(edit rng, 4000, 3000, spacing, amplitude)
  )
  Grid<F64>.filled_by(4000, 3000, (x, y) => {
    (128.0 + height_at(swells, x, y)).round() + F64(rng.between(-3, 3))
  })
}

pub fn heat_map() -> Grid<F64> {
  var rng = random.new(2)
  swells = [(307, 12.0), (83, 4.0), (23, 0.8)].map(
    ((spacing, amplitude)) => Swell.new(edit rng, 2000, 1500, spacing, amplitude)
  )
  Grid<F64>.filled_by(2000, 1500, (x, y) => {
    if rng.below(30_000) == 0 {
      F64.nan()
    } else {
      20.0 + height_at(swells, x, y) + 0.2 * rng.float()
    }
  })
}

pub type Outline = whole | round | ragged

// Cuts a square from a random place, and masks what's outside the outline or missing.
pub fn selection(grid: Grid<F64>, side: Size, outline: Outline) -> Template<F64> {
  var rng = random.new(side + Int(outline))
  (left, top) = (rng.below(grid.width - side), rng.below(grid.height - side))
  pattern = grid.crop(Rect { x: left, y: top, width: side, height: side })
  radius = F64(side) / 2.0
  ignore = Grid<Bool>.filled_by(side, side, (x, y) => {
    (across, down) = (F64(x) + 0.5 - radius, F64(y) + 0.5 - radius)
    angle = down.atan2(across)
    reach = match outline {
      :whole => 2.0
      :round => 1.0
      :ragged =>
        0.8 + 0.12 * (3.0 * angle + 1.0).sin() + 0.08 * (7.0 * angle).sin() + 0.1 * rng.float()
    }

    across.hypot(down) > reach * radius or pattern.at(x, y).is_nan()
  })

  Template<F64>.masked(pattern, ignore)
}

pub fn square(at: Size, side: Size) -> Rect { Rect { x: at, y: at, width: side, height: side } }

// Keeps just this area of a picture, and paints the rest.
pub fn mounted(picture: Grid<F64>, area: Rect, paint: fn(Size, Size) -> F64) -> Grid<F64> {
  Grid<F64>.filled_by(picture.width, picture.height, (x, y) => {
    is_kept = 0 <= x - area.x < area.width and 0 <= y - area.y < area.height
    if is_kept { picture.at(x, y) } else { paint(x, y) }
  })
}

const ground = '.'
const wildcard = '?'
const features = "abcdefghijklmnopqrstuvwxyz0123456789"

fn any_feature(edit rng: Rng) -> Char {
  Char(features.bytes[min(rng.below(features.size), rng.below(features.size))])
}

// Stamps 1, 4, 7 and so on have wildcards, and every fourth is nearly all ground.
pub fn stamps() -> List<Grid<Char>> {
  var rng = random.new(3)
  List.filled_by(20, i => {
    width = 5 + i * 11 / 19
    height = if i % 5 == 2 { 5 + rng.below(12) } else { width }
    built_on = if i % 4 == 0 { 2.5 / F64(width * height) } else { 0.5 }
    Grid<Char>.filled_by(width, height, (_, _) => {
      if i % 3 == 1 and rng.chance(0.15) { return wildcard }
      if rng.chance(built_on) { any_feature(edit rng) } else { ground }
    })
  })
}

pub fn template_of(stamp: Grid<Char>) -> Template<Char> {
  Template<Char>.with_wildcard(stamp, wildcard)
}

// Ground with lakes and scattered features, and 300 copies of each stamp, some of them damaged.
pub fn tile_map() -> Grid<Char> {
  side = 4096
  var rng = random.new(4)
  depth = Swell.new(edit rng, side, side, 41, 1.0)
  var cells = List.filled_by(side * side, i => {
    if depth.at(i % side, i / side) > 0.6 { return '~' }
    if rng.chance(0.04) { any_feature(edit rng) } else { ground }
  })

  for stamp in stamps() {
    for _ in 0..300 {
      laid = Orientation.all[rng.below(8)].apply(stamp)
      corner = rng.below(side - laid.height) * side + rng.below(side - laid.width)
      for i, tile in laid.cells {
        is_damaged = rng.below(laid.cells.size) == 0
        cells[corner + i / laid.width * side + i % laid.width] = if is_damaged or tile == wildcard {
          any_feature(edit rng)
        } else {
          tile
        }
      }
    }
  }

  Grid<Char>.new(side, side, cells)
}
