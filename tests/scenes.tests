// Random searches, for the package and the model to share.

import patches { Grid, Options, Orientation, Percent, Rect, Template }
import random { Rng }
import ./model { Rows, Scene }

// Grids are wide enough to need several blocks of lanes. Their cells are whole numbers from a small
// range, so that sums are exact, and ties and symmetric templates are common.
pub fn random_scene(edit rng: Rng) -> Scene {
  levels = [2, 3, 10][rng.below(3)]
  (width, height) = (1 + rng.below(4), 1 + rng.below(4))
  var ignore = List.filled_by(height, _ => List.filled_by(width, _ => rng.chance(0.25)))
  ignore[rng.below(height)][rng.below(width)] = false

  grid = random_rows(edit rng, 1 + rng.below(36), 1 + rng.below(7), levels)
  pattern = random_rows(edit rng, width, height, levels)
  overlaps: [Percent; 5] = [0, 0, 25, 50, 100]
  options = Options {
    orientations: rng.sample(Orientation.all, [1, 3, 8][rng.below(3)]),
    max_matches: if rng.chance(0.3) { none } else { rng.below(8) },
    max_overlap_percent: overlaps[rng.below(5)],
  }

  Scene { grid, pattern, ignore, options }
}

// The template is large enough to be looked for in the grid's blocks. It's cut from the grid, which
// has gentle slopes, and is then damaged a little.
fn roomy_scene(edit rng: Rng) -> Scene {
  (width, height) = (7 + rng.below(6), 7 + rng.below(6))
  (columns, rows) = (12 + rng.below(12), 12 + rng.below(6))
  grain = [1, 2, 8][rng.below(3)]
  grid = List.filled_by(rows, y => List.filled_by(columns, x => {
    (9.0 * (F64(x) / 3.0).sin() * (F64(y) / 4.0).cos()).round() + F64(rng.below(grain))
  }))

  (left, top) = (rng.below(columns - width + 1), rng.below(rows - height + 1))
  var pattern = grid[top..top + height].map(row => copy row[left..left + width])
  pattern[rng.below(height)][rng.below(width)] += F64(rng.below(3))
  holes = [0.0, 0.01, 0.3][rng.below(3)]
  var ignore = pattern.map(row => row.map(_ => rng.chance(holes)))
  ignore[rng.below(height)][rng.below(width)] = false
  Scene { grid, pattern, ignore, options: random_scene(edit rng).options }
}

pub fn any_scene(edit rng: Rng) -> Scene {
  if rng.chance(0.2) { roomy_scene(edit rng) } else { random_scene(edit rng) }
}

// Lets the template be partly seen. It may also blank some cells, and shrink the grid until the
// template doesn't fit.
pub fn partly_seen(edit rng: Rng, take scene: Scene) -> Scene {
  scene.options.min_seen_percent = [1, 50, 75, 100, 1 + rng.below(100)][rng.below(5)]
  if rng.chance(0.2) {
    scene.grid.truncate(1 + rng.below(scene.pattern.size))
    width = 1 + rng.below(scene.pattern[0].size)
    for edit row in scene.grid { row.truncate(width) }
  }

  missing = [0.0, 0.01, 0.1, 0.4][rng.below(4)]
  for edit row in scene.grid {
    for edit value in row {
      if rng.chance(missing) {
        value = [F64.nan(), F64.infinity(), -F64.infinity()][rng.below(3)]
      }
    }
  }

  scene
}

// Leaves out a few rectangles, of which some are empty, vast, or beyond the grid. Half of the time,
// it also lets the template be partly seen.
pub fn leaving_out(edit rng: Rng, take scene: Scene) -> Scene {
  if rng.chance(0.5) { scene = partly_seen(edit rng, scene) }
  lengths = [0, 1, 1, 1, 2, 3, 5, 20, 1 << 56]
  scene.options.leave_out = List.filled_by(1 + rng.below(5), _ => Rect {
    x: rng.below(scene.grid[0].size + 4),
    y: rng.below(scene.grid.size + 4),
    width: lengths[rng.below(lengths.size)],
    height: lengths[rng.below(lengths.size)],
  })

  scene
}

fn random_rows(edit rng: Rng, width: Size, height: Size, levels: Int) -> Rows {
  List.filled_by(height, _ => List.filled_by(width, _ => F64(rng.below(levels))))
}

pub fn grid_of(scene: Scene) -> Grid<F64> { Grid<F64>.from_rows(scene.grid) }

pub fn template_of(scene: Scene) -> Template<F64> {
  Template<F64>.masked(Grid<F64>.from_rows(scene.pattern), Grid<Bool>.from_rows(scene.ignore))
}

// Large enough for the public searches to hunt in. The template is cut from (50, 30).
pub fn large_scene() -> Scene {
  var rng = random.new(1)
  grid = List.filled_by(100, y => List.filled_by(120, x => {
    (40.0 * (F64(x) / 9.0 + (F64(y) / 13.0).sin()).sin() * (F64(y) / 7.0).cos()).round()
      + F64(rng.below(4))
  }))

  pattern = grid[30..54].map(row => copy row[50..74])
  ignore = List.filled_by(24, y => List.filled_by(24, x => x + y < 6 or (x, y) == (15, 15)))
  Scene { grid, pattern, ignore, options: Options { max_matches: 4, max_overlap_percent: 25 } }
}
