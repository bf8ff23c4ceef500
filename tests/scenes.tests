// Random searches, for the package and the plain model to share.

import patches { Grid, Options, Orientation, Percent, Template }
import random { Rng }
import ./model { Rows, Scene }

// Grids are wide enough to need several blocks of lanes. Their cells are whole numbers from a small
// range, so that sums are exact, and ties and symmetric templates are common.
pub fn random_scene(edit rng: Rng) -> Scene {
  levels = [2, 3, 10][rng.below(3)]
  (width, height) = (1 + rng.below(4), 1 + rng.below(4))
  var ignore = List.filled_by(height, _ => List.filled_by(width, _ => rng.chance(0.25)))
  ignore[rng.below(height)][rng.below(width)] = false

  grid = random_rows(edit rng, 1 + rng.below(36), 1 + rng.below(7), levels)
  pattern = random_rows(edit rng, width, height, levels)
  overlaps: [Percent; 5] = [0, 0, 25, 50, 100]
  options = Options {
    orientations: rng.sample(Orientation.all, [1, 3, 8][rng.below(3)]),
    max_matches: if rng.chance(0.3) { none } else { rng.below(8) },
    max_overlap_percent: overlaps[rng.below(5)],
  }

  Scene { grid, pattern, ignore, options }
}

fn random_rows(edit rng: Rng, width: Size, height: Size, levels: Int) -> Rows {
  List.filled_by(height, _ => List.filled_by(width, _ => F64(rng.below(levels))))
}

pub fn grid_of(scene: Scene) -> Grid<F64> { Grid<F64>.from_rows(scene.grid) }

pub fn template_of(scene: Scene) -> Template<F64> {
  Template<F64>.masked(Grid<F64>.from_rows(scene.pattern), Grid<Bool>.from_rows(scene.ignore))
}
