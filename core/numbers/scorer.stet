// What the plain search and the hunt need in order to score a placement over numbers. Both are
// proved to give the cost that the scorer defines, so they agree to the last bit.

import ../grid { Grid }
import ../orientation { Orientation }
import ../scoring { lanes }
import ../suppression { Detection }
import ../template { Cell, Template }
import ./numbers { found_under, values_under }

// A lane's cost is NaN or above the limit if its placement doesn't qualify.
pub type Costs = [F64; lanes]

pub trait Scorer {
  // The exact cost of a placement that has these values under the compared cells.
  spec cost_of(self, found: [F64]) -> F64

  // Whether it's proved that `score_lanes` never abandons a placement that's within the limit.
  spec abandons_surely(self) -> Bool

  score_one(self, take found: List<F64>) -> F64 uses nothing
    claim identical(result, @cost_of(old found))

  // Scores the placements whose compared cells are at window[offsets[i] + lane]. It may return none
  // if none of them is within the limit.
  score_lanes(self, window: [F64], offsets: [Size], limit: F64) -> Costs? uses nothing
    claim if result is some(costs) {
      every lane in 0..lanes {
        identical(costs[lane], @cost_of(values_at(window, offsets, lane)))
      }
    }
    claim if result is none and @abandons_surely() {
      every lane in 0..lanes { not (@cost_of(values_at(window, offsets, lane)) <= limit) }
    }
}

pub spec fn values_at(cells: [F64], offsets: [Size], start: Int) -> [F64] {
  offsets.map(offset => cells.get(start + offset) else F64.nan())
}

// `cells` are the template's compared cells, in the order that the scorer wants them.
pub data Scoring<S: Scorer> {
  grid: read Grid<F64>,
  template: read Template<F64>,
  cells: [Cell<F64>],
  scorer: read S,
}

pub spec fn Scoring.true_cost(self, x: Int, y: Int, orientation: Orientation) -> F64 {
  @scorer.cost_of(values_under(@grid, @template, @cells, x, y, orientation))
}

pub spec fn Scoring.is_exact(self, detection: Detection) -> Bool {
  detection.cost == @true_cost(detection.x, detection.y, detection.orientation)
}

// Returns NaN or infinity if the placement has no score.
pub fn Scoring.cost_at(self, x: Size, y: Size, orientation: Orientation) -> F64 {
  claim identical(result, @true_cost(x, y, orientation))

  @scorer.score_one(found_under(@grid, @template, @cells, x, y, orientation))
}
