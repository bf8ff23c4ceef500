// Runs a scene's search in each of the ways that a large grid may get, however small its own grid
// is.

import patches { Match }
import random
import ../core/hunt/hunt { Effort }
import ../core/numbers/correlation
import ../core/numbers/number_route
import ../core/numbers/squared_difference
import ../core/symbols/mismatches
import ../core/symbols/symbol_route
import ./model { Scene }
import ./scenes { grid_of, template_of }

pub type Metric = mismatches | squared_difference | correlation

// `as_called` goes through the public function. An impatient hunt often hands over at any stage,
// to the plain search or to a survey.
pub type Way = as_called | plain | hunt | hunt_in_blocks | impatient_hunt | survey

fn Way.number_settings(self, scene: Scene) -> number_route.Settings {
  var rng = random.new(scene.grid.size * scene.grid[0].size)
  patience = if self is :impatient_hunt | :survey { rng.below(6) } else { 1 << 40 }
  number_route.Settings {
    least_work: if self is :plain { 1 << 56 } else { 0 },
    hunt: Effort {
      patience,
      costly: [0, 600][rng.below(2)],
      block_cycles: if self is :hunt { 0.0 } else { [3e4, 1e12][rng.below(2)] },
    },
    survey_patience: patience,
    least_surveyed: if self is :survey { 0 } else { 1 << 56 },
    surveys_first: self is :survey and rng.chance(0.8),
  }
}

fn Way.symbol_settings(self) -> symbol_route.Settings {
  least_surveyed = if self is :survey { 0 } else { 1 << 56 }
  symbol_route.Settings { least_stretch: 1, least_surveyed }
}

// With no limit, every placement that has a score qualifies. A flat template gives no matches.
pub fn Way.find(
  self,
  metric: Metric,
  scene: Scene,
  limit: F64? = none,
  tolerance: F64 = 0.0,
) -> List<Match> {
  (grid, template, options) = (grid_of(scene), template_of(scene), scene.options)
  match metric {
    :mismatches => {
      most = (limit else F64(template.cells.cells.size)).to_int() else panic("a count is finite")
      if self is :as_called {
        return patches.find_by_mismatches(grid, template, most, options)
      }

      mismatches.find(grid, template, most, options, @symbol_settings())
    }
    :squared_difference => {
      most = limit else F64.infinity()
      if self is :as_called {
        return patches.find_by_squared_difference(grid, template, most, options, tolerance)
      }

      squared_difference.find(grid, template, most, options, tolerance, @number_settings(scene))
    }
    :correlation => {
      if model.has_flat_template(scene) { return [] }
      least = limit else -1.0
      if self is :as_called {
        return patches.find_by_correlation(grid, template, least, options, tolerance)
      }

      correlation.find(grid, template, least, options, tolerance, @number_settings(scene))
    }
  }
}
