// Finds the same detections as the plain search does, whole and partly seen together, from a
// bracket on the cost of every placement. That takes many times as long as a hunt, but the time
// hardly depends on the template's size, on what's unseen, or on ties.

import parallel
import ../left_out { left_out_near }
import ../orientation { Orientation }
import ../partial { Share }
import ../suppression { Detection, select }
import ../terms { SeenPercent, Terms }
import ../numbers/gauge { Gauge, Metric }
import ../numbers/partial_numbers { PartialScorer, glimpse_of, qualifies }
import ../numbers/scorer { Scoring }
import ./brackets { Bracketing, Ruler }
import ./hints { Patience, Segment }
import ./tiling { tilings_for }
import ./twins { Twins }

// Returns the detections to report, best first. Returns none if the brackets can't tell the
// placements apart, as when a few cells are vastly larger than the rest. It may score
// `least_patience` of them in vain, and more in a large grid.
pub fn run<S: PartialScorer>(
  metric: Metric,
  scoring: Scoring<S>,
  terms: Terms,
  min_seen_percent: SeenPercent?,
  least_patience: Size,
) -> List<Detection>? {
  claim if result is some(detections) {
    terms.spacing.is_selection(detections, terms.max_matches)
      and every each in detections { qualifies(scoring, terms, min_seen_percent, each) }
  }

  // Nothing is proved of the hints, so what they lead to is scored again, and checked.
  var proposed = try propose(metric, scoring, terms, min_seen_percent, least_patience)
  scored = parallel.map(proposed, each => {
    detection_at(scoring, terms, min_seen_percent, each.x, each.y, each.orientation)
  })

  for i, each in proposed {
    invariant every done in proposed[..i] { qualifies(scoring, terms, min_seen_percent, done) }

    is_left_in = left_out_near(terms.spacing.area(each), terms.left_out).is_empty()
    if scored[i] != each or not is_left_in { return none }
  }

  selected = select(edit proposed, terms.spacing, terms.max_matches)
  if selected.size == proposed.size { selected } else { none }
}

fn propose<S: PartialScorer>(
  metric: Metric,
  scoring: Scoring<S>,
  terms: Terms,
  min_seen_percent: SeenPercent?,
  least_patience: Size,
) -> List<Detection>? {
  (grid, template) = (scoring.grid, scoring.template)
  if grid.cells.is_empty() or terms.max_matches == 0 { return [] }

  // Whatever the metric, this gauge rounds each of the template's values just once. That matters if
  // only a faint part of it is seen.
  gauge = try Gauge.new(:squares, grid, template)
  ruler = Ruler { origin: gauge.center, scale: gauge.scale }
  share = Share.new(scoring.cells.size, min_seen_percent else 100)
  bracketing = Bracketing { metric, grid, template, ruler, share, max_cost: terms.max_cost }
  tilings = tilings_for(terms, min_seen_percent.map(_ => share.least))
  var segments = List<Segment>()
  for each in tilings { segments.append(bracketing.segments(each)) }

  // A gradient has a different window for each row or column, or both, in a few orientations.
  patience = Patience {
    without_twins: 4 * grid.cells.size / scoring.cells.size,
    in_all: least_patience + 8 * (grid.width + grid.height) + grid.cells.size / 100,
  }

  hints.follow(
    segments,
    terms,
    patience,
    () => parallel.map(tilings, each => Twins.new(grid, each.corners, each.width, each.height)),
    (x, y, orientation) => detection_at(scoring, terms, min_seen_percent, x, y, orientation),
  )
}

// Returns none unless the placement qualifies, though it may be one that's left out.
fn detection_at<S: PartialScorer>(
  scoring: Scoring<S>,
  terms: Terms,
  min_seen_percent: SeenPercent?,
  x: Int,
  y: Int,
  orientation: Orientation,
) -> Detection? {
  claim if result is some(each) and not terms.leave_out(each) {
    qualifies(scoring, terms, min_seen_percent, each)
  }

  if not terms.orientations.has(orientation) { return none }
  if terms.have_placement(x, y, orientation) {
    cost = scoring.cost_at(x, y, orientation)
    if cost.is_finite() {
      return if cost <= terms.max_cost { Detection { cost, x, y, orientation } } else { none }
    }
  }

  share = Share.new(scoring.cells.size, try min_seen_percent)
  glimpse_of(scoring, x, y, orientation).detection(x, y, orientation, share, terms.max_cost)
}
