// Decides how a search over numbers is run. Every way gives the same detections.
//
// - The *plain search* scores each placement until it can be abandoned. It never gives up.
// - A *hunt* scores only the few placements that its bounds can't rule out. That's the quickest
//   way in a large grid, but it gives up if masses of them tie.
// - A *scan* finds the partly seen placements for either of those, which only meet whole ones.
// - A *survey* takes whole and partly seen placements together. It's many times slower than a hunt,
//   but copes with most ties, and with any number of partly seen placements.
//
// `Settings.opening` says which is tried first, and `detect` has the order of the rest.

import parallel
import ../grid { Grid }
import ../partial { Share, range_of }
import ../suppression { Detection }
import ../template { Template }
import ../terms { SeenPercent, Terms }
import ../hunt/hunt { Effort, GaveUp }
import ../survey/number_survey
import ./gauge { Metric, most_cells }
import ./numbers { count_gaps }
import ./partial_numbers { PartialScorer, qualifies, with_scan }
import ./plain_search
import ./scorer { Scoring }

// The plain search always runs if the grid's cells times the template's are no more than this.
pub const small_search = 3_000_000

// Where one way gives way to another. Tests move the lines, to reach every way in a small grid.
pub data Settings {
  // The plain search is quicker than a hunt if it would compare fewer cells in one orientation.
  least_work: Size = small_search,
  // The plain search is as quick as a survey for a template with fewer cells than this.
  least_surveyed: Size = 64,
  // Whether to start with a survey. None means only if masses of placements are partly seen.
  surveys_first: Bool? = none,
  // How many placements a survey may score in vain. A large grid adds to it.
  survey_patience: Size = 256,
  hunt: Effort = Effort {},
}

// Returns the detections to report, best first.
internal fn detect<S: PartialScorer>(
  metric: Metric,
  scoring: Scoring<S>,
  terms: Terms,
  min_seen_percent: SeenPercent?,
  settings: Settings,
) -> List<Detection> {
  proved require terms.are_about(scoring.grid, scoring.template)
  claim terms.spacing.is_selection(result, terms.max_matches)
  claim every each in result { qualifies(scoring, terms, min_seen_percent, each) }
  claim if scoring.scorer.abandons_surely()
      and scoring.grid.cells.size * scoring.template.cells.cells.size <= settings.least_work {
    every each: Detection {
      if terms.allow(each) and scoring.is_exact(each) {
        terms.spacing.accounts_for(result, terms.max_matches, each)
      }
    }
  }

  (grid, template, patience) = (scoring.grid, scoring.template, settings.survey_patience)
  match settings.opening(grid, template, terms, min_seen_percent) {
    :survey => {
      surveyed = number_survey.run(metric, scoring, terms, min_seen_percent, patience)
      if surveyed is some(detections) {
        // A small search still goes through the plain search, which is proved to miss nothing.
        is_small = grid.cells.size * template.cells.cells.size <= settings.least_work
        return if is_small { plain_search.run(scoring, terms, detections) } else { detections }
      }
    }
    :brief_hunt => {
      found = hunt_briefly(metric, scoring, terms, min_seen_percent, settings.hunt)
        else number_survey.run(metric, scoring, terms, min_seen_percent, patience)
      if found is some(detections) { return detections }
    }
    :last_resort => {}
  }

  // The last resort is a scan however long it takes, a patient hunt, and then the plain search.
  with_scan(
    scoring,
    terms,
    min_seen_percent,
    _ => {},
    rivals => {
      if settings.may_hunt(grid, template)
          and hunt.run(metric, scoring, terms, settings.hunt, rivals) is some(found) {
        return found
      }

      plain_search.run(scoring, terms, rivals)
    },
  )
}

type Opening = survey | brief_hunt | last_resort

fn Settings.opening(
  self,
  grid: Grid<F64>,
  template: Template<F64>,
  terms: Terms,
  min_seen_percent: SeenPercent?,
) -> Opening {
  claim if result is :brief_hunt { grid.cells.size * template.cells.cells.size > @least_work }

  if @surveys_first else is_slow_to_scan(grid, template, terms, min_seen_percent) { return :survey }

  // A hunt is only cut short if there's a survey to take over.
  if @may_hunt(grid, template) and @may_survey(template, min_seen_percent) { return :brief_hunt }
  :last_resort
}

fn Settings.may_hunt(self, grid: Grid<F64>, template: Template<F64>) -> Bool {
  claim if result { grid.cells.size * template.cells.cells.size > @least_work }

  shortest = min(template.cells.width, template.cells.height)
  positions = max(grid.width - shortest + 1, 0) * max(grid.height - shortest + 1, 0)

  // However large the template is, a few dozen positions aren't worth a hunt.
  positions > @least_work / min(template.cells.cells.size, 50_000)
}

fn Settings.may_survey(self, template: Template<F64>, min_seen_percent: SeenPercent?) -> Bool {
  cells = template.cells.cells.size
  cells <= most_cells and (cells >= @least_surveyed or min_seen_percent is not none)
}

// Whether so many placements are partly seen that scanning them could take longer than a survey.
// That's for the worst case, in which none can be abandoned until its last cell.
fn is_slow_to_scan(
  grid: Grid<F64>,
  template: Template<F64>,
  terms: Terms,
  min_seen_percent: SeenPercent?,
) -> Bool {
  percent = min_seen_percent else return false
  if template.cells.cells.size > most_cells { return false }
  share = Share.new(template.cells.cells.count(cell => cell is not none), percent)
  gaps = parallel.map(grid.cells.chunks(1 << 16).list(), cells => count_gaps(cells)).sum()
  near_gaps = F64(gaps) * F64(share.compared)
  var placements = 0.0
  for orientation in terms.orientations {
    corners = range_of(terms, share.least, orientation)?.corners else continue
    (width, height) = orientation.size_of(template.cells.width, template.cells.height)
    inside = F64(max(grid.width - width + 1, 0) * max(grid.height - height + 1, 0))
    placements += F64(corners.width * corners.height) - inside + min(near_gaps, inside)
  }

  // Up to the first number, even scoring them all only takes about a second.
  most = max(5e8, 80.0 * F64(grid.cells.size * terms.orientations.size))
  placements * F64(template.cells.cells.size) > most
}

// How many cells of partly seen placements may be scored before a survey takes over. Each placement
// costs about as much as 64 more.
const brief_scan = 100_000_000

// Scans and hunts, but returns none as soon as a survey would be quicker.
fn hunt_briefly<S: PartialScorer>(
  metric: Metric,
  scoring: Scoring<S>,
  terms: Terms,
  min_seen_percent: SeenPercent?,
  effort: Effort,
) -> List<Detection>? {
  claim if result is some(detections) {
    terms.spacing.is_selection(detections, terms.max_matches)
      and every each in detections { qualifies(scoring, terms, min_seen_percent, each) }
  }

  brief = Effort { ..effort, is_brief: true }
  var patience = brief_scan / (scoring.cells.size + 64)
  with_scan(
    scoring,
    terms,
    min_seen_percent,
    count => {
      patience -= count
      if patience < 0 { fail GaveUp {} }
    },
    rivals => {
      hunt.run(metric, scoring, terms, brief, rivals) else fail GaveUp {}
    },
  ) catch _ {
    return none
  }
}
