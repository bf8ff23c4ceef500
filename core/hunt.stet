// Finds the same detections as `search.run`, while scoring only a few placements exactly.
//
// Each placement has a bound that its cost can't beat, which is tightened in stages: a sweep gives
// leads, a closeup gives guesses, and an exact score gives a detection. The hunt goes in rounds of
// rising rank. A round takes all that isn't suppressed and is within its rank through each stage,
// so the detections that are then within its rank come before any that are still to be scored.

import parallel
import ./chosen { Chosen }
import ./closeup { Closeups }
import ./gaps
import ./gauge { Gauge, Metric, Rank, first_imperfect, most_distance }
import ./grid { Grid }
import ./lead { Lead, side }
import ./leads { Leads }
import ./search { Options, spacing_of }
import ./suppression { Detection, Spacing, ranks_before, select }
import ./sweep { Wanted, jobs_of, sweeps_for }
import ./template { Template }

// The plain search is quicker if it would compare fewer than `least_work` cells in one orientation.
// A hunt may score `patience` placements in vain, and more in a large grid. Tests change these, to
// hunt in small grids.
pub data Effort { least_work: Size, patience: Size }

pub const usual = Effort { least_work: 3_000_000, patience: 256 }

fn Effort.is_worthwhile(self, grid: Grid<F64>, template: Template<F64>) -> Bool {
  shortest = min(template.cells.width, template.cells.height)
  positions = max(grid.width - shortest + 1, 0) * max(grid.height - shortest + 1, 0)
  positions > @least_work / min(template.cells.cells.size, 50_000)
}

type Hunt {
  gauge: Gauge,
  spacing: Spacing,
  max_cost: F64,
  closeups: Closeups,
  chosen: Chosen,
  // Placements whose costs are only bounds, and those whose costs are exact.
  guesses: List<Detection> = [],
  scored: Heap<Detection> = Heap(),
  // How many more exact scores may go unreported.
  patience: Int,
}

// Returns the detections to report, best first. Returns none if the plain search would be quicker:
// if the grid is small, or if bounds can't tell the placements apart, as when many of them tie.
//
// cost_of(placement) is the exact cost, which is NaN or above `max_cost` if it doesn't qualify.
pub fn run(
  metric: Metric,
  grid: Grid<F64>,
  template: Template<F64>,
  options: Options,
  max_cost: F64,
  effort: Effort,
  cost_of: pure fn(Detection) -> F64,
) -> List<Detection>? {
  if not effort.is_worthwhile(grid, template) { return none }
  if max(grid.width, grid.height) >= first_imperfect - side { return none }
  if options.max_matches == 0 { return [] }
  gauge = try Gauge.new(metric, grid, template)
  orientations = template.distinct_orientations(options.orientations)
  spacing = spacing_of(template, options)
  placements = grid.cells.size * orientations.size
  var hunt = Hunt {
    gauge,
    spacing,
    max_cost,
    closeups: Closeups.new(gauge, orientations),
    chosen: Chosen.new(spacing, grid.width, grid.height, options.max_matches),
    patience: effort.patience + placements / 2000,
  }

  sweeps = sweeps_for(gauge, grid, orientations)
  jobs = jobs_of(sweeps)
  limit = gauge.rank_of_cost(max_cost, grid.height)
  all_leads = placements / (side * side)
  var quota = min(
    all_leads / 400 + 64 * min(options.max_matches else all_leads, all_leads),
    all_leads / 8,
  ) + 1
  var floor = -1
  while floor < limit {
    var leads = Leads.gather(jobs.size, quota, limit, (i, ceiling) => {
      var found =
        sweeps[jobs[i].sweep].run(grid, jobs[i], Wanted { floor, ceiling, limit }, hunt.chosen)
      gaps.rule_out(edit found, grid, hunt.closeups)
      found
    })

    for rank in leads.rounds() {
      due = leads.take_up_to(rank, (edit lead) => lead.survives(hunt.chosen))
      hunt.look_closely(grid, due, most_distance(limit))
      hunt.settle(rank, cost_of)
      if hunt.chosen.is_full() { return hunt.chosen.finish() }
      if hunt.patience < 0 { return none }
    }

    (floor, quota) = (Int(leads.ceiling), min(4 * quota, all_leads + 1))
  }

  hunt.chosen.finish()
}

// Turns leads into guesses.
fn Hunt.look_closely(edit self, grid: Grid<F64>, leads: [Lead], limit: F32) {
  batch = (leads.size / 32).clamp(1, 64)
  found = parallel.map(leads.chunks(batch).list(), part => {
    var guesses = List<Detection>(), window = List<F32>()
    for each in part {
      var lead = each
      distances = @closeups.of(lead.orientation).distances(@gauge, grid, edit lead, edit window)
      for k, distance in distances {
        if (lead.open >> k) & 1 == 0 or distance > limit { continue }
        (x, y) = lead.position(k)
        guesses.push(Detection {
          cost: @gauge.least_cost(distance),
          x,
          y,
          orientation: lead.orientation,
        })
      }
    }

    guesses
  })

  for guesses in found { @guesses.extend(guesses) }
}

// A template with this many cells takes long enough to score that it pays to do it in parallel.
const costly = 600

// Reports every detection up to this rank, unless the hunt's patience runs out.
fn Hunt.settle(edit self, rank: Rank, cost_of: pure fn(Detection) -> F64) {
  var due = List<Detection>(), later = List<Detection>()
  for guess in @guesses {
    if @chosen.suppresses(guess.x, guess.y, guess.orientation) { continue }
    if @gauge.rank_of_cost(guess.cost, guess.y) <= rank {
      due.push(guess)
    } else {
      later.push(guess)
    }
  }

  @guesses = later

  // Those that would be reported if the guesses were right are scored first. This sorts `due` too.
  room = if @gauge.mask.cells.size < costly { 0 } else { @chosen.room() else due.size }
  likely = select(edit due, @spacing, room)
  for i, cost in parallel.map(likely, cost_of) { @add_score(likely[i], cost) }

  var passed = 0
  for guess in due {
    @report_while(detection => ranks_before(detection, guess))
    if @chosen.is_full() or @patience < 0 { return }
    if likely.get(passed) == guess {
      passed += 1
    } else if not @chosen.suppresses(guess.x, guess.y, guess.orientation) {
      @add_score(guess, cost_of(guess))
    }
  }

  gauge = @gauge
  @report_while(detection => gauge.rank_of_cost(detection.cost, detection.y) <= rank)
}

fn Hunt.add_score(edit self, placement: Detection, cost: F64) {
  @patience -= 1
  if cost <= @max_cost { @scored.push(Detection { ..placement, cost }, ranks_before) }
}

fn Hunt.report_while(edit self, is_sure: fn(Detection) -> Bool) {
  while @scored.peek() is some(best) and is_sure(best) {
    before = @chosen.detections.size
    @chosen.offer(best)
    @patience += 8 * (@chosen.detections.size - before)
    @scored.pop(ranks_before)
  }
}
