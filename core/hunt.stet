// Finds the same detections as `search.run`, while scoring only a few placements exactly.
//
// Each placement has a bound that its cost can't beat, which is tightened in stages: a sweep gives
// leads, a closeup gives estimates, and an exact score gives a detection. The hunt goes in rounds
// of rising rank. A round takes all that isn't suppressed and is within its rank through each
// stage, so the detections that are then within its rank come before any that are still to be
// scored.

import parallel
import ./blocks { Blocks }
import ./orientation { Orientation }
import ./sketch { Sketch }
import ./chosen { Chosen }
import ./closeup { Closeups }
import ./gaps
import ./gauge { Gauge, Metric, Rank, first_imperfect, most_distance, rank_of_bound }
import ./grid { Grid }
import ./lead { Lead, side }
import ./leads { Leads }
import ./rows { Row, row_of }
import ./search { Options, spacing_of }
import ./suppression { Detection, Spacing, ranks_before, select }
import ./sweep { Wanted, cycles_to_sweep, jobs_of, sweeps_for }
import ./template { Template }

// The plain search is quicker if it would compare fewer than `least_work` cells in one orientation.
// A hunt may score `patience` placements in vain, and more in a large grid. It may spend
// `block_cycles` on the grid's blocks, where none means what that's likely to be worth. Tests
// change these, to reach every stage in a small grid.
pub data Effort { least_work: Size, patience: Size, block_cycles: F64? = none }

pub const usual = Effort { least_work: 3_000_000, patience: 256 }

fn Effort.is_worthwhile(self, grid: Grid<F64>, template: Template<F64>) -> Bool {
  shortest = min(template.cells.width, template.cells.height)
  positions = max(grid.width - shortest + 1, 0) * max(grid.height - shortest + 1, 0)
  positions > @least_work / min(template.cells.cells.size, 50_000)
}

type Hunt {
  gauge: Gauge,
  spacing: Spacing,
  max_cost: F64,
  orientations: List<Orientation>,
  closeups: Closeups,
  chosen: Chosen,
  estimates: Heap<Estimate> = Heap(),
  scored: Heap<Detection> = Heap(),
  // How many more exact scores may go unreported.
  patience: Int,
}

// A lead that's had a closeup, and the least distance of each of its placements.
data Estimate { lead: Lead, distances: Row }

// Returns the detections to report, best first. Returns none if the plain search would be quicker:
// if the grid is small, or if bounds can't tell the placements apart, as when many of them tie.
//
// cost_of(placement) is the exact cost, which is NaN or above `max_cost` if it doesn't qualify.
pub fn run(
  metric: Metric,
  grid: Grid<F64>,
  template: Template<F64>,
  options: Options,
  max_cost: F64,
  effort: Effort,
  cost_of: pure fn(Detection) -> F64,
) -> List<Detection>? {
  if not effort.is_worthwhile(grid, template) { return none }
  if max(grid.width, grid.height) >= first_imperfect - side { return none }
  if options.max_matches == 0 { return [] }
  gauge = try Gauge.new(metric, grid, template)
  orientations = template.distinct_orientations(options.orientations).filter(orientation => {
    (width, height) = orientation.size_of(template.cells.width, template.cells.height)
    width <= grid.width and height <= grid.height
  })

  spacing = spacing_of(template, options)
  placements = grid.cells.size * orientations.size
  var hunt = Hunt {
    gauge,
    spacing,
    max_cost,
    orientations,
    closeups: Closeups.new(gauge, orientations),
    chosen: Chosen.new(spacing, grid.width, grid.height, options.max_matches),
    patience: effort.patience + placements / 2000,
  }

  if Coarse.new(gauge, grid, orientations, effort) is some(coarse) {
    match hunt.follow(grid, coarse, cost_of) {
      :finished => return hunt.chosen.finish()
      :too_many_ties => return none
      :too_slow => (hunt.estimates, hunt.scored) = (Heap(), Heap())
    }
  }

  if hunt.follow(grid, none, cost_of) is :finished { hunt.chosen.finish() } else { none }
}

// Sweeping the blocks is far quicker than sweeping the cells, but gives far more leads. It's given
// up once they've cost `cycles`, which is part of what a sweep of the cells would.
data Coarse { sketch: Sketch, blocks: Blocks, cycles: F64 }

fn Coarse.new(
  gauge: Gauge,
  grid: Grid<F64>,
  orientations: [Orientation],
  effort: Effort,
) -> Coarse? {
  var sketch = try Sketch.new(gauge)
  if effort.block_cycles is none and not sketch.is_telling() { return none }
  blocks = Blocks.of(grid)
  if not sketch.allow_for(blocks) { return none }
  Coarse {
    sketch,
    blocks,
    cycles: effort.block_cycles else (0.6 * cycles_to_sweep(gauge, grid, orientations)),
  }
}

type Outcome = finished | too_many_ties | too_slow

// Sweeps the grid or its blocks, and follows the leads. The matches that it has reported stand,
// whatever the outcome.
fn Hunt.follow(
  edit self,
  grid: Grid<F64>,
  coarse: Coarse?,
  cost_of: pure fn(Detection) -> F64,
) -> Outcome {
  sweeps = sweeps_for(@gauge, coarse?.sketch, grid, @orientations)
  jobs = jobs_of(sweeps)
  limit = @gauge.rank_of_cost(@max_cost, grid.height)

  // Roughly what it takes to tighten a lead, and to look at it closely.
  tightening = 500.0 + 3.0 * F64(coarse?.sketch.count else 0)
  closeup = 2500.0 + 2.0 * F64(@gauge.mask.cells.size)

  // A match is likely to have a few leads around it for each of the template's cells. If there's a
  // limit on matches, there's also likely to be one that's much better than the others.
  all_leads = grid.cells.size * @orientations.size / (side * side) + 1
  var quota = all_leads / 400
    + (64 + @gauge.mask.cells.size / 2) * min(@chosen.room() else all_leads, all_leads)
  if coarse is some(view) {
    quota = (2.0 * view.cycles / (tightening + closeup / 4.0)).to_int_clamped(1)
  }

  var leads = Leads.new(jobs.size), closeups = 0
  is_open_ended = @chosen.room() is none
    or @chosen.room() is some(room) and room * @gauge.mask.cells.size > grid.cells.size / 8
  while leads.ceiling < limit {
    floor = leads.ceiling
    is_filled = leads.refill(quota, limit, coarse is none or not is_open_ended, (i, ceiling) => {
      wanted = Wanted { floor, ceiling, limit }
      var found = sweeps[jobs[i].sweep].run(coarse?.blocks.sums else grid, jobs[i], wanted, @chosen)
      gaps.rule_out(edit found, grid, @closeups)
      found
    })

    if not is_filled { return :too_slow }
    for rank in leads.rounds() {
      due = leads.take_up_to(rank, @chosen, (edit lead, edit window) => {
        if coarse is some(view) {
          view.sketch.tighten(view.blocks, edit lead, most_distance(limit), edit window)
        }
      })

      closeups += due.size
      spent = F64(leads.work()) * tightening + F64(closeups) * closeup
      if coarse is some(view) and spent > view.cycles { return :too_slow }
      @look_closely(grid, due, most_distance(limit))
      @settle(rank, cost_of)
      if @patience < 0 { return :too_many_ties }
      if @chosen.is_full() { return :finished }
    }

    if coarse is not none and leads.ceiling < limit { return :too_slow }
    quota = min(4 * quota, all_leads)
  }

  :finished
}

fn Hunt.look_closely(edit self, grid: Grid<F64>, leads: [Lead], limit: F32) {
  batch = (leads.size / 16).clamp(1, 64)
  found = parallel.map(leads.chunks(batch).list(), part => {
    var estimates = List<Estimate>(), window = List<F32>()
    for each in part {
      var lead = each
      distances = @closeups.of(lead.orientation).distances(@gauge, grid, edit lead, edit window)
      lead.narrow(distances, limit)
      if lead.open != 0 { estimates.push(Estimate { lead, distances }) }
    }

    estimates
  })

  for estimates in found {
    for estimate in estimates { @estimates.push(estimate, is_likelier) }
  }
}

fn is_likelier(a: Estimate, b: Estimate) -> Bool { a.lead.rank < b.lead.rank }

// Removes the placements up to this rank from the estimates. Returns those that aren't suppressed,
// each with the least that it could cost.
fn Hunt.take_guesses(edit self, rank: Rank) -> List<Detection> {
  var guesses = List<Detection>()
  while @estimates.peek() is some(best) and best.lead.rank <= rank {
    var lead = best.lead
    distances = best.distances
    @estimates.pop(is_likelier)
    if not lead.survives(@chosen) { continue }
    for k, distance in distances {
      if (lead.open >> k) & 1 == 0 or rank_of_bound(distance, lead.y) > rank { continue }
      (x, y) = lead.position(k)
      guesses.push(Detection {
        cost: @gauge.least_cost(distance),
        x,
        y,
        orientation: lead.orientation,
      })

      lead.open &= ~(u16(1) << k)
    }

    if lead.open == 0 { continue }
    lead.narrow(distances, F32.infinity())
    @estimates.push(Estimate { lead, distances }, is_likelier)
  }

  guesses
}

// A template with this many cells takes long enough to score that it pays to do it in parallel.
const costly = 600

// Reports every detection up to this rank, unless the hunt's patience runs out.
fn Hunt.settle(edit self, rank: Rank, cost_of: pure fn(Detection) -> F64) {
  var due = @take_guesses(rank)

  // Those that would be reported if the guesses were right are scored first. This sorts `due` too.
  room = if @gauge.mask.cells.size < costly { 0 } else { @chosen.room() else due.size }
  likely = select(edit due, @spacing, room)
  for i, cost in parallel.map(likely, cost_of) { @add_score(likely[i], cost) }

  var passed = 0
  for guess in due {
    @report_while(detection => ranks_before(detection, guess))
    if @chosen.is_full() or @patience < 0 { return }
    if likely.get(passed) == guess {
      passed += 1
    } else if not @chosen.suppresses(guess.x, guess.y, guess.orientation) {
      @add_score(guess, cost_of(guess))
    }
  }

  gauge = @gauge
  @report_while(detection => gauge.rank_of_cost(detection.cost, detection.y) <= rank)
}

fn Hunt.add_score(edit self, placement: Detection, cost: F64) {
  @patience -= 1
  if cost <= @max_cost { @scored.push(Detection { ..placement, cost }, ranks_before) }
}

fn Hunt.report_while(edit self, is_sure: fn(Detection) -> Bool) {
  while @scored.peek() is some(best) and is_sure(best) {
    before = @chosen.detections.size
    @chosen.offer(best)
    @patience += 8 * (@chosen.detections.size - before)
    @scored.pop(ranks_before)
  }
}
