// Finds the same detections as the plain search, while scoring only a few placements exactly.
//
// Each placement has a bound that its cost can't beat, which is tightened in stages: a sweep gives
// leads, a closeup gives estimates, and an exact score gives a detection. The hunt goes in rounds
// of rising rank. A round takes all that isn't suppressed and is within its rank through each
// stage, so the detections that are then within its rank come before any that are still to be
// scored.

import parallel
import ../chosen { Chosen }
import ../grid { Grid }
import ../orientation { Orientation }
import ../suppression { Detection, Spacing, ranks_before, select }
import ../terms { Terms }
import ../numbers/gauge { Gauge, Metric, Rank, first_imperfect, most_distance, rank_of_bound }
import ../numbers/rows { Row }
import ../numbers/scorer { Scorer, Scoring }
import ./blocks { Blocks }
import ./closeup { Closeups }
import ./flats
import ./gaps
import ./lead { Lead, side }
import ./leads { Leads }
import ./sketch { Sketch }
import ./sweep { Wanted, cycles_to_sweep, jobs_of, sweeps_for }

// How hard a hunt tries. That never changes its detections, only whether it gives up.
pub data Effort {
  // How many placements may be scored in vain. A large grid adds to it.
  patience: Size = 256,
  // A template with this many cells takes so long to compare that it pays to look ahead.
  costly: Size = 600,
  // What may be spent on the grid's blocks. None means what that's likely to be worth.
  block_cycles: F64? = none,
  // Whether to give up once it has taken about as long as a survey would.
  is_brief: Bool = false,
}

// Some other way would be quicker. The matches that a hunt has reported so far stand.
pub data GaveUp {}

// What a hunt may still spend before it gives up. Like the quotas below, these amounts are rough,
// and only affect time and memory. After changing one, compare the times from bench/load.
data Budget {
  // How many more exact scores may go unreported.
  patience: Int,
  // How many more leads may have a closeup, if there's a limit.
  looks: Int?,
  // How many estimates and guesses may be held at once.
  capacity: Size,
}

// Each match adds this much patience, since a few of its neighbors may be too close to call.
const scores_per_match = 8

// `cells` is how many the template has.
fn Budget.new(effort: Effort, placements: Size, cells: Size) -> Budget {
  // Bounds that work leave hardly any placements to be scored, so this many means masses of ties.
  ties = placements / 2000

  // Most leads come to nothing, so even a small grid gets many more of them than of scores.
  least_leads = 16 * effort.patience

  // At 80 bytes an estimate, this is under half of the grid's memory, even in eight orientations.
  capacity = least_leads + placements / 200
  if not effort.is_brief {
    return Budget { patience: effort.patience + ties, looks: none, capacity }
  }

  // A survey's time goes by the number of placements, and that of a score or a closeup by the
  // template's cells. So for each placement, scores may compare one cell, and closeups, which are
  // far quicker, may compare 32.
  Budget {
    patience: effort.patience + min(ties, placements / cells),
    looks: least_leads + 32 * placements / cells,
    capacity,
  }
}

type Hunt {
  gauge: Gauge,
  terms: Terms,
  // The rank of their `max_cost`.
  limit: Rank,
  orientations: List<Orientation>,
  closeups: Closeups,
  chosen: Chosen,
  estimates: Heap<Estimate> = Heap(),
  // Placements that are due in this round, each with the least that it could cost.
  guesses: Heap<Detection> = Heap(),
  scored: Heap<Detection> = Heap(),
  budget: Budget,
  is_costly: Bool,
}
  claim @chosen.spacing == @terms.spacing and @chosen.max_matches == @terms.max_matches
  claim @chosen.left_out == @terms.left_out
  claim every detection in @chosen.detections {
    @terms.allow(detection) or @chosen.rivals.has(detection)
  }

// Whether this is one of the detections that have been scored.
spec fn Hunt.holds(self, detection: Detection) -> Bool {
  @scored.items().has(detection)
    or @chosen.detections.has(detection)
    or @chosen.rivals.has(detection)
}

// A lead that's had a closeup, and the least distance of each of its placements.
data Estimate { lead: Lead, distances: Row }

// Returns the detections to report, best first. Returns none if bounds can't tell the placements
// apart, as when many of them tie. The grid can't be empty.
pub fn run<S: Scorer>(
  metric: Metric,
  scoring: Scoring<S>,
  terms: Terms,
  effort: Effort,
  rivals: [Detection] = [],
) -> List<Detection>? {
  claim if result is some(detections) {
    terms.are_met_by(detections, rivals)
      and every detection in detections { scoring.is_exact(detection) or rivals.has(detection) }
  }

  (grid, template) = (scoring.grid, scoring.template)
  if max(grid.width, grid.height) >= first_imperfect - side { return none }
  if terms.max_matches == 0 { return [] }
  gauge = try Gauge.new(metric, grid, template)
  orientations = terms.orientations.filter(orientation => {
    (width, height) = orientation.size_of(template.cells.width, template.cells.height)
    width <= grid.width and height <= grid.height
  })

  cells = gauge.mask.cells.size
  budget = Budget.new(effort, grid.cells.size * orientations.size, cells)
  var hunt = Hunt {
    gauge,
    terms,
    limit: gauge.rank_of_cost(terms.max_cost, grid.height),
    orientations,
    closeups: Closeups.new(gauge, orientations),
    chosen: Chosen.new(
      terms.spacing, grid.width, grid.height, terms.max_matches, rivals, terms.left_out,
    ),
    budget,
    is_costly: cells >= effort.costly,
  }

  // If the blocks are given up, the hunt starts afresh on the cells, keeping only its matches.
  hunt.sweep_blocks(scoring, effort) catch _ {
    hunt = Hunt { ..hunt, estimates: Heap(), guesses: Heap(), scored: Heap(), budget }
    hunt.sweep_cells(scoring) catch _ { return none }
  }

  hunt.chosen.finish()
}

// Sweeping the blocks is far quicker than sweeping the cells, but gives far more leads. It's given
// up once they've cost `cycles`, which is part of what a sweep of the cells would.
data Coarse { sketch: Sketch, blocks: Blocks, cycles: F64 }

fn Coarse.new(
  gauge: Gauge,
  grid: Grid<F64>,
  orientations: [Orientation],
  effort: Effort,
) -> Coarse? {
  var sketch = try Sketch.new(gauge)
  if effort.block_cycles is none and not sketch.is_telling() { return none }
  blocks = Blocks.of(grid)
  if not sketch.allow_for(blocks) { return none }
  Coarse {
    sketch,
    blocks,
    cycles: effort.block_cycles else (0.6 * cycles_to_sweep(gauge, grid, orientations)),
  }
}

// Sweeps the grid's blocks once, and follows their leads.
fn Hunt.sweep_blocks<S: Scorer>(edit self, scoring: Scoring<S>, effort: Effort) fails GaveUp {
  claim every each: Detection {
    if @holds(each) { (old self).holds(each) or scoring.is_exact(each) }
  }

  (grid, limit) = (scoring.grid, @limit)
  coarse = Coarse.new(@gauge, grid, @orientations, effort) else fail GaveUp {}
  sweeps = sweeps_for(@gauge, coarse.sketch, grid, @orientations)
  jobs = jobs_of(sweeps)

  // Roughly how many cycles it takes to tighten a lead, and to look at it closely.
  tightening = 500.0 + 3.0 * F64(coarse.sketch.count)
  closeup = 2500.0 + 1.6 * F64(@gauge.mask.cells.size)

  // This supposes that half of the leads are suppressed before their turn, and that a quarter of
  // the rest need a closeup.
  quota = 2.0 * coarse.cycles / (tightening + closeup / 4.0)

  // If the matches may cover much of the grid, just the best leads are unlikely to fill the list.
  may_cut = @coverage(grid) < 0.125
  var leads = Leads.new(jobs.size), closeups = 0
  floor = leads.ceiling
  is_filled = leads.refill(quota, limit, may_cut, (i, ceiling) => {
    wanted = Wanted { floor, ceiling, limit }
    (listed, _) = sweeps[jobs[i].sweep].run(coarse.blocks.sums, jobs[i], wanted, @chosen)
    var found = @without_flats(listed, grid)

    // A lead's window reaches past the blocks that were swept, so it may have a gap that they
    // don't.
    gaps.rule_out(edit found, grid, coarse.blocks, @closeups)
    found
  })

  if not is_filled { fail GaveUp {} }
  for rank in copy leads.rounds {
    // Leads that tie can't be cut to the quota, and tightening them all would take too long.
    if F64(leads.count_up_to(rank)) > 2.0 * quota { fail GaveUp {} }
    due = leads.take_up_to(rank, @chosen, (edit lead, edit window) => {
      coarse.sketch.tighten(coarse.blocks, edit lead, most_distance(limit), edit window)
    })

    closeups += due.size
    if F64(leads.work()) * tightening + F64(closeups) * closeup > coarse.cycles { fail GaveUp {} }
    @settle(due, rank, scoring, are_tight: false)
    if @chosen.is_full() { return }
  }

  // The leads that were cut off are left to a sweep of the cells.
  if leads.ceiling < limit { fail GaveUp {} }
}

// Sweeps the grid's cells and follows the best leads, as many times as it takes.
fn Hunt.sweep_cells<S: Scorer>(edit self, scoring: Scoring<S>) fails GaveUp {
  claim every each: Detection {
    if @holds(each) { (old self).holds(each) or scoring.is_exact(each) }
  }

  (grid, limit) = (scoring.grid, @limit)
  sweeps = sweeps_for(@gauge, none, grid, @orientations)
  jobs = jobs_of(sweeps)
  var leads = Leads.new(jobs.size), quota = @likely_leads(grid)
  while leads.ceiling < limit {
    decreases limit - leads.ceiling

    floor = leads.ceiling
    _ = leads.refill(quota, limit, may_cut: true, sweep: (i, ceiling) => {
      wanted = Wanted { floor, ceiling, limit }
      (listed, has_gap) = sweeps[jobs[i].sweep].run(grid, jobs[i], wanted, @chosen)
      var found = @without_flats(listed, grid)
      if has_gap { gaps.rule_out(edit found, grid, none, @closeups) }
      found
    })

    for rank in copy leads.rounds {
      // These leads' bounds are from all of their cells, so there's nothing to tighten.
      due = leads.take_up_to(rank, @chosen, (edit _lead, edit _window) => {})
      @settle(due, rank, scoring, are_tight: true)
      if @chosen.is_full() { return }
    }

    // Each sweep reads the whole grid, so the quota grows fast enough to keep them few.
    quota *= 8.0
  }
}

// Guesses how many leads from the grid's cells it takes to fill the list. Guessing too few costs
// another sweep, and too many only the work of listing them.
fn Hunt.likely_leads(self, grid: Grid<F64>) -> F64 {
  // Some come to nothing, and a larger grid has more of those.
  false_leads = F64(grid.cells.size * @orientations.size / (side * side)) / 2000.0

  // A match uses up a few dozen that nearly fit, and one for each square of cells that it covers.
  per_match = 64.0 + F64(@gauge.mask.cells.size) / F64(side * side)

  // The more of the grid that the matches may cover, the more leads each of them will suppress.
  crowding = 1.0 + 40.0 * @coverage(grid)
  false_leads + @matches_wanted(grid) * per_match * crowding
}

fn Hunt.matches_wanted(self, grid: Grid<F64>) -> F64 { F64(@chosen.room() else grid.cells.size) }

// The part of the grid that the matches which are still wanted may cover. It may be more than 1.
fn Hunt.coverage(self, grid: Grid<F64>) -> F64 {
  @matches_wanted(grid) * F64(@gauge.mask.cells.size) / F64(grid.cells.size)
}

fn Hunt.without_flats(self, take leads: List<Lead>, grid: Grid<F64>) -> List<Lead> {
  if @gauge.metric is :correlation { flats.rule_out(edit leads, grid, @closeups) }
  leads
}

fn Hunt.look_closely(edit self, grid: Grid<F64>, leads: [Lead]) {
  @budget.looks = @budget.looks.map(left => left - leads.size)
  if leads.size > @spare_capacity() or (@budget.looks is some(left) and left < 0) { fail GaveUp {} }

  limit = most_distance(@limit)
  batch = (leads.size / 16).clamp(1, 64)
  found = parallel.map(leads.chunks(batch).list(), part => {
    var estimates = List<Estimate>(), window = List<F32>()
    for each in part {
      var lead = each
      distances = @closeups.of(lead.orientation).distances(@gauge, grid, edit lead, edit window)
      lead.narrow(distances, limit)
      if lead.open != 0 { estimates.push(Estimate { lead, distances }) }
    }

    estimates
  })

  for estimates in found {
    for estimate in estimates { @estimates.push(estimate, is_likelier) }
  }
}

// Masses of ties would otherwise take far more memory than the grid. Each match makes room for the
// placements that it suppresses, since those are only dropped when their turn comes.
fn Hunt.spare_capacity(self) -> Int {
  @budget.capacity
    + max(32, @gauge.mask.cells.size) * @chosen.detections.size
    - @estimates.size
    - @guesses.size
}

fn is_likelier(a: Estimate, b: Estimate) -> Bool { a.lead.rank < b.lead.rank }

// Removes the placements up to this rank from the estimates. Returns those that aren't suppressed,
// each with the least that it could cost.
fn Hunt.take_guesses(edit self, rank: Rank) -> List<Detection> {
  var guesses = List<Detection>(), later = List<Estimate>()
  while @estimates.peek() is some(best) and best.lead.rank <= rank {
    decreases @estimates.size

    var lead = best.lead
    distances = best.distances
    @estimates.pop(is_likelier)
    if not lead.survives(@chosen) { continue }
    if guesses.size + later.size > @spare_capacity() { fail GaveUp {} }

    for k, distance in distances {
      if (lead.open >> k) & 1 == 0 or rank_of_bound(distance, lead.y) > rank { continue }
      (x, y) = lead.position(k)
      guesses.push(Detection {
        cost: @gauge.least_cost(distance),
        x,
        y,
        orientation: lead.orientation,
      })

      lead.open &= ~(u16(1) << k)
    }

    if lead.open == 0 { continue }
    lead.narrow(distances, F32.infinity())
    later.push(Estimate { lead, distances })
  }

  for estimate in later { @estimates.push(estimate, is_likelier) }
  guesses
}

// Reports every detection up to this rank, unless the hunt's patience runs out. `leads` are all
// that are left up to it, and `are_tight` says whether their ranks are close to the truth.
fn Hunt.settle<S: Scorer>(
  edit self,
  take leads: List<Lead>,
  rank: Rank,
  scoring: Scoring<S>,
  are_tight: Bool,
) fails GaveUp {
  claim every each: Detection {
    if @holds(each) { (old self).holds(each) or scoring.is_exact(each) }
  }

  // What's likely to be reported is done first, in parallel. Most of the rest is then suppressed.
  others = if @is_costly and are_tight {
    keep_best_of_each_area(edit leads, @terms.spacing)
  } else {
    []
  }

  grid = scoring.grid
  @look_closely(grid, leads)
  var guesses = @take_guesses(rank)
  likely = select(edit guesses, @terms.spacing, if @is_costly { @chosen.room() } else { 0 })
  costs = parallel.map(likely, guess => scoring.cost_at(guess.x, guess.y, guess.orientation))
  for i, cost in costs { @add_score(likely[i], cost) }
  var passed = 0
  for guess in guesses {
    if likely.get(passed) == guess { passed += 1 } else { @guesses.push(guess, ranks_before) }
  }

  var batch = List<Lead>(), wanted = 4
  for other in others {
    if batch.is_empty() {
      reported = @chosen.detections.size
      @report_up_to(Int(other.rank) - 1, scoring)
      if @chosen.is_full() { return }
      if @chosen.detections.size > reported { wanted = 4 }
    }

    var lead = other
    if lead.survives(@chosen) { batch.push(lead) }
    if batch.size == wanted {
      @add_guesses(grid, replace(edit batch, []), rank)
      wanted *= 2
    }
  }

  @add_guesses(grid, batch, rank)
  @report_up_to(rank, scoring)
}

// Keeps the best lead in each area of the template's size, and returns the others, best first.
fn keep_best_of_each_area(edit leads: List<Lead>, spacing: Spacing) -> List<Lead> {
  leads.sort_by_int(lead => lead.rank)
  var areas = Set<(Int, Int)>(), best = List<Lead>(), others = List<Lead>()
  for lead in leads {
    area = (Int(lead.x) / spacing.width, Int(lead.y) / spacing.height)
    if areas.add(area) { best.push(lead) } else { others.push(lead) }
  }

  leads = best
  others
}

fn Hunt.add_guesses(edit self, grid: Grid<F64>, leads: [Lead], rank: Rank) {
  @look_closely(grid, leads)
  for guess in @take_guesses(rank) { @guesses.push(guess, ranks_before) }
}

// Every placement up to this rank has to be suppressed, or among the guesses, or scored.
fn Hunt.report_up_to<S: Scorer>(edit self, rank: Int, scoring: Scoring<S>) {
  claim every each: Detection {
    if @holds(each) { (old self).holds(each) or scoring.is_exact(each) }
  }

  while @guesses.peek() is some(best) and @gauge.rank_of_cost(best.cost, best.y) <= rank {
    guess = best
    @guesses.pop(ranks_before)
    @report_while((_, detection) => ranks_before(detection, guess))
    if @chosen.is_full() { return }
    if not @chosen.suppresses(guess.x, guess.y, guess.orientation) {
      @add_score(guess, scoring.cost_at(guess.x, guess.y, guess.orientation))
    }
  }

  @report_while((gauge, detection) => gauge.rank_of_cost(detection.cost, detection.y) <= rank)
}

fn Hunt.add_score(edit self, placement: Detection, cost: F64) {
  claim every each: Detection {
    if @holds(each) {
      (old self).holds(each)
        or ((each.x, each.y, each.orientation) == (placement.x, placement.y, placement.orientation)
          and each.cost == cost)
    }
  }

  @budget.patience -= 1
  if @budget.patience < 0 { fail GaveUp {} }
  if cost <= @terms.max_cost { @scored.push(Detection { ..placement, cost }, ranks_before) }
}

fn Hunt.report_while(edit self, is_sure: fn(Gauge, Detection) -> Bool) {
  claim every each: Detection {
    if @holds(each) { (old self).holds(each) }
  }

  while @scored.peek() is some(best) and is_sure(@gauge, best) {
    // Only a wrong bound or lead could bring this about, and the plain search needs neither.
    if @chosen.has_passed(best.cost) or not @terms.would_allow(best) { fail GaveUp {} }

    before = @chosen.detections.size
    @chosen.offer(best)
    @budget.patience += scores_per_match * (@chosen.detections.size - before)
    @scored.pop(ranks_before)
  }
}
