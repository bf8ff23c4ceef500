import random
import ../template { Template }
import ../terms { Options, Terms }
import ../numbers/gauge { first_imperfect, most_distance }
import ../numbers/samples { Sample, close_sample, random_sample, spare }
import ./blocks { Blocks }

test "a placement that's close enough is open in a lead that doesn't rank above it" (seed: u64) {
  set_time_limit(120s)
  var rng = random.new(seed)
  (least, most, spare) = [(1, 6, 12), (1, 6, 70), (7, 24, 16)][rng.below(3)]
  sample = random_sample(edit rng, least, most, spare)
  grid = sample.grid
  gauge = Gauge.new(sample.metric, grid, sample.template) else return
  blocks = Blocks.of(grid)
  var sketch = Sketch.new(gauge)
  if edit sketch is some(each) and not each.allow_for(blocks) { sketch = none }
  orientations = rng.sample(Orientation.all, [1, 3, 8][rng.below(3)])
  chosen = Chosen.new(
    Terms.new(grid, sample.template, Options {}, 0.0).spacing,
    grid.width,
    grid.height,
    none,
  )
  limit = first_imperfect | F32([0.01, 0.3, 1.5][rng.below(3)]).bits()
  sweeps = sweeps_for(gauge, sketch, grid, orientations)
  source = if sketch is none { grid } else { blocks.sums }
  leads = jobs_of(sweeps).flat_map(job => {
    sweeps[job.sweep].run(source, job, Wanted { floor: -1, ceiling: limit, limit }, chosen).0
  })

  for _ in 0..40 {
    orientation = orientations[rng.below(orientations.size)]
    (width, height) = orientation.size_of(gauge.mask.width, gauge.mask.height)
    (x, y) = (rng.below(grid.width - width + 1), rng.below(grid.height - height + 1))
    distance = sample.distance(gauge, x, y, orientation) else continue
    if distance > F64(most_distance(limit)) { continue }
    var lead = copy leads.first_where(each => {
      each.orientation == orientation and 0 <= x - each.x < side and 0 <= y - each.y < side
    }) else panic("it has a lead")

    var window = List<F32>()
    if sketch is some(each) {
      each.tighten(blocks, edit lead, most_distance(limit), edit window)
    }

    expect (lead.open >> (side * (y - lead.y) + x - lead.x)) & 1 == 1
    expect F64(most_distance(lead.rank)) <= distance
  }
}

// Returns the upright leads within a limit, or within a lower ceiling.
fn leads_of(sample: Sample, gauge: Gauge, limit: Rank, ceiling: Rank? = none) -> List<Lead> {
  (grid, wanted) = (sample.grid, Wanted { floor: -1, ceiling: ceiling else limit, limit })
  terms = Terms.new(grid, sample.template, Options {}, 0.0)
  chosen = Chosen.new(terms.spacing, grid.width, grid.height, none)
  sweeps = sweeps_for(gauge, none, grid, [:upright])
  jobs_of(sweeps).flat_map(job => sweeps[job.sweep].run(grid, job, wanted, chosen).0)
}

// `lift` brightens the copy's corner of the grid, which takes it away from a band's origin.
fn spare_at_copy(metric: Metric, size: Size, lift: F64 = 0.0) -> F64 {
  var sample = close_sample(metric, size, 0.3)
  sample.grid = Grid<F64>.filled_by(size + 12, size + 12, (x, y) => {
    sample.grid.at(x, y) + if max(x, y) < 4 + size { lift } else { 0.0 }
  })

  gauge = Gauge.new(metric, sample.grid, sample.template) else panic("the numbers are ordinary")
  distance = sample.distance(gauge, 4, 4, :upright) else panic("it has a score")
  leads = leads_of(sample, gauge, rank_of_bound(F32(distance), 0))
  lead = leads.first_where(each => (each.x, each.y) == (4, 4)) else panic("it has a lead")
  spare(gauge, most_distance(lead.rank), distance)
}

test "a sweep's doubts leave room to spare below a close placement's distance" {
  expect spare_at_copy(:squares, 5) > 750.0 and spare_at_copy(:squares, 20) > 520.0
  expect spare_at_copy(:correlation, 5) > 520.0 and spare_at_copy(:correlation, 20) > 280.0
  expect spare_at_copy(:correlation, 5, lift: 3.0) > 5000.0
}

test "a strip isn't skipped if it's only just close enough" {
  // Every cell is as far from the template's as the limit allows.
  off = 1.0 + F64(each(0..40)) / 41.0
  template = Template<F64>.new(Grid<F64>.filled_by(3, 3, (_, _) => 0.0))
  sample = Sample { metric: :squares, grid: Grid<F64>.filled_by(64, 200, (_, _) => off), template }
  gauge = Gauge.new(:squares, sample.grid, template) else panic("the numbers are ordinary")
  leads = leads_of(sample, gauge, gauge.rank_of_cost(9.0 * off * off, 0))
  expect leads.any(lead => (lead.x, lead.y) == (0, 0))
}

// Tall enough for many tiles, which are each at their own distance from the template. The spikes
// loosen the bounds of those that have one.
fn sloping_sample(edit rng: random.Rng, metric: Metric) -> Sample {
  (slope, spike) = ([0.0, 0.02, 1.0][rng.below(3)], [9.0, 1e4, -1e4, 1e30, 1e300][rng.below(5)])
  grid = Grid<F64>.filled_by(8 + rng.below(12), 150 + rng.below(60), (_, y) => {
    if rng.chance(0.002) { spike } else { slope * F64(y) + rng.float() }
  })

  pattern = Grid<F64>.filled_by(2 + rng.below(5), 1 + rng.below(6), (_, _) => rng.float())
  Sample { metric, grid, template: Template<F64>.new(pattern) }
}

// The next sweep lists only what ranks above this one's ceiling. So a lead that's within a ceiling
// and is passed over, even for a good reason, is lost for good.
test "a ceiling leaves out just the leads that rank above it" (metric: Metric, seed: u64) {
  set_time_limit(120s)
  var rng = random.new(seed)
  sample = sloping_sample(edit rng, metric)
  gauge = Gauge.new(metric, sample.grid, sample.template) else panic("most numbers are ordinary")
  limit = rank_of_bound(F32.infinity(), 0)
  all = leads_of(sample, gauge, limit)
  ceiling = all[rng.below(all.size)].rank
  expect leads_of(sample, gauge, limit, ceiling) == all.filter(lead => lead.rank <= ceiling)
}
