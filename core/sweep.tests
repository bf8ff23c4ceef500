import random
import ./blocks { Blocks }
import ./gauge { first_imperfect, most_distance }
import ./samples { random_sample }
import ./terms { Options, Terms }

test "a placement that's close enough is open in a lead that doesn't rank above it" (seed: u64) {
  set_time_limit(120s)
  var rng = random.new(seed)
  (least, most, spare) = [(1, 6, 12), (1, 6, 70), (7, 24, 16)][rng.below(3)]
  sample = random_sample(edit rng, least, most, spare)
  grid = sample.grid
  gauge = Gauge.new(sample.metric, grid, sample.template) else return
  blocks = Blocks.of(grid)
  var sketch = Sketch.new(gauge)
  if edit sketch is some(each) and not each.allow_for(blocks) { sketch = none }
  orientations = rng.sample(Orientation.all, [1, 3, 8][rng.below(3)])
  chosen = Chosen.new(
    Terms.new(grid, sample.template, Options {}, 0.0).spacing,
    grid.width,
    grid.height,
    none,
  )
  limit = first_imperfect | F32([0.01, 0.3, 1.5][rng.below(3)]).bits()
  sweeps = sweeps_for(gauge, sketch, grid, orientations)
  source = if sketch is none { grid } else { blocks.sums }
  leads = jobs_of(sweeps).flat_map(job => {
    sweeps[job.sweep].run(source, job, Wanted { floor: -1, ceiling: limit, limit }, chosen).0
  })

  for _ in 0..40 {
    orientation = orientations[rng.below(orientations.size)]
    (width, height) = orientation.size_of(gauge.mask.width, gauge.mask.height)
    (x, y) = (rng.below(grid.width - width + 1), rng.below(grid.height - height + 1))
    distance = sample.distance(gauge, x, y, orientation) else continue
    if distance > F64(most_distance(limit)) { continue }
    var lead = copy leads.first_where(each => {
      each.orientation == orientation and 0 <= x - each.x < side and 0 <= y - each.y < side
    }) else panic("it has a lead")

    var window = List<F32>()
    if sketch is some(each) {
      each.tighten(blocks, edit lead, most_distance(limit), edit window)
    }

    expect (lead.open >> (side * (y - lead.y) + x - lead.x)) & 1 == 1
    expect F64(most_distance(lead.rank)) <= distance
  }
}
