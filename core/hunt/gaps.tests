import random
import ../orientation { Orientation }
import ../numbers/gauge { Gauge }
import ../numbers/samples { Sample, random_sample }
import ./lead { within }

test "a placement stays open just if it compares no missing cell" (seed: u64) {
  set_time_limit(120s)
  var rng = random.new(seed)
  whole = random_sample(edit rng, 1, 9, 20)
  part = [0.003, 0.03, 0.3][rng.below(3)]
  grid = whole.grid.map(_ => if rng.chance(part) { F64.nan() } else { 0.0 })
  sample = Sample { metric: :squares, grid, template: whole.template }
  gauge = Gauge.new(:squares, grid, sample.template) else return
  orientation = Orientation.all[rng.below(8)]
  (width, height) = orientation.size_of(gauge.mask.width, gauge.mask.height)

  var leads = List<Lead>(), expected = List<Lead>()
  for _ in 0..4 {
    (x, y) = (rng.between(-3, grid.width - width), rng.between(-3, grid.height - height))
    open = within(x, y, grid.width - width + 1, grid.height - height + 1)
    var lead = Lead { rank: 0, x: i32(x), y: i32(y), open, orientation }
    leads.push(lead)
    for k in 0..16 {
      if (open >> k) & 1 == 1
          and sample.distance(gauge, x + k % 4, y + k / 4, orientation) is none {
        lead.open &= ~(u16(1) << k)
      }
    }

    if lead.open != 0 { expected.push(lead) }
  }

  rule_out(
    edit leads,
    grid,
    if rng.chance(0.5) { Blocks.of(grid) } else { none },
    Closeups.new(gauge, [orientation]),
  )
  expect leads == expected
}
