import random
import ./grid { Rect }
import ./suppression { select }

test "Chosen takes what `select` does, with or without rivals" (seed: u64) {
  var rng = random.new(seed)
  (width, height) = (1 + rng.below([4, 80][rng.below(2)]), 1 + rng.below(5))
  (left, top) = (rng.below(width), rng.below(height))
  core = Rect {
    x: left,
    y: top,
    width: 1 + rng.below(width - left),
    height: 1 + rng.below(height - top),
  }

  spacing = Spacing { width, height, core, max_overlap: [0, 0, 5, 50, 90, 100][rng.below(6)] }
  side = max(width, height)
  (grid_width, grid_height) = (side + rng.below(2 * side), side + rng.below(6))

  var detections = List.filled_by(60, _ => {
    orientation = Orientation.all[rng.below(8)]
    (across, down) = orientation.size_of(width, height)
    (x, y) = (rng.below(grid_width - across + 1), rng.below(grid_height - down + 1))
    Detection { cost: F64(rng.below(4)), x, y, orientation }
  })

  rivals = List.filled_by(each(0, 30), _ => Detection {
    cost: F64(rng.below(9)) / 2.0,
    x: rng.between(-side, grid_width),
    y: rng.between(-side, grid_height),
    orientation: Orientation.all[rng.below(8)],
    unseen: u32(rng.below(3)),
  })

  limit = [3, 60][rng.below(2)]
  var all = detections + rivals
  expected = select(edit all, spacing, limit)
  var chosen = Chosen.new(spacing, grid_width, grid_height, limit, rivals)
  detections.sort_with(ranks_before)
  for detection in detections { chosen.offer(detection) }
  expect chosen.finish() == expected
}

test "what's left out is suppressed from the start, and suppresses nothing" {
  core = Rect { x: 0, y: 0, width: 3, height: 2 }
  spacing = Spacing { width: 3, height: 2, core, max_overlap: each(0, 10) }
  left_out = [Rect { x: 62, y: 1, width: 1, height: 1 }, Rect { x: 58, y: 0, width: 0, height: 4 }]
  var chosen = Chosen.new(spacing, 70, 4, 1, left_out: left_out)
  expect chosen.suppressed_from(:upright, 58) == 0b11100
  expect chosen.suppressed_from(:turned_90, 70 + 58) == 0b11000
  expect chosen.suppressed_from(:upright, 140) == 0

  beside = Detection { cost: 1.0, x: 63, y: 0, orientation: :upright }
  chosen.offer(Detection { ..beside, cost: 0.0, x: 62 })
  chosen.offer(beside)
  expect chosen.finish() == [beside]
}

test "a run of placements is answered as each is" {
  spacing = Spacing {
    width: 3,
    height: 2,
    core: Rect { x: 0, y: 0, width: 3, height: 2 },
    max_overlap: 0,
  }

  var chosen = Chosen.new(spacing, 70, 4, none)
  chosen.offer(Detection { cost: 0.0, x: 62, y: 0, orientation: :upright })
  expect chosen.suppressed_from(:upright, 58) == 0b1111100
  expect chosen.suppressed_from(:turned_90, 70 + 58) == 0b1111000
  expect chosen.suppressed_from(:upright, 140) == 0
  expect chosen.suppressed_square(58, 0, :upright) == 0b1100_1100
}
