import random { Rng }
import ../grid { Grid }
import ../suppression { Spacing, select }

const endless = Patience { without_twins: 1 << 40, in_all: 1 << 40 }

// A template of 3 by 3, which may have a masked margin, on a grid of 10 by 6.
fn random_terms(edit rng: Rng) -> Terms {
  core = Rect { x: 0, y: 0, width: rng.between(1, 3), height: rng.between(2, 3) }
  Terms {
    width: 10,
    height: 6,
    spacing: Spacing { width: 3, height: 3, core, max_overlap: [0, 40, 100][rng.below(3)] },
    orientations: rng.sample(Orientation.all, rng.between(1, 8)),
    max_cost: 99.0,
    max_matches: if rng.chance(0.5) { none } else { rng.below(9) },
    left_out: List.filled_by(rng.below(2), _ => Rect {
      x: rng.below(13),
      y: 1,
      width: 1,
      height: 1,
    }),
  }
}

fn look_up(all: [Detection], x: Int, y: Int, orientation: Orientation) -> Detection? {
  all.first_where(each => (each.x, each.y, each.orientation) == (x, y, orientation))
}

test "following hints gives what selecting from every detection does, however loose they are" (
  seed: u64,
) {
  set_time_limit(120s)
  var rng = random.new(seed), all = List<Detection>(), segments = List<Segment>()
  (terms, costs) = (random_terms(edit rng), [1, 3, 50][rng.below(3)])
  orientations = bits_of(terms.orientations)
  for y in -2..6 {
    var hints = List<Hint>()
    for x in -2..10 {
      var here = terms.orientations.filter(_ => rng.chance(0.7)).map(orientation => {
        Detection { cost: F64(rng.below(costs)), x, y, orientation, unseen: u32(rng.below(2)) }
      })

      here.sort_with(ranks_before)
      hints.push(
        here.first().map(best => Hint {
          cost: best.cost - [0.0, 0.1, 9.0][rng.below(3)],
          unseen: best.unseen,
          contenders: bits_of([best.orientation]) | (orientations & u8(rng.below(256))),
        }) else no_hint
      )

      if left_out_near(Frame { x, y, width: 3, height: 3 }, terms.left_out).is_empty() {
        all.append(here)
      }
    }

    segments.push(Segment { x: -2, y, orientations, hints })
  }

  found = follow(segments, terms, endless, () => [], (x, y, turn) => look_up(all, x, y, turn))
  expect found == select(edit all, terms.spacing, terms.max_matches)
}

test "ties use up a survey's patience, unless they're twins" {
  var rng = random.new(1)
  terms = Terms { ..random_terms(edit rng), orientations: [:upright], max_matches: 1, left_out: [] }
  hints = List.filled(8, Hint { cost: 4.9, unseen: 0, contenders: 1 })
  segments = List.filled_by(4, y => Segment { x: 0, y, orientations: 1, hints })
  are_twins = each(false, true)
  grid = Grid<F64>.filled_by(10, 6, (x, y) => if are_twins { 0.0 } else { F64(10 * y + x) })
  found = follow(
    segments,
    terms,
    Patience { without_twins: 2, in_all: 5 },
    () => [Twins.new(grid, Frame { x: 0, y: 0, width: 8, height: 4 }, 3, 3)],
    (x, y, orientation) => Detection { cost: 5.0, x, y, orientation },
  )

  first = Detection { cost: 5.0, x: 0, y: 0, orientation: :upright }
  if are_twins { expect found == [first] } else { expect found is none }
}

test "a corner may have a hint in several segments" {
  var rng = random.new(1)
  terms = Terms { ..random_terms(edit rng), max_matches: none, left_out: [] }
  hints = List.filled(1, Hint { cost: 5.0, unseen: 0, contenders: 1 })
  segments = List.filled(each(1..9), Segment { x: 0, y: 0, orientations: 1, hints })
  only = Detection { cost: 5.0, x: 0, y: 0, orientation: :upright }
  expect follow(segments, terms, endless, () => [], (_, _, _) => only) == [only]
}
