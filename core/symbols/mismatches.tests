import random
import ../grid { Rect }
import ../partial { Share }
import ../suppression { select }
import ../terms { Terms }
import ../numbers/samples { random_options }
import ../survey/symbol_survey
import ./counted { count_all }
import ./partial_symbols { SymbolViewer }

// Scores every placement in full, and leaves the rest to the proved suppression.
fn counted_in_full(
  grid: Grid<Int>,
  template: Template<Int>,
  limit: Size,
  options: Options,
) -> List<Detection> {
  var all = List<Detection>()
  for orientation in options.orientations {
    look = orientation.apply(template.cells)
    for y in 0..=grid.height - look.height {
      for x in 0..=grid.width - look.width {
        var wrong = 0
        for i, cell in look.cells {
          wrong += Int(
            cell is some(value) and value != grid.at(x + i % look.width, y + i / look.width)
          )
          if wrong > limit { break }
        }

        if wrong <= limit { all.push(Detection { cost: F64(wrong), x, y, orientation }) }
      }
    }
  }

  select(
    edit all,
    Terms.new(grid, template, options, 0.0).spacing,
    options.max_matches else all.size,
  )
}

// The grids are long enough for several stretches, and range from plain ground to more symbols than
// can be packed.
test "a search of many blocks agrees with counting every placement in full" (seed: u64) {
  set_time_limit(120s)
  var rng = random.new(seed)
  (symbols, built_on) = ([2, 12, 1000][rng.below(3)], [0.03, 0.3, 1.0][rng.below(3)])
  width = [9, 64, 100][rng.below(3)]
  grid = Grid<Int>.filled_by(width, 9 + rng.below(1200 / width), (_, _) => {
    if rng.chance(built_on) { rng.below(symbols) } else { 0 }
  })

  most = [4, 4, 9][rng.below(3)]
  (across, down) = (most - rng.below(3), most - rng.below(3))
  (x, y) = (rng.below(grid.width - across + 1), rng.below(grid.height - down + 1))
  pattern = grid.crop(Rect { x, y, width: across, height: down })
  masked_part = [0.0, 0.1, 0.7][rng.below(3)]
  ignore = Grid<Bool>.filled_by(
    across,
    down,
    (column, row) => column + row != 1 and rng.chance(masked_part),
  )
  template = Template<Int>.masked(pattern, ignore)
  limit = [0, 1, 3, 6, 20][rng.below(5)]
  options = Options {
    orientations: rng.sample(Orientation.all, [1, 3, 8][rng.below(3)]),
    max_matches: if rng.chance(0.7) { none } else { rng.below(30) },
    max_overlap_percent: [0, 0, 40, 100][rng.below(4)],
  }

  found = find(grid, template, limit, options, Settings { least_stretch: 1 }).map(each => {
    Detection { cost: each.score, x: each.area.x, y: each.area.y, orientation: each.orientation }
  })

  expect found == counted_in_full(grid, template, limit, options)
}

// The grids take several tiles, and have symbols that are slid and others that vote.
test "a survey's rivals are what a scan reports" (seed: u64) {
  set_time_limit(120s)
  var rng = random.new(seed)
  (features, kinds) = ([0.0, 0.1, 1.0][rng.below(3)], [2, 30][rng.below(2)])
  (width, height) = [(150, 4), (3, 140), (12, 12)][rng.below(3)]
  [grid, pattern] = [(width, height), (rng.between(1, 6), rng.between(1, 6))].map(
    ((across, down)) => {
      Grid<Int>.filled_by(across, down, (_, _) => if rng.chance(features) {
        rng.below(kinds)
      } else {
        0
      })
    }
  ) else panic("there are two")

  template = Template<Int>.with_wildcard(pattern, 1) catch _ { return }
  (limit, percent) = (rng.below(pattern.cells.size + 1), rng.between(1, 100))
  options = Options { ..random_options(edit rng), min_seen_percent: percent }
  (cells, terms) = (compared_cells(template), Terms.new(grid, template, options, F64(limit)))
  format = Format.new(limit)
  blocks = count_all(Counting { grid, template, cells, terms }, format, 1)
  viewer = SymbolViewer { grid, template, cells }
  rivals = symbol_survey.rivals(viewer, terms, Share.new(cells.size, percent), format, blocks)
    else panic("its hints are exact")
  expect rivals.map(rival => match_at(grid, template, cells.size, rival))
    == find(grid, template, limit, options, Settings { least_surveyed: 1 << 56 })
}

test "trying a lower limit first changes nothing" (seed: u64) {
  var rng = random.new(seed)
  grid = Grid<Int>.filled_by(rng.between(3, 12), rng.between(2, 5), (_, _) => rng.below(2))
  template = Template<Int>.new(grid.crop(Rect { x: 0, y: 0, width: 3, height: rng.between(1, 2) }))
  options = Options {
    ..random_options(edit rng),
    max_matches: rng.between(1, 4),
    min_seen_percent: if rng.chance(0.5) { none } else { rng.between(1, 100) },
  }

  limit = rng.below(7)
  expect find(grid, template, limit, options, Settings { long_count: 0.0 })
    == find(grid, template, limit, options)
}
