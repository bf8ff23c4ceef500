import patches { Match, Options, Orientation, Rect, Template, find_by_mismatches, text_grid }

fn rect(width: Size, height: Size, x: Size, y: Size) -> Rect { Rect { x, y, width, height } }

fn without(take leave_out: List<Rect>) -> Options {
  Options { orientations: [:upright], leave_out }
}

fn corners(matches: [Match]) -> List<(Int, Int)> {
  matches.map(found => (found.corner.x, found.corner.y))
}

fn copies(grid: Str, template: Str, options: Options) -> List<Match> {
  pattern = Template<Char>.with_wildcard(text_grid(template), '?')
  find_by_mismatches(text_grid(grid), pattern, 0, options)
}

fn pairs(options: Options) -> List<(Int, Int)> { corners(copies("AB.AB.AB", "AB", options)) }

test "a match that's left out doesn't count toward the limit" {
  expect pairs(without([rect(2, 1, 0, 0)])) == [(3, 0), (6, 0)]
  expect pairs(Options { ..without([rect(2, 1, 0, 0)]), max_matches: 1 }) == [(3, 0)]
  expect pairs(without([rect(8, 1, 0, 0)])) == []
}

test "a rectangle that's beside the matches, empty or far away leaves out nothing" {
  far = 1 << 56
  harmless = [
    rect(1, 1, 2, 0),
    rect(0, 1, 4, 0),
    rect(8, 0, 0, 0),
    rect(5, 5, 20, 20),
    rect(far, far, far, far),
  ]

  expect pairs(without([each(harmless)])) == [(0, 0), (3, 0), (6, 0)]
}

test "one shared cell is enough, whatever overlap is allowed" {
  expect pairs(Options { ..without([rect(1, 1, 4, 0)]), max_overlap_percent: each(0, 100) })
    == [(0, 0), (6, 0)]
  expect pairs(without([rect(50, 50, 7, 0), rect(1, 1, 1, 0)])) == [(3, 0)]
}

test "it's the rectangle as it lies that counts" {
  (grid, options) = ("AB.A\n...B", Options { leave_out: [rect(1, 1, 3, 1)] })
  expect copies(grid, "AB", options).map(found => (found.area, found.orientation))
    == [(rect(2, 1, 0, 0), Orientation.upright)]
  expect copies(grid, "AB", Options { leave_out: [rect(1, 1, 0, 1)] })
      .map(found => (found.area, found.orientation))
    == [(rect(2, 1, 0, 0), Orientation.upright), (rect(1, 2, 3, 0), Orientation.turned_90)]
}

test "a masked cell counts" {
  expect corners(copies("AB.AB.", "AB?", without([rect(1, 1, 2, 0)]))) == [(3, 0)]
}

test "so does a cell that hangs over the edge" {
  cases = [(0, 4), (6, -1)]
  (x, remaining) = each(cases)
  matches = copies("BC..AB", "ABC", Options { ..without([rect(1, 1, x, 0)]), min_seen_percent: 66 })
  expect corners(matches) == [(remaining, 0)] and matches[0].seen == 2
}

test "a match that's left out suppresses nothing" {
  expect corners(copies("AAA", "AA", without([]))) == [(0, 0)]
  expect corners(copies("AAA", "AA", without([rect(1, 1, 0, 0)]))) == [(1, 0)]
}
