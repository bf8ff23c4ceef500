import patches {
  Corner, Difference, Grid, Match, Options, Rect, SeenPercent, Template, find_by_mismatches,
  text_grid,
}

fn find(grid: Str, template: Str, max_mismatches: Size, options: Options) -> List<Match> {
  pattern = Template<Char>.with_wildcard(text_grid(template), '?')
  find_by_mismatches(text_grid(grid), pattern, max_mismatches, options)
}

fn seeing(min_seen_percent: SeenPercent?) -> Options { Options { min_seen_percent } }

fn upright(min_seen_percent: SeenPercent?) -> Options {
  Options { orientations: [:upright], min_seen_percent }
}

fn places(matches: [Match]) -> List<Text> {
  matches.map(found => {
    "{found.corner.x},{found.corner.y} {found.orientation}: {found.seen} seen, {found.score}"
  })
}

test "a copy that's cut by the edge is found if enough of it is seen" {
  grid = "BC..\nEF..\n...."
  expect find(grid, "ABC\nDEF", 0, seeing(66)) == [
    Match {
      area: Rect { x: 0, y: 0, width: 2, height: 2 },
      orientation: :upright,
      score: 0.0,
      differences: [],
      corner: Corner { x: -1, y: 0 },
      seen: 4,
    },
  ]

  expect find(grid, "ABC\nDEF", 0, seeing(67)) == []
  expect find(grid, "ABC\nDEF", 0, seeing(none)) == []
}

test "a mismatch counts for more when fewer cells are seen" {
  grid = ".EB.\n.XC.\n...."
  expect find(grid, "ABC\nDEF", 2, seeing(66)) == [
    Match {
      area: Rect { x: 1, y: 0, width: 2, height: 2 },
      orientation: :turned_90,
      score: 1.5,
      differences: [Difference { x: 1, y: 1, template_x: 2, template_y: 1 }],
      corner: Corner { x: 1, y: -1 },
      seen: 4,
    },
  ]

  expect find(grid, "ABC\nDEF", 1, seeing(66)) == []
}

test "a masked margin may overhang even at 100%" {
  matches = find("AB", "???\n?AB", 0, upright(100))
  expect places(matches) == ["-1,-1 upright: 2 seen, 0"]
  expect matches[0].area == Rect { x: 0, y: 0, width: 2, height: 1 }
  expect find("AB", "???\n?AB", 0, upright(none)) == []
}

test "a tie goes to the match that sees more, and overlap is by uncut rectangles" {
  expect places(find("BABA", "ABA", 0, Options { ..seeing(60), max_overlap_percent: 33 }))
    == ["1,0 upright: 3 seen, 0"]
  expect places(find("BABA", "ABA", 0, Options { ..seeing(60), max_overlap_percent: 34 }))
    == ["1,0 upright: 3 seen, 0", "-1,0 upright: 2 seen, 0"]
}

test "a NaN is seen, and differs" {
  grid = Grid<F64>.new(4, 1, [1.0, F64.nan(), 3.0, 4.0])
  template = Template<F64>.new(Grid<F64>.new(4, 1, [1.0, 2.0, 3.0, 4.0]))
  expect find_by_mismatches(grid, template, 0, upright(75)) == []
  matches = find_by_mismatches(grid, template, 1, upright(75))
  expect places(matches) == ["0,0 upright: 4 seen, 1"]
  expect matches[0].differences == [Difference { x: 1, y: 0, template_x: 1, template_y: 0 }]
}

test "a template may overhang every edge at once, and doesn't wrap around" {
  expect places(find("e", "abc\ndef\nghi", 0, upright(11))) == ["-1,-1 upright: 1 seen, 0"]
  expect find("e", "abc\ndef\nghi", 9, upright(12)) == []
  expect find("..ab\nc...", "abc", 0, upright(67)) == []
  expect find("", "a", 1, seeing(1)) == []
}

test "a partial match that suppresses a whole one frees what that would have suppressed" {
  expect places(find("aXaY", "aa", 1, upright(none)))
    == ["0,0 upright: 2 seen, 1", "2,0 upright: 2 seen, 1"]
  expect places(find("aXaY", "aa", 1, upright(50)))
    == ["-1,0 upright: 1 seen, 0", "1,0 upright: 2 seen, 1"]
}
