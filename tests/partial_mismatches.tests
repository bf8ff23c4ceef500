import patches {
  Corner, Difference, Match, Options, Rect, SeenPercent, Template, find_by_mismatches,
}
import ./helpers { find_in_text, row, summaries, upright, upright_seeing }

fn seeing(min_seen_percent: SeenPercent?) -> Options { Options { min_seen_percent } }

test "a copy that's cut by the edge is found if enough of it is seen" {
  grid = "BC..\nEF..\n...."
  expect find_in_text(grid, "ABC\nDEF", 0, seeing(66)) == [
    Match {
      area: Rect { x: 0, y: 0, width: 2, height: 2 },
      orientation: :upright,
      score: 0.0,
      differences: [],
      corner: Corner { x: -1, y: 0 },
      seen: 4,
    },
  ]

  expect find_in_text(grid, "ABC\nDEF", 0, seeing(67)) == []
  expect find_in_text(grid, "ABC\nDEF", 0, seeing(none)) == []
}

test "a mismatch counts for more when fewer cells are seen" {
  grid = ".EB.\n.XC.\n...."
  expect find_in_text(grid, "ABC\nDEF", 2, seeing(66)) == [
    Match {
      area: Rect { x: 1, y: 0, width: 2, height: 2 },
      orientation: :turned_90,
      score: 1.5,
      differences: [Difference { x: 1, y: 1, template_x: 2, template_y: 1 }],
      corner: Corner { x: 1, y: -1 },
      seen: 4,
    },
  ]

  expect find_in_text(grid, "ABC\nDEF", 1, seeing(66)) == []
}

test "a masked margin may overhang even at 100%" {
  matches = find_in_text("AB", "???\n?AB", 0, upright_seeing(100))
  expect summaries(matches) == ["-1,-1 upright: 2 seen, 0"]
  expect matches[0].area == Rect { x: 0, y: 0, width: 2, height: 1 }
  expect find_in_text("AB", "???\n?AB", 0, upright) == []
}

test "a tie goes to the match that sees more, and overlap is by uncut rectangles" {
  expect summaries(find_in_text("BABA", "ABA", 0, Options {
    ..seeing(60),
    max_overlap_percent: 33,
  })) == ["1,0 upright: 3 seen, 0"]

  expect summaries(find_in_text("BABA", "ABA", 0, Options {
    ..seeing(60),
    max_overlap_percent: 34,
  })) == ["1,0 upright: 3 seen, 0", "-1,0 upright: 2 seen, 0"]
}

test "a NaN is seen, and differs" {
  grid = row([1.0, F64.nan(), 3.0, 4.0])
  template = Template<F64>.new(row([1.0, 2.0, 3.0, 4.0]))
  expect find_by_mismatches(grid, template, 0, upright_seeing(75)) == []
  matches = find_by_mismatches(grid, template, 1, upright_seeing(75))
  expect summaries(matches) == ["0,0 upright: 4 seen, 1"]
  expect matches[0].differences == [Difference { x: 1, y: 0, template_x: 1, template_y: 0 }]
}

test "a template may overhang every edge at once, and doesn't wrap around" {
  expect summaries(find_in_text("e", "abc\ndef\nghi", 0, upright_seeing(11)))
    == ["-1,-1 upright: 1 seen, 0"]
  expect find_in_text("e", "abc\ndef\nghi", 9, upright_seeing(12)) == []
  expect find_in_text("..ab\nc...", "abc", 0, upright_seeing(67)) == []
  expect find_in_text("", "a", 1, seeing(1)) == []
}

test "a partial match that suppresses a whole one frees what that would have suppressed" {
  expect summaries(find_in_text("aXaY", "aa", 1, upright))
    == ["0,0 upright: 2 seen, 1", "2,0 upright: 2 seen, 1"]
  expect summaries(find_in_text("aXaY", "aa", 1, upright_seeing(50)))
    == ["-1,0 upright: 1 seen, 0", "1,0 upright: 2 seen, 1"]
}

test "two matches that overhang different edges may have the same area" {
  grid = "A..\n...\n..."
  matches = find_in_text(grid, "ABA", 0, Options { ..seeing(33), max_overlap_percent: 50 })
  expect summaries(matches) == ["0,-2 turned_90: 1 seen, 0", "-2,0 upright: 1 seen, 0"]
  expect matches.all(found => found.area == Rect { x: 0, y: 0, width: 1, height: 1 })
  expect find_in_text(grid, "ABA", 0, seeing(33)) == [matches[0]]
}
