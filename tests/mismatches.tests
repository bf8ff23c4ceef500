import patches { Corner, Difference, Grid, Match, Options, Rect, Template, find_by_mismatches }
import ./helpers { corners, differing_cells, find_in_text, places, row, summaries, upright }

test "a turned match names the cell that differs, in the grid and in the template" {
  expect find_in_text("....\n.da.\n.eb.\n.fX.", "abc\ndef", 1) == [
    Match {
      area: Rect { x: 1, y: 1, width: 2, height: 3 },
      orientation: :turned_90,
      score: 1.0,
      differences: [Difference { x: 2, y: 3, template_x: 2, template_y: 0 }],
      corner: Corner { x: 1, y: 1 },
      seen: 6,
    },
  ]

  expect find_in_text("....\n.da.\n.eb.\n.fX.", "abc\ndef", 0) == []
}

test "only the allowed orientations are tried" {
  grid = "ab.ba.ca\ncd.dc.db"
  expect places(find_in_text(grid, "ab\ncd", 0)) == "0,0 upright; 3,0 mirrored; 6,0 turned_90"
  turns = Options { orientations: patches.turns }
  expect places(find_in_text(grid, "ab\ncd", 0, turns)) == "0,0 upright; 6,0 turned_90"
  expect find_in_text(grid, "ab\ncd", 0, Options { orientations: [] }) == []
}

test "matches come best first, up to the limit" {
  expect places(find_in_text("abX.abc.aXX", "abc", 2)) == "4,0 upright; 0,0 upright; 8,0 upright"
  expect places(find_in_text("abX.abc.aXX", "abc", 2, Options { max_matches: 1 })) == "4,0 upright"
  expect find_in_text("abc", "abc", 2, Options { max_matches: 0 }) == []
}

test "a symmetric template is reported once at a place" {
  options = Options { max_overlap_percent: each(0, 100) }
  expect places(find_in_text(".#.\n###\n.#.", "?#?\n###\n?#?", 0, options)) == "0,0 upright"
  expect places(find_in_text(".aa.", "?aa", 0, options)) == "0,0 upright"
}

test "overlapping matches are reported if they're allowed" {
  expect find_in_text("aaaa", "aa", 0).size == 2
  expect find_in_text("aaaa", "aa", 0, Options { max_overlap_percent: 50 }).size == 3
}

test "a template has to fit inside the grid, and doesn't wrap around" {
  expect places(find_in_text("a\nb\nc", "abc", 0)) == "0,0 turned_90"
  expect find_in_text("ab\nab", "abc", 3) == []
  expect find_in_text("", "a", 1) == []
  expect find_in_text("..a\nb..", "ab", 0) == []
}

test "symbols may be of any type that can be compared" {
  grid = Grid<Text>.from_rows([["sea", "sand", "grass"]])
  shore = Template<Text>.new(Grid<Text>.from_rows([["grass", "sand"]]))
  expect places(find_by_mismatches(grid, shore, 0)) == "1,0 turned_180"
}

test "a late match that suppresses two early ones doesn't shorten the results" {
  // The first row's best two are at columns 0 and 2, and the exact match overlaps them both.
  grid = "abab...\n.ab....\n.cd..c."
  options = Options { orientations: [:upright], max_matches: 2 }
  expect places(find_in_text(grid, "ab\ncd", 4, options)) == "1,1 upright; 5,1 upright"
}

test "a NaN can't be a wildcard, but it can be masked" {
  (grid, pattern) = (row([1.0, 2.0, 3.0]), row([1.0, F64.nan(), 3.0]))
  wild = Template<F64>.with_wildcard(pattern, F64.nan())
  expect find_by_mismatches(grid, wild, 0, upright) == []
  matches = find_by_mismatches(grid, wild, 1, upright)
  expect summaries(matches) == ["0,0 upright: 3 seen, 1"]
  expect differing_cells(matches[0]) == [(1, 0)]
  expect patches.find_by_squared_difference(grid, wild, 0.0, upright) fails :not_finite(1, 0)

  masked = Template<F64>.masked(pattern, pattern.map(value => value.is_nan()))
  expect corners(find_by_mismatches(grid, masked, 0, upright)) == [(0, 0)]
}

test "an upright copy is reported as turned if that puts its masked margin further left" {
  options = Options { max_overlap_percent: 100 }
  expect places(find_in_text(".ABA.", "ABA?", 0, options)) == "0,0 turned_180"
  only_upright = Options { ..options, orientations: [:upright] }
  expect places(find_in_text(".ABA.", "ABA?", 0, only_upright)) == "1,0 upright"
}
