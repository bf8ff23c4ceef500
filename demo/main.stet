// Finds a room in a tile map however it's turned, and then a selected patch in a heat map.

import patches { Grid, Match, Options, Rect, Template }

const dungeon = """
  ..............................
  .####.....####.......###..~~..
  .#$.+.....#.$#..~~...#$#..~~..
  .####.....####..~~...#.#......
  .....................#+#......
  ..####.......~~~..........#+#.
  ..+.$#.......~~~...###....#k#.
  ..####.............#.#....#$#.
  ...................###....###.
  """

// Whatever stands between the door and the treasure is masked.
const vault = """
  ####
  #$?+
  ####
  """

fn find_vaults() {
  grid = patches.text_grid(dungeon)
  template = Template<Char>.with_wildcard(patches.text_grid(vault), '?')
  matches = patches.find_by_mismatches(grid, template, max_mismatches: 1)

  Console.print("Vaults, with X for a wrong tile:")
  for y in 0..grid.height {
    var line = ""
    for x in 0..grid.width { line.push_char(symbol_at(grid, matches, x, y)) }
    Console.print(line.trim_end())
  }

  for found in matches {
    Console.print("({found.area.x}, {found.area.y}) {found.orientation}, {found.score} wrong")
  }
}

// Shows only the tiles that are part of a match.
fn symbol_at(grid: Grid<Char>, matches: [Match], x: Size, y: Size) -> Char {
  found = matches.first_where(each => {
    each.area.x <= x < each.area.x + each.area.width
      and each.area.y <= y < each.area.y + each.area.height
  }) else return ' '

  if found.differences.any(cell => cell.x == x and cell.y == y) { 'X' } else { grid.at(x, y) }
}

fn find_hot_spots() {
  // The spot on the left is repeated upside down, ten times as strong, on a warmer background.
  heat = Grid<F64>.from_rows([
    [0.1, 0.2, 0.1, 0.3, 21.0, 22.0, 21.0],
    [0.2, 0.9, 0.5, 0.1, 25.0, 29.0, 22.0],
    [0.1, 0.2, 0.1, 0.2, 21.0, 22.0, 21.0],
  ])

  selection = Template<F64>.new(heat.crop(Rect { x: 0, y: 0, width: 3, height: 3 }))
  options = Options { orientations: patches.turns, max_matches: 5 }
  Console.print("\nHot spots like the one at (0, 0):")
  for found in patches.find_by_correlation(
    heat,
    selection,
    min_correlation: 0.9,
    options: options,
  ) {
    Console.print("({found.area.x}, {found.area.y}) {found.orientation}, correlation {found.score}")
  }
}

fn main() {
  find_vaults()
  find_hot_spots()
}
