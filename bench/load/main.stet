// Times the load in TICKET.md. Each line ends with a digest of all that the search returned, so
// that two builds can be compared. An argument such as "photo 48" runs only the searches whose
// names start with it.

import patches { Grid, Match, Options, Template }
import ./scenery { Outline }

type Stopwatch { only: Text, total: Duration = 0s }

fn Stopwatch.wants(self, name: Str) -> Bool { name.starts_with(@only) or @only.starts_with(name) }

fn Stopwatch.time<E>(edit self, name: Str, search: fn() -> List<Match> fails E) {
  if not @wants(name) { return }
  start = Clock.monotonic()
  matches = search()
  taken = Clock.monotonic() - start
  @total += taken
  milliseconds = (taken.float_seconds() * 1000.0).to_fixed(1).pad_start(9)
  Console.print("{name.pad_end(44)}{milliseconds} ms  {matches.size} matches, {digest(matches)}")
  _ = Stdout.flush()
}

fn digest(matches: [Match]) -> u64 {
  var hash: u64 = 0
  for found in matches {
    hash = mixed(hash ^ found.score.bits(), [found.area.x, found.area.y, Int(found.orientation), 0])
    for cell in found.differences {
      hash = mixed(hash, [cell.x, cell.y, cell.template_x, cell.template_y])
    }
  }

  hash
}

fn mixed(hash: u64, numbers: [Int; 4]) -> u64 {
  var next = hash
  for number in numbers {
    next = (next ^ u64(number)).rotate_left(23) *% 0x9e37_79b9_7f4a_7c15
  }

  next
}

fn search_numbers(edit watch: Stopwatch, name: Str, grid: Grid<F64>, template: Template<F64>) {
  best_ten = Options { max_matches: 10 }

  // A limit is the score of the 300th match, or of an earlier one if 300 would crowd the grid. The
  // search for it isn't timed.
  room = grid.cells.size * 2 / (5 * template.cells.cells.size)
  many = Options { max_matches: min(300, room) }

  if watch.wants("{name} squares") {
    watch.time("{name} squares, best 10", () => {
      patches.find_by_squared_difference(grid, template, F64.infinity(), best_ten)
    })

    limit = last_score(patches.find_by_squared_difference(grid, template, F64.infinity(), many))
    watch.time("{name} squares, to {limit.to_fixed(0)}", () => {
      patches.find_by_squared_difference(grid, template, limit)
    })
  }

  if watch.wants("{name} correlation") {
    watch.time("{name} correlation, best 10", () => {
      patches.find_by_correlation(grid, template, -1.0, best_ten)
    })

    limit = last_score(patches.find_by_correlation(grid, template, -1.0, many))
    watch.time("{name} correlation, from {limit.to_fixed(3)}", () => {
      patches.find_by_correlation(grid, template, limit)
    })
  }
}

fn last_score(matches: [Match]) -> F64 {
  matches.last()?.score else panic("a selection matches the place that it was cut from")
}

fn search_selections(edit watch: Stopwatch, name: Str, grid: Grid<F64>) {
  for side in [16, 48, 128] {
    for outline in Outline.all {
      template = scenery.selection(grid, side, outline)
      search_numbers(edit watch, "{name} {side} {outline}", grid, template)
    }
  }
}

fn search_tiles(edit watch: Stopwatch) {
  grid = scenery.tile_map()
  for i, stamp in scenery.stamps() {
    template = scenery.template_of(stamp)
    wrong = (i + i / 4 + 3) % 4
    watch.time("tiles {i}: {stamp.width} by {stamp.height}, {wrong} wrong", () => {
      patches.find_by_mismatches(grid, template, wrong)
    })
  }
}

fn main() {
  var watch = Stopwatch { only: Env.args().map(arg => "{arg}").join(" ") }
  if watch.wants("photo") { search_selections(edit watch, "photo", scenery.photograph()) }
  if watch.wants("heat") { search_selections(edit watch, "heat", scenery.heat_map()) }
  if watch.wants("tiles") { search_tiles(edit watch) }
  Console.print("In all: {watch.total.ms()} ms")
}
