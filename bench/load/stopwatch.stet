// Times searches. Each line ends with a digest of all that the search returned, so that two builds
// can be compared.

import patches { Match }

// Runs only the searches whose names start with `only`.
pub data Stopwatch { only: Text, total: Duration = 0s }

pub fn Stopwatch.wants(self, name: Str) -> Bool {
  name.starts_with(@only) or @only.starts_with(name)
}

pub fn Stopwatch.time<E>(
  edit self,
  name: Str,
  search: fn() -> List<Match> fails E,
) -> ignorable List<Match> {
  if not @wants(name) { return [] }
  start = Clock.monotonic()
  matches = search()
  taken = Clock.monotonic() - start
  @total += taken
  milliseconds = (taken.float_seconds() * 1000.0).to_fixed(1).pad_start(9)
  Console.print("{name.pad_end(50)}{milliseconds} ms  {matches.size} matches, {digest(matches)}")
  _ = Stdout.flush()
  matches
}

// Times a search, and prints its first few matches.
pub fn Stopwatch.show<E>(edit self, name: Str, search: fn() -> List<Match> fails E) {
  for found in @time(name, search).first_items(3) {
    Match { corner, orientation, score, seen, .. } = found
    Console.print("  ({corner.x}, {corner.y}) {orientation}, scoring {score} with {seen} seen")
  }
}

fn digest(matches: [Match]) -> u64 {
  var hash: u64 = 0
  for found in matches {
    hash = mixed(hash ^ found.score.bits(), [found.area.x, found.area.y, Int(found.orientation), 0])
    for cell in found.differences {
      hash = mixed(hash, [cell.x, cell.y, cell.template_x, cell.template_y])
    }
  }

  hash
}

fn mixed(hash: u64, numbers: [Int; 4]) -> u64 {
  var next = hash
  for number in numbers {
    next = (next ^ u64(number)).rotate_left(23) *% 0x9e37_79b9_7f4a_7c15
  }

  next
}
