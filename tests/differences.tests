// Which cells correlation lists, for shapes that are partly erased and copies that are only noisy.

import patches { Grid, Options, Orientation, Rect, Template, find_by_correlation }
import random { Rng }
import ./helpers { corners, differing_cells, row, upright, upright_seeing }

// A slash separates rows. `#` is 100, `?` is missing, and `.` is 0.
fn drawing(text: Str) -> Grid<F64> {
  patches.text_grid(text.replace("/", "\n")).map(cell => match cell {
    '#' => 100.0
    '?' => F64.nan()
    else => 0.0
  })
}

// Returns the differences of the one match, which has to be at (0, 0).
fn listed(
  pattern: Grid<F64>,
  grid: Grid<F64>,
  limit: F64,
  tolerance: F64 = 0.0,
  options: Options = upright,
) -> List<(Int, Int)> {
  matches = find_by_correlation(grid, Template<F64>.new(pattern), limit, options, tolerance)
  expect corners(matches) == [(0, 0)]
  differing_cells(matches[0])
}

test "a cross that's mostly erased lists its erased cells" {
  cross = drawing("...../..#../.###./..#../.....")
  expect listed(cross, drawing("...../..#../..#../...../....."), 0.5) == [(1, 2), (3, 2), (2, 3)]
}

test "a pair of dots lists the erased one, even if a cell is unseen" {
  dots = drawing("#...#.....")
  expect listed(dots, drawing("#........."), 0.5) == [(4, 0)]
  expect listed(dots, drawing("#........?"), 0.5, 0.0, upright_seeing(90)) == [(4, 0)]
}

fn dark_box(rows: Size, ink: F64, paper: F64) -> Grid<F64> {
  Grid<F64>.filled_by(24, 24, (x, y) => if 7 <= x < 17 and 7 <= y < 7 + rows { ink } else { paper })
}

test "a dark square of which one dim row is left lists its erased cells" {
  expect listed(dark_box(10, 0.0, 200.0), dark_box(1, 20.0, 120.0), -1.0, each(0.0, 5.0))
    == List.filled_by(90, i => (7 + i % 10, 8 + i / 10))
}

fn one_of(edit rng: Rng, choices: [F64]) -> F64 { choices[rng.below(choices.size)] }

// A way to lay a copy on a grid of its own. The grid lacks the first `cut` columns of it.
data Laying { orientation: Orientation, ignore: Grid<Bool>, missing: Grid<Bool>, cut: Size }

fn Laying.new(edit rng: Rng) -> Laying {
  blank = Grid<Bool>.filled_by(rng.between(3, 10), rng.between(3, 10), (_, _) => false)
  (masked, missing) = (one_of(edit rng, [0.0, 0.2]), one_of(edit rng, [0.0, 0.1]))
  Laying {
    orientation: Orientation.all[rng.below(8)],
    ignore: blank.map(_ => rng.chance(masked)),
    missing: blank.map(_ => rng.chance(missing)),
    cut: rng.below(2),
  }
}

// Lays out values that are listed in the upright template's order.
fn Laying.grid_of<T: Plain>(self, value_at: fn(Size) -> T) -> Grid<T> {
  width = @ignore.width
  look =
    @orientation.apply(Grid<T>.filled_by(width, @ignore.height, (x, y) => value_at(y * width + x)))
  look.crop(Rect { x: @cut, y: 0, width: look.width - @cut, height: look.height })
}

fn Laying.seen(self) -> List<Size> {
  @grid_of(i => i).cells.filter(i => not @ignore.cells[i] and not @missing.cells[i]).sorted()
}

// Returns the indexes of the cells that are listed for the copy.
fn Laying.listed(self, wanted: [F64], found: [F64], tolerance: F64) -> List<Size> {
  template = Template<F64>.masked(Grid<F64>.new(@ignore.width, @ignore.height, wanted), @ignore)
  grid = @grid_of(i => if @missing.cells[i] {
    F64.nan()
  } else if @ignore.cells[i] {
    7e4
  } else {
    found[i]
  })

  (seen, compared) = (@seen().size, @ignore.cells.count(is_masked => not is_masked))
  options = Options {
    orientations: [@orientation],
    max_overlap_percent: 100,
    min_seen_percent: if seen == compared and @cut == 0 { none } else { 100 * seen / compared },
  }

  own = find_by_correlation(grid, template, -1.0, options, tolerance)
    .filter(each => (each.corner.x, each.corner.y) == (-@cut, 0))
  own[0].differences.map(cell => Size(cell.template_y * @ignore.width + cell.template_x)).sorted()
}

// The shape has one tone or many, which may be on both sides of the background's, and it may cover
// most of the template.
test "any shape on a plain background lists just its erased cells" (seed: u64) {
  set_time_limit(120s)
  var rng = random.new(seed)
  laying = Laying.new(edit rng)
  (cover, darker) = (one_of(edit rng, [0.1, 0.25, 0.5, 0.85]), one_of(edit rng, [0.0, 0.5, 1.0]))
  tones = List.filled_by([1, 2, 100][rng.below(3)], _ => {
    (10.0 + 30.0 * F64(rng.below(4)) * rng.float()) * if rng.chance(darker) { -1.0 } else { 1.0 }
  })

  shape =
    laying.ignore.cells.map(_ => if rng.chance(cover) { one_of(edit rng, tones) } else { 0.0 })
  seen = laying.seen()
  inked = seen.filter(i => shape[i] != 0.0)
  if inked.is_empty() or seen.size - inked.size < 2 { return }
  most = min(seen.size / 5, inked.size - 1)
  erased = rng.sample(inked, if rng.chance(0.5) { most } else { rng.between(0, most) }).sorted()

  // If all of one tone is gone and nothing else, that could as well have been the background.
  alike = seen.filter(i => erased.first() is some(first) and shape[i] == shape[first])
  if alike == erased and erased.size >= seen.size - inked.size { return }

  (gain, brightness) = (one_of(edit rng, [0.01, 0.5, 1.0, 37.0]), 1000.0 * (rng.float() - 0.5))
  loudest = if tones.size == 1 { 1.0 } else { 0.4 }
  (slack, noise) = [(0.0, 0.0), (4.99, 0.0), (1.0, 0.0), (1.0, loudest)][rng.below(4)]
  found = List.filled_by(shape.size, i => {
    left = if erased.has(i) { 0.0 } else { shape[i] }
    brightness + gain * (left + noise * (2.0 * rng.float() - 1.0))
  })

  // A copy that's within the tolerance at some brightness doesn't count as erased.
  offsets = seen.map(i => found[i] - shape[i]).sorted_by(offset => offset)
  if offsets[seen.size - 1] - offsets[0] <= 2.0 * gain * slack { return }
  expect laying.listed(shape.map(tone => tone + 50.0), found, gain * slack) == erased
}

test "a speck on the background is listed along with the erased cells" {
  cross = drawing("...../..#../.###./..#../.....")
  expect listed(cross, drawing("#..../..#../..#../...../....."), 0.0)
    == [(0, 0), (1, 2), (3, 2), (2, 3)]
}

test "a copy that's within the tolerance has no differences, and nor does a faint one" {
  cells = each(
    [1.0, 9.0, 21.0, 29.0, 41.0],
    [101.0, 109.0, 121.0, 129.0, 141.0],
    [0.0, 0.1, 0.2, 0.3, 0.4],
  )

  ramp = row([0.0, 10.0, 20.0, 30.0, 40.0])
  expect listed(ramp, row(copy cells[..]), 0.5, 1.2) == []
}

// The noise may be lopsided, and may be the whole tolerance.
test "no copy that's within the tolerance at some brightness has a difference" (seed: u64) {
  set_time_limit(120s)
  var rng = random.new(seed)
  laying = Laying.new(edit rng)
  (tones, step) = ([2, 5, 256][rng.below(3)], one_of(edit rng, [0.1, 1.0, 40.0]))
  wanted = laying.ignore.cells.map(_ => step * F64(rng.below(tones)))
  (brightness, tolerance) = (one_of(edit rng, [0.0, -70.3, 1e4]), one_of(edit rng, [0.3, 3.0]))
  (raised, at_limit) = (one_of(edit rng, [0.1, 0.5]), one_of(edit rng, [0.0, 0.3, 1.0]))
  found = wanted.map(value => {
    off = tolerance * if rng.chance(at_limit) { 1.0 } else { rng.float() }
    value + brightness + if rng.chance(raised) { off } else { -off }
  })

  seen = laying.seen()
  if [wanted, found].any(values => seen.all(i => values[i] == values[seen[0]])) { return }
  expect laying.listed(wanted, found, tolerance) == []
}

test "a faint erased cell isn't listed if a change of brightness suits every cell" {
  pattern = row([100.0, 0.0, 0.0, 0.0, 5.0, 0.0, 0.0, 0.0, 0.0, 0.0])
  expect listed(pattern, drawing("#........."), 0.5, tolerance: 2.0) == [(4, 0)]
  expect listed(pattern, drawing("#........."), 0.5, tolerance: 3.0) == []
}

test "a huge cell hides a difference that's under a billionth of the place's range" {
  ramp = row([0.0, 10.0, 20.0, 30.0, 40.0, 50.0, 60.0, 70.0])
  start: List<F64> = [0.0, 10.0, 20.0, 77.0, 40.0, 50.0, 60.0]
  expect listed(ramp, row(start + [1000.0]), -1.0, tolerance: 2.0) == [(3, 0), (7, 0)]
  expect listed(ramp, row(start + [1e30]), -1.0, tolerance: 2.0) == [(7, 0)]
}
