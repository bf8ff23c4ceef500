// The model: a slow search that's written from the spec. It scores every placement in full, in
// every allowed orientation, and calls none of the package's functions.

import patches { Corner, Difference, Match, Options, Orientation, Rect }

pub type Rows = List<List<F64>>

pub data Scene { grid: Rows, pattern: Rows, ignore: List<List<Bool>>, options: Options }

// A compared cell of a placement, with the template's value and the grid's.
pub data Pair { cell: Difference, wanted: F64, found: F64 }

// A rectangle, which may reach outside the grid.
pub data Outline { x: Int, y: Int, width: Size, height: Size }

// `compared` has the column and row of each cell that isn't masked, and `pairs` has the seen ones.
pub data Placement {
  outline: Outline,
  area: Rect,
  orientation: Orientation,
  compared: List<(Int, Int)>,
  pairs: List<Pair>,
}

pub data Scored { placement: Placement, score: F64 }

// Each cell of an oriented template, as its column and row in the upright one.
type Picture = List<List<(Size, Size)>>

fn turned(picture: Picture) -> Picture {
  List.filled_by(picture[0].size, column => picture.reversed().map(row => row[column]))
}

fn picture_of(pattern: Rows, orientation: Orientation) -> Picture {
  var picture: Picture =
    List.filled_by(pattern.size, y => List.filled_by(pattern[0].size, x => (x, y)))
  if orientation.name.starts_with("mirrored") { picture = picture.map(row => row.reversed()) }
  (_, degrees) = orientation.name.cut('_')
  for _ in 0..(degrees?.to_int() else 0) / 90 { picture = turned(picture) }
  picture
}

// Lists every placement that sees enough and isn't left out, by how much it sees, and then by row,
// column and orientation.
pub fn placements(scene: Scene, sees_odd_values: Bool = false) -> List<Placement> {
  pictures = Orientation.all.map(orientation => picture_of(scene.pattern, orientation))
  (columns, rows) = (scene.grid[0].size, scene.grid.size)
  percent = scene.options.min_seen_percent
  overhang = if percent is none { 0 } else { max(scene.pattern.size, scene.pattern[0].size) }
  var all = List<Placement>()
  for y in -overhang..rows {
    for x in -overhang..columns {
      for i, orientation in Orientation.all {
        if not scene.options.orientations.has(orientation) { continue }
        outline = Outline { x, y, width: pictures[i][0].size, height: pictures[i].size }
        (left, top) = (max(x, 0), max(y, 0))
        width = min(x + outline.width, columns) - left
        height = min(y + outline.height, rows) - top
        if width <= 0 or height <= 0 { continue }
        if percent is none and (width < outline.width or height < outline.height) { continue }

        if is_left_out(outline, scene.options) { continue }

        (compared, inside) = cells_at(scene, pictures[i], x, y)
        pairs = inside.filter(pair => sees_odd_values or pair.found.is_finite())
        if 100 * pairs.size < (percent else 100) * compared.size { continue }
        area = Rect { x: left, y: top, width, height }
        all.push(Placement { outline, area, orientation, compared, pairs })
      }
    }
  }

  all.sort_by(placement => -placement.pairs.size)
  all
}

// Returns where each compared cell is, and the pairs of those that are inside the grid.
fn cells_at(scene: Scene, picture: Picture, left: Int, top: Int) -> (List<(Int, Int)>, List<Pair>) {
  var compared = List<(Int, Int)>(), pairs = List<Pair>()
  for down, row in picture {
    for right, (template_x, template_y) in row {
      if scene.ignore[template_y][template_x] { continue }
      (x, y) = (left + right, top + down)
      compared.push((x, y))
      if not (0 <= y < scene.grid.size and 0 <= x < scene.grid[y].size) { continue }
      pairs.push(Pair {
        cell: Difference { x, y, template_x, template_y },
        wanted: scene.pattern[template_y][template_x],
        found: scene.grid[y][x],
      })
    }
  }

  (compared, pairs)
}

pub fn outline_of(scene: Scene, found: Match) -> Outline {
  picture = picture_of(scene.pattern, found.orientation)
  Outline { x: found.corner.x, y: found.corner.y, width: picture[0].size, height: picture.size }
}

pub fn shared_cells(a: Outline, b: Outline) -> Int {
  var count = 0
  for y in a.y..a.y + a.height {
    if y < b.y or y >= b.y + b.height { continue }
    for x in a.x..a.x + a.width {
      if b.x <= x < b.x + b.width { count += 1 }
    }
  }

  count
}

pub fn is_left_out(outline: Outline, options: Options) -> Bool {
  options.leave_out.any(rect => {
    Rect { x, y, width, height } = rect
    shared_cells(outline, Outline { x, y, width, height }) > 0
  })
}

fn compared_bounds(placement: Placement) -> List<Int?> {
  xs = placement.compared.map(((x, _)) => x)
  ys = placement.compared.map(((_, y)) => y)
  [xs.min(), xs.max(), ys.min(), ys.max()]
}

fn is_too_close(a: Placement, b: Placement, options: Options) -> Bool {
  shared = shared_cells(a.outline, b.outline)
  shared * 100 > options.max_overlap_percent * a.outline.width * a.outline.height
    or (shared > 0 and (a.outline == b.outline or compared_bounds(a) == compared_bounds(b)))
}

// Takes the qualifying placements, best first, and returns those to report.
pub fn reported(ranked: [Scored], options: Options) -> List<Scored> {
  var kept = List<Scored>()
  for next in ranked {
    if options.max_matches == kept.size { break }
    if not kept.any(other => is_too_close(other.placement, next.placement, options)) {
      kept.push(next)
    }
  }

  kept
}

fn as_match(scored: Scored, tolerance: F64) -> Match {
  Placement { outline, area, orientation, pairs, .. } = scored.placement
  differing = pairs.filter(pair => not ((pair.found - pair.wanted).abs() <= tolerance))
  Match {
    area,
    orientation,
    score: scored.score,
    differences: differing.map(pair => pair.cell),
    corner: Corner { x: outline.x, y: outline.y },
    seen: pairs.size,
  }
}

fn scaled_up(total: F64, placement: Placement) -> F64 {
  (compared, seen) = (placement.compared.size, placement.pairs.size)
  if seen < compared { total * F64(compared) / F64(seen) } else { total }
}

pub fn ranked_by_mismatches(scene: Scene, max_mismatches: Size) -> List<Scored> {
  placements(scene, sees_odd_values: true)
    .map(placement => Scored {
      placement,
      score: scaled_up(F64(placement.pairs.count(pair => pair.found != pair.wanted)), placement),
    })
    .filter(scored => scored.score <= F64(max_mismatches))
    .sorted_by(scored => scored.score)
}

pub fn by_mismatches(scene: Scene, max_mismatches: Size) -> List<Match> {
  reported(ranked_by_mismatches(scene, max_mismatches), scene.options)
    .map(scored => as_match(scored, 0.0))
}

pub fn ranked_by_squared_difference(scene: Scene, max_total: F64) -> List<Scored> {
  var ranked = List<Scored>()
  for placement in placements(scene) {
    var score = 0.0
    for pair in placement.pairs {
      score += (pair.found - pair.wanted) * (pair.found - pair.wanted)
    }

    score = scaled_up(score, placement)
    if score.is_finite() and score <= max_total { ranked.push(Scored { placement, score }) }
  }

  ranked.sorted_by(scored => scored.score)
}

pub fn by_squared_difference(scene: Scene, max_total: F64, tolerance: F64) -> List<Match> {
  reported(ranked_by_squared_difference(scene, max_total), scene.options)
    .map(scored => as_match(scored, tolerance))
}

pub fn has_flat_template(scene: Scene) -> Bool {
  var values = List<F64>()
  for y, row in scene.pattern {
    for x, value in row {
      if not scene.ignore[y][x] { values.push(value) }
    }
  }

  values.all(value => value == values[0])
}

// The textbook formula. Its sums are exact for small whole numbers.
pub fn correlation(pairs: [Pair]) -> F64 {
  var x = 0.0, y = 0.0, xx = 0.0, xy = 0.0, yy = 0.0
  for pair in pairs {
    (x, y) = (x + pair.wanted, y + pair.found)
    xx += pair.wanted * pair.wanted
    xy += pair.wanted * pair.found
    yy += pair.found * pair.found
  }

  n = F64(pairs.size)
  (n * xy - x * y) / ((n * xx - x * x) * (n * yy - y * y)).sqrt()
}

fn to_12_places(score: F64) -> F64 { (score * 1e12).round() / 1e12 }

// Scores are ranked to 12 places, but returned unrounded.
pub fn ranked_by_correlation(scene: Scene, min_correlation: F64) -> List<Scored> {
  placements(scene)
    .map(placement => Scored { placement, score: correlation(placement.pairs) })
    .filter(scored => to_12_places(scored.score) >= min_correlation)
    .sorted_by(scored => -to_12_places(scored.score))
}

// Whether these are the cells that still differ once the template has the place's brightness and
// contrast, in the grid's reading order. None do if brightness alone is enough. Next, a fit from a
// background has to be taken if it leaves only erased cells. So does one that leaves none.
// Otherwise it may only stand in for one that has next to no contrast.
pub fn are_left_by_a_fit(listed: [Difference], pairs: [Pair], tolerance: F64) -> Bool {
  found = pairs.map(pair => pair.found).sorted_by(value => value)
  rounding = 1e-9 * (found[found.size - 1] - found[0])
  allowed = tolerance + rounding
  offsets = pairs.map(pair => pair.found - pair.wanted).sorted_by(offset => offset)
  if offsets[offsets.size - 1] - offsets[0] <= 2.0 * allowed { return listed.is_empty() }

  fits = background_fits(pairs, allowed, rounding)
  if fits.first_where(fit => fit.are_erased) is some(fit) { return listed == fit.left }
  if fits.first() is some(fit) and fit.left.is_empty() { return listed.is_empty() }

  wanted = pairs.map(pair => pair.wanted).sorted_by(value => value)
  range = wanted[wanted.size - 1] - wanted[0]
  may_be_flat = median_slopes(pairs).any(slope => slope * range <= 2.0 * allowed)
  (may_be_flat and fits.first() is some(fit) and listed == fit.left)
    or are_left_by_most(listed, pairs, allowed)
}

// The cells that a fit leaves, and whether they're all at the level of its background.
data Leftovers { left: List<Difference>, are_erased: Bool }

// Tries each of the template's four commonest values as its background.
fn background_fits(pairs: [Pair], allowed: F64, rounding: F64) -> List<Leftovers> {
  var tones = pairs.map(pair => pair.wanted).sorted_by(value => value)
  tones.dedup()
  groups = tones.map(tone => pairs.filter(pair => pair.wanted == tone))
  var fits = List<Leftovers>()
  for group in groups.sorted_by(each => -each.size).first_items(4) {
    (tone, values) = (group[0].wanted, group.map(pair => pair.found).sorted_by(value => value))
    plain = values.filter(value => (value - values[values.size / 2]).abs() <= 2.0 * allowed)
    base = (plain[0] + plain[plain.size - 1]) / 2.0
    shape = pairs.filter(pair => pair.wanted != tone and (pair.found - base).abs() > 2.0 * allowed)
    if group.size < 2 or 2 * plain.size <= group.size or shape.is_empty() { continue }

    // Each cell of the shape allows a range of contrasts.
    leeway = allowed - 0.137 * rounding
    ranges = shape.map(pair => {
      [-leeway, leeway]
        .map(off => (pair.found + off - base) / (pair.wanted - tone))
        .sorted_by(end => end)
    })

    highest_start = ranges.sorted_by(ends => -ends[0])[0][0]
    gain = (highest_start + ranges.sorted_by(ends => ends[1])[0][1]) / 2.0
    left = left_by(pairs, gain, base - gain * tone, allowed)
    if gain * (tones[tones.size - 1] - tones[0]) <= 2.0 * allowed or 2 * left.size >= pairs.size {
      continue
    }

    offs = pairs.map(pair => (pair.found - base - gain * (pair.wanted - tone)).abs())
    noises = List.filled_by(pairs.size, i => min(offs[i], (pairs[i].found - base).abs() / 2.0))
    most_noise = if offs.any(off => off > 2.0 * allowed) { allowed } else { rounding }
    are_erased = noises.all(noise => noise <= most_noise)
    fits.push(Leftovers { left, are_erased })
  }

  fits
}

// The fit is by medians, or else it's through two cells, and suits more of them than that does, and
// more than half.
fn are_left_by_most(listed: [Difference], pairs: [Pair], allowed: F64) -> Bool {
  by_medians = median_slopes(pairs).map(slope => {
    gain = max(slope, 0.0)
    offsets = pairs.map(pair => pair.found - gain * pair.wanted)
    left_by(pairs, gain, offsets.sorted_by(offset => offset)[pairs.size / 2], allowed)
  })

  if by_medians.any(left => left == listed) { return true }
  if 2 * listed.size >= pairs.size or by_medians.all(left => left.size <= listed.size) {
    return false
  }

  suited = pairs.filter(pair => not listed.has(pair.cell))
  suited.any(dark => suited.any(bright => {
    gain = (bright.found - dark.found) / (bright.wanted - dark.wanted)
    bright.wanted > dark.wanted
      and bright.found - dark.found > 2.0 * allowed
      and left_by(pairs, gain, dark.found - gain * dark.wanted, allowed) == listed
  }))
}

fn left_by(pairs: [Pair], gain: F64, brightness: F64, allowed: F64) -> List<Difference> {
  pairs
    .filter(pair => (pair.found - gain * pair.wanted - brightness).abs() > allowed)
    .map(pair => pair.cell)
}

// Each cell in the template's darker half is paired with one in its brighter half, and their slope
// counts for as much as they differ. There are two medians if the weights split exactly in half.
fn median_slopes(pairs: [Pair]) -> List<F64> {
  order = pairs.sorted_by(pair => (pair.wanted, pair.cell.template_y, pair.cell.template_x))
  var slopes = List<(F64, F64)>()
  for i in order.size / 2..order.size {
    (dark, bright) = (order[i - order.size / 2], order[i])
    weight = bright.wanted - dark.wanted
    if weight > 0.0 { slopes.push(((bright.found - dark.found) / weight, weight)) }
  }

  half = slopes.sum(((_, weight)) => weight) / 2.0
  slopes.map(((slope, _)) => slope).filter(median => {
    slopes.sum(((slope, weight)) => if slope < median { weight } else { 0.0 }) <= half
      and slopes.sum(((slope, weight)) => if slope > median { weight } else { 0.0 }) <= half
  })
}
