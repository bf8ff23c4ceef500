// Decides which cells of a match differ under correlation, by giving the template the place's
// brightness and contrast. No score depends on this, and none of it is proved.

import random
import ./levels { Scale }
import ./median { Weighted, nth_lowest, weighted_median }

// A template's levels, ready to be fitted to a place. `order` has their indexes from the lowest
// level to the highest, and each of `pairs` has the indexes of two that differ.
pub type Shades {
  scale: Scale,
  levels: List<F64>,
  order: List<Size>,
  pairs: List<(Size, Size)>,
  // The indexes of each level that may be a plain background, with the commonest first.
  backgrounds: List<List<Size>>,
}

const pairs_to_try = 32
const backgrounds_to_try = 4

// The values can't all be equal.
pub fn Shades.new(values: [F64]) -> Shades {
  scale = Scale.of(values)
  levels = values.map(value => scale.level(value))
  var order = List<Size>.filled_by(levels.size, i => i)
  order.sort_by_int(i => Int(levels[i].abs().bits()))

  // A few cells may have all of the contrast, so one of each pair is among the darkest or the
  // brightest 2, 4, 8 and so on. The seed is fixed, so a template always gets the same pairs.
  var rng = random.new(0)
  pairs = List<(Size, Size)>.filled_by(pairs_to_try, i => {
    depth = rng.below(min(2 << (i / 2), order.size))
    first = order[if i % 2 == 0 { depth } else { order.size - 1 - depth }]
    darker = order.partition_point(at => levels[at] < levels[first])
    alike = order[darker..].partition_point(at => levels[at] == levels[first])
    other = rng.below(order.size - alike)
    (first, order[if other < darker { other } else { other + alike }])
  })

  backgrounds = order
    .chunks_by(at => levels[at])
    .filter(alike => alike.size > 1)
    .sorted_by(alike => -alike.size)
    .first_items(backgrounds_to_try)
    .map(alike => copy alike)

  Shades { scale, levels, order, pairs, backgrounds }
}

// A level that's off by less than this is put down to rounding.
const rounding = 1e-9

// Takes the template's levels to a place's, give or take `allowed`.
data Fit { gain: F64, brightness: F64, allowed: F64 }

inline fn Fit.suits(self, level: F64, found_level: F64) -> Bool {
  (found_level - @gain * level - @brightness).abs() <= @allowed
}

simd fn Fit.count_suited(self, levels: [F64], found_levels: [F64]) -> Size {
  require found_levels.size == levels.size

  var count = 0
  for i, level in levels { count += Int(@suits(level, found_levels[i])) }
  count
}

inline fn Fit.suits_all(self, levels: [F64], found_levels: [F64]) -> Bool {
  @count_suited(levels, found_levels) == levels.size
}

// Whether the template's darkest and brightest cells end up further apart than noise can explain.
inline fn Fit.has_contrast(self) -> Bool { @gain > 2.0 * @allowed }

// Says which of the found values are more than `tolerance` away from the template's, once the
// template has been given their brightness and contrast. They have to be finite, and not all equal.
pub simd fn Shades.which_differ(self, take found: List<F64>, tolerance: F64) -> List<Bool> {
  require found.size == @levels.size

  scale = Scale.of(found)
  scale.apply(edit found)
  allowed = tolerance * scale.factor / scale.range + rounding

  // A change of brightness alone comes before any fit, even one that would show erasure.
  if @need_only_brightness(scale, found, allowed) { return List.filled(found.size, false) }
  fit = @best_fit(found, allowed)
  List.filled_by(found.size, i => not fit.suits(@levels[i], found[i]))
}

// Whether some brightness suits every cell, at the template's own contrast.
inline fn Shades.need_only_brightness(
  self,
  found: Scale,
  found_levels: [F64],
  allowed: F64,
) -> Bool {
  gain = @scale.range / found.range * (found.factor / @scale.factor)
  offsets = List.filled_by(found_levels.size, i => found_levels[i] - gain * @levels[i])
  gain.is_finite() and Scale.of(offsets).range <= 2.0 * allowed + 8.0 * F64.epsilon() * gain
}

// Tries the fits in order, and takes the first that's convincing.
inline fn Shades.best_fit(self, found_levels: [F64], allowed: F64) -> Fit {
  // What's erased looks like background, and could outvote what's left of the shape. So a fit from
  // the background comes first, if it accounts for every cell as intact or erased.
  background = @background_fit(found_levels, allowed)
  if background is some(BackgroundFit { fit, shows_erasure }) {
    if shows_erasure or fit.suits_all(@levels, found_levels) { return fit }
  }

  // Any other damage is for the majority of the cells to judge.
  majority = @majority_fit(found_levels, allowed)
  if majority.has_contrast() or majority.suits_all(@levels, found_levels) { return majority }

  // A fit without contrast blames all that's left of the shape, so it comes last.
  background?.fit else majority
}

// A fit that takes one of the template's levels for a plain background, and suits most cells.
data BackgroundFit { fit: Fit, shows_erasure: Bool }

// Returns the first such fit that shows erasure, or else the first of all.
inline fn Shades.background_fit(self, found_levels: [F64], allowed: F64) -> BackgroundFit? {
  var first: Fit? = none
  for background in @backgrounds {
    base = level_of_most(background.map(at => found_levels[at]), allowed) else continue
    fit = @fit_from(@levels[background[0]], base, found_levels, allowed) else continue
    if 2 * fit.count_suited(@levels, found_levels) <= @levels.size { continue }
    if fit.shows_erasure(@levels, found_levels, base) {
      return BackgroundFit { fit, shows_erasure: true }
    }

    first = first else fit
  }

  BackgroundFit { fit: try first, shows_erasure: false }
}

// Returns the middle of the levels that only noise may part from their median, if most are.
inline fn level_of_most(found_levels: [F64], allowed: F64) -> F64? {
  median = nth_lowest(found_levels, found_levels.size / 2)
  near = found_levels.filter(level => (level - median).abs() <= 2.0 * allowed)
  if 2 * near.size <= found_levels.size { return none }
  span = Scale.of(near)
  span.low + span.range / 2.0
}

// Takes the background's level to `base`, with the contrast that best suits the cells that stand
// out from it. Returns none if none do, or if nothing would stand out at that contrast.
simd fn Shades.fit_from(
  self,
  background: F64,
  base: F64,
  found_levels: [F64],
  allowed: F64,
) -> Fit? {
  // With all of `allowed`, round numbers could put a cell just on the limit, for rounding to
  // decide.
  noise = allowed - 0.137 * rounding
  var least = -F64.infinity(), most = F64.infinity()
  for i, level in @levels {
    (run, rise) = (level - background, found_levels[i] - base)
    if run == 0.0 or rise.abs() <= 2.0 * allowed { continue }
    (gain, leeway) = (rise / run, noise / run.abs())
    (least, most) = (max(least, gain - leeway), min(most, gain + leeway))
  }

  gain = (least + most) / 2.0
  fit = Fit { gain, brightness: base - gain * background, allowed }
  if fit.has_contrast() { fit } else { none }
}

// In a noisy copy, a faint cell may only happen to be at the background's level. So there has to be
// no noise, or a cell that's off by more than noise can explain.
fn Fit.shows_erasure(self, levels: [F64], found_levels: [F64], base: F64) -> Bool {
  Fit { ..self, allowed: rounding }.leaves_only_erased(levels, found_levels, base)
    or (@leaves_only_erased(levels, found_levels, base)
      and Fit { ..self, allowed: 2.0 * @allowed }.count_suited(levels, found_levels) < levels.size)
}

// Whether it suits each cell that stands out from the background, whose level is `base`.
fn Fit.leaves_only_erased(self, levels: [F64], found_levels: [F64], base: F64) -> Bool {
  for i, found in found_levels {
    if not @suits(levels[i], found) and (found - base).abs() > 2.0 * @allowed { return false }
  }

  true
}

// Medians see through noise, but a few damaged cells can mislead them if those have most of the
// contrast. So a fit through just two cells is taken if it suits more, and more than half of them.
inline fn Shades.majority_fit(self, found_levels: [F64], allowed: F64) -> Fit {
  var best = @median_fit(found_levels, allowed)
  var to_beat = max(best.count_suited(@levels, found_levels), @levels.size / 2)
  for (a, b) in @pairs {
    if to_beat == @levels.size { break }

    // Cells that may only differ by noise show no contrast. Their fit would be nearly flat, and
    // would suit a plain background and nothing that's on it.
    rise = found_levels[b] - found_levels[a]
    gain = rise / (@levels[b] - @levels[a])
    if rise.abs() <= 2.0 * allowed or gain < 0.0 { continue }
    fit = Fit { gain, brightness: found_levels[a] - gain * @levels[a], allowed }
    suited = fit.count_suited(@levels, found_levels)
    if suited > to_beat { (best, to_beat) = (fit, suited) }
  }

  best
}

// With least squares, one damaged cell would make all the others differ too.
inline fn Shades.median_fit(self, found_levels: [F64], allowed: F64) -> Fit {
  // Contrast can fade to nothing, but a negative image isn't the same picture.
  gain = max(median_slope(@levels, @order, found_levels), 0.0)
  offsets = List.filled_by(found_levels.size, i => found_levels[i] - gain * @levels[i])
  Fit { gain, brightness: nth_lowest(offsets, found_levels.size / 2), allowed }
}

// Pairs each cell in the template's darker half with one in its brighter half. A pair counts for as
// much as its two levels differ, since a slope between nearly equal ones is mostly noise.
fn median_slope(levels: [F64], order: [Size], found_levels: [F64]) -> F64 {
  half = order.size / 2
  var slopes = List<Weighted>(), total = 0.0
  slopes.reserve(order.size - half)
  for i in half..order.size {
    (dark, bright) = (order[i - half], order[i])
    weight = levels[bright] - levels[dark]
    if weight == 0.0 { continue }
    slopes.push(Weighted { value: (found_levels[bright] - found_levels[dark]) / weight, weight })
    total += weight
  }

  // A template that isn't flat has a pair of cells that differ.
  weighted_median(slopes, total)
}
