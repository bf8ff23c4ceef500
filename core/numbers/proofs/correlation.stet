// Lemmas for correlation.stet.

part of correlation

proof fn flat_means_no_range(template: Template<F64>, cells: [Cell<F64>]) {
  spec values = cells.map(cell => cell.value)
  spec low = lowest(values, values.size)
  spec high = highest(values, values.size)

  require not numbers.has_odd_value(template), numbers.has_values_of(template, cells)

  claim (scale_of(values).range == 0.0) == numbers.is_flat(template)

  prove values.size > 0 and every value in values { value.is_finite() and low <= value <= high }
  range_shows_a_gap(low, high)
}

// Numbers that differ never subtract to 0, however small they are.
proof fn range_shows_a_gap(low: F64, high: F64) {
  require low.is_finite(), high.is_finite(), low <= high
  claim (Scale.between(low, high).range == 0.0) == (low == high)

  (a, b) = (low + 0.0, high + 0.0)
  prove a == low and b == high and identical(a * 1.0, a) and identical(b * 1.0, b)
  if not (b - a).is_finite() { prove a < 0.0 and b > 0.0 }
}

// A match that sees every compared cell has the score of a whole one, even if it overhangs.
pub proof fn fully_seen_scores_as_whole(
  grid: Grid<F64>,
  template: Template<F64>,
  cells: [Cell<F64>],
  options: Options,
  found: Match,
) {
  require is_true(grid, template, cells, options, found), found.seen == cells.size
  claim found.score
    == true_score(grid, template, cells, found.corner.x, found.corner.y, found.orientation)
}
