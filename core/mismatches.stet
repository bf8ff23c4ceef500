// Scores a placement by how many compared cells differ.

import parallel
import ./grid { Grid }
import ./report { Match, describe }
import ./search { Costs, Options, batch, lanes }
import ./template { Cell, Template }

// How many of the grid's cells are sampled to tell common symbols from rare ones.
const samples = 64

pub fn find<T: Owned + Copy + Equal>(
  grid: Grid<T>,
  template: Template<T>,
  max_mismatches: Size,
  options: Options,
) -> List<Match> {
  cells = rarest_first(template.compared(), grid)
  values = cells.map(cell => cell.value)
  detections = search.run(
    grid,
    template,
    cells,
    options,
    F64(max_mismatches),
    (window, offsets, limit) => score(values, window, offsets, limit),
  )

  parallel.map(detections, detection => {
    count = detection.cost.to_int() else panic("a count is finite")
    describe(grid, template, detection, detection.cost, count, (at, found) => {
      template.cells.cells[at] is some(value) and found != value
    })
  })
}

// Puts the cells whose symbols are rare in the grid first, since they rule out the most placements.
// The order only affects the time that a search takes.
fn rarest_first<T: Owned + Copy + Equal>(cells: [Cell<T>], grid: Grid<T>) -> List<Cell<T>> {
  if grid.cells.is_empty() { return copy cells }

  // A large prime step keeps the samples from lining up in one column.
  sample = List.filled_by(samples, i => grid.cells[i * 2_654_435_761 % grid.cells.size])
  cells.sorted_by(cell => sample.count(symbol => symbol == cell.value))
}

// A scoring function for `search.run`. A count only grows, so once each lane is over the limit,
// none of them can qualify.
simd fn score<T: Equal>(values: [T], window: [T], offsets: [Size], limit: F64) -> Costs? {
  require offsets.size == values.size

  // A float counts exactly up to 2^53, which is more cells than a list can have.
  var counts = [0.0; lanes]
  for i, value in values {
    found = window[offsets[i]..offsets[i] + lanes]
    for lane in 0..lanes {
      counts[lane] += if found[lane] == value { 0.0 } else { 1.0 }
    }

    if i % batch == batch - 1 and not search.any_within(counts, limit) { return none }
  }

  counts
}
