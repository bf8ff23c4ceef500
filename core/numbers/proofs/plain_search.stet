// Lemmas and private definitions for plain_search.stet.

part of plain_search

// Each compared cell is inside the layout's rectangle.
spec fn Layout.suits(self, grid_width: Size) -> Bool {
  @width > 0
    and @height > 0
    and every offset in @offsets { offset < (@height - 1) * grid_width + @width }
}

spec fn Layout.leaves_out(self, x: Int, y: Int) -> Bool {
  @left_out is some(bits) and bits.has(x, y)
}

spec fn job_of(grid: Grid<F64>, detection: Detection) -> Int {
  detection.y * grid.width.ceil_div(job_width) + detection.x / job_width
}

// The detection is one that a scan is proved to find.
spec fn is_due(
  grid: Grid<F64>,
  layouts: [Layout],
  scorer: any Scorer,
  limit: F64,
  detection: Detection,
) -> Bool {
  scorer.abandons_surely() and is_true(grid, layouts, scorer, detection) and detection.cost <= limit
}

// The detection is whole in one of the layouts, isn't left out, and has its exact cost.
spec fn is_true(
  grid: Grid<F64>,
  layouts: [Layout],
  scorer: any Scorer,
  detection: Detection,
) -> Bool {
  any layout in layouts { layout.has(grid, scorer, detection) }
}

spec fn Layout.has(self, grid: Grid<F64>, scorer: any Scorer, detection: Detection) -> Bool {
  detection.orientation == @orientation
    and 0 <= detection.x <= grid.width - @width
    and 0 <= detection.y <= grid.height - @height
    and detection.unseen == 0
    and not @leaves_out(detection.x, detection.y)
    and detection.cost
      == scorer.cost_of(values_at(grid.cells, @offsets, detection.y * grid.width + detection.x))
}
