// Lemmas and private definitions for template.stet.

part of template

spec fn Template.has_column(self, x: Int) -> Bool {
  any y in 0..@cells.height { @compares(x, y) }
}

spec fn Template.has_row(self, y: Int) -> Bool {
  any x in 0..@cells.width { @compares(x, y) }
}

spec fn Template.used_columns(self) -> [Bool] {
  range_list(0, @cells.width).map(x => @has_column(x))
}

spec fn Template.used_rows(self) -> [Bool] { range_list(0, @cells.height).map(y => @has_row(y)) }

spec fn span_of(used: [Bool]) -> (Int, Int) {
  (
    used.find_where(is_used => is_used) else 0,
    (used.find_last_where(is_used => is_used) else 0) + 1,
  )
}

proof fn has_span(used: [Bool], start: Int, end: Int) {
  require 0 <= start < end <= used.size, used[start], used[end - 1]
  require every i, is_used in used {
    if is_used { start <= i < end }
  }

  claim span_of(used) == (start, end)
}

proof fn has_a_cell<T: Owned + Copy + Equal>(template: Template<T>) {
  claim any x in 0..template.cells.width { template.has_column(x) }

  if template.cells.cells.find_where(cell => cell is not none) is some(at) {
    prove template.compares(at % template.cells.width, at / template.cells.width)
  }
}
