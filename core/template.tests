import ./grid { from_text }

fn drawn(text: Str) -> Template<Char> { Template<Char>.with_wildcard(from_text(text), '?') }

test "a mask and a wildcard leave the same cells to compare" {
  ignore = Grid<Bool>.from_rows([[false, true], [true, false]])
  template = Template<Char>.masked(from_text("ab\ncd"), ignore)
  expect template == drawn("a?\n?d")
  expect template.compared() == [Cell { x: 0, y: 0, value: 'a' }, Cell { x: 1, y: 1, value: 'd' }]
  expect Template<Char>.new(from_text("a?")).compared().size == 2
}

test "a mask of another shape is refused, even with as many cells" {
  ignore = Grid<Bool>.from_rows([[false], [true]])
  expect Template<Char>.masked(from_text("ab"), ignore) fails :wrong_mask_size
}

test "a template needs a cell to compare" {
  expect drawn("??") fails :nothing_to_compare
  expect Template<Char>.new(from_text("")) fails :nothing_to_compare
}

test "orientations that look the same count once" {
  expect drawn("aa\naa").distinct_orientations() == [:upright]
  expect drawn("aba").distinct_orientations() == [:upright, :turned_90]
  expect drawn("ab").distinct_orientations() == [:upright, :turned_90, :turned_180, :turned_270]
  expect drawn("?a??\n?aaa\naaa?\n??a?").distinct_orientations() == [:upright, :mirrored]
  expect drawn("ab\ncd").distinct_orientations() == Orientation.all
}

test "the mask is part of the symmetry" {
  expect drawn("aa\na?").distinct_orientations().size == 4
  ignore = Grid<Bool>.from_rows([[true, false, true]])
  expect Template<Char>.masked(from_text("xay"), ignore).distinct_orientations().size == 2
}

test "an orientation isn't dropped for one that isn't allowed" {
  expect drawn("aba").distinct_orientations([:mirrored, :turned_180, :mirrored]) == [:turned_180]
}

test "the core leaves out masked margins" {
  expect drawn("????\n?a??\n??b?").core() == Rect { x: 1, y: 1, width: 2, height: 2 }
  expect drawn("a?b").core() == Rect { x: 0, y: 0, width: 3, height: 1 }
}

test "a template's error says what's wrong" {
  expect "{TemplateError.wrong_mask_size}".contains("width and height")
  expect "{TemplateError.nothing_to_compare}".contains("no cell")
  expect "{TemplateError.not_finite(1, 2)}".contains("(1, 2)")
  expect "{TemplateError.flat}".contains("all equal")
}
