fn unmasked(width: Size, height: Size, max_overlap: Percent = 0) -> Spacing {
  Spacing { width, height, core: Rect { x: 0, y: 0, width, height }, max_overlap }
}

fn at(x: Int, y: Int, cost: Cost, orientation: Orientation = :upright) -> Detection {
  Detection { cost, x, y, orientation }
}

fn selected(
  take detections: List<Detection>,
  spacing: Spacing,
  limit: Size = 99,
) -> List<Detection> {
  select(edit detections, spacing, limit)
}

test "the better of two overlapping detections is reported, and touching isn't overlapping" {
  expect selected([at(0, 0, 2.0), at(2, 2, 1.0)], unmasked(3, 3)) == [at(2, 2, 1.0)]
  expect selected([at(0, 0, 2.0), at(3, 2, 1.0)], unmasked(3, 3)) == [at(3, 2, 1.0), at(0, 0, 2.0)]
}

test "a suppressed detection suppresses nothing" {
  chain = [at(0, 0, 1.0), at(2, 0, 2.0), at(4, 0, 3.0)]
  expect selected(copy chain[..], unmasked(3, 1)) == [chain[0], chain[2]]
}

test "a turned detection covers a turned area" {
  expect selected([at(2, 0, 1.0, :turned_90), at(0, 2, 2.0)], unmasked(3, 1)).size == 1
  expect selected([at(0, 0, 1.0, :turned_90), at(1, 0, 2.0)], unmasked(3, 1)).size == 2
}

test "ties go by row, column and orientation" {
  tied = [at(0, 1, 0.0), at(5, 0, 0.0, :mirrored), at(5, 0, 0.0, :turned_180), at(3, 0, 0.0)]
  expect selected(copy tied[..], unmasked(1, 1)) == [tied[3], tied[2], tied[0]]
  expect selected(copy tied[..], unmasked(1, 1), limit: 1) == [tied[3]]
  expect selected(copy tied[..], unmasked(1, 1), limit: 0) == []
}

test "a tie goes to the detection that sees more, wherever it is" {
  tied = [Detection { ..at(-1, 0, 0.0), unseen: 1 }, at(1, 0, 0.0)]
  expect selected(copy tied[..], unmasked(3, 1)) == [tied[1]]
}

test "exactly the allowed overlap is allowed" {
  expect selected([at(0, 0, 1.0), at(1, 1, 2.0)], unmasked(2, 2, max_overlap: 25)).size == 2
  expect selected([at(0, 0, 1.0), at(1, 1, 2.0)], unmasked(2, 2, max_overlap: 24)).size == 1
}

test "one place is reported once, even if any overlap is allowed" {
  expect selected([at(0, 0, 1.0), at(0, 0, 1.0, :turned_90)], unmasked(2, 2, 100)).size == 1

  // "?aa" at column 0 and its mirror image at column 1 compare the same two cells.
  margin = Spacing { ..unmasked(3, 1, 100), core: Rect { x: 1, y: 0, width: 2, height: 1 } }
  expect selected([at(0, 0, 0.0), at(1, 0, 0.0, :mirrored)], margin).size == 1
  expect selected([at(0, 0, 0.0), at(1, 0, 0.0)], margin).size == 2
}

test "an overlap is found from every side, wherever the blocks' edges are" {
  (x, y) = (each(-3..6), each(-3..6))
  (right, down) = (each(-3..=3), each(-3..=3))
  overlaps = right.abs() < 3 and down.abs() < 3
  reported = selected([at(x, y, 1.0), at(x + right, y + down, 2.0)], unmasked(3, 3))
  expect reported.size == if overlaps { 1 } else { 2 }
}

test "a flat region with any overlap allowed doesn't crowd the blocks" {
  everywhere = List.filled_by(10_000, i => at(i % 100, i / 100, 0.0))
  spacing = unmasked(100, 100, 100)
  expect spacing.reach() == 1
  expect selected(everywhere, spacing, 10_000).size == 10_000
}
