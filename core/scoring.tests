test "a total is multiplied before it's divided, and only if a cell is unseen" {
  expect prorated(9.0, 4, 3) == 12.0
  expect prorated(1.0, 98, 49) == 2.0
  expect prorated(0.1, 3, 3) == 0.1
}

test "a prorated total overflows only if the result does" {
  total = F64(1).ldexp(1023)
  expect prorated(total, 6, 4) == 1.5 * total
  expect prorated(total, 6, 3) == F64.infinity()
}
