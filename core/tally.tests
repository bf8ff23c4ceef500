// Gives the first few placements these counts.
fn tally_of(format: Format, counts: [Size]) -> List<Plane> {
  var tally = List<Plane>.filled(format.planes, [0; words]), wanted: Plane = [0; words]
  wanted[0] = (u64(1) << counts.size) - 1
  format.reset(edit tally, wanted)
  _ = add(edit tally, [0, 4, 8], (step, i, _) => {
    var plane: Plane = [0; words]
    for k, count in counts { plane[0] |= u64(Int(step + i < count)) << k }
    plane
  })

  tally
}

test "a placement is out once its count passes the limit" {
  limit = each(0..12)
  format = Format.new(limit)
  tally = tally_of(format, [limit + 1, limit, 12, limit])
  expect tally[out][0] == ~u64(0b1010)
  expect format.lowest(tally) == (limit, [0b1010, 0, 0, 0, 0, 0, 0, 0])
}

test "only a count that's lower, and within the limit, replaces the best" {
  format = Format.new(9)
  var best = tally_of(format, [5, 5, 5, 10, 10, 9])
  expect keep_lower(edit best, tally_of(format, [4, 5, 6, 9, 11, 10]))[0] == 0b001001
  expect format.lowest(best) == (4, [0b1, 0, 0, 0, 0, 0, 0, 0])
}
