// Gives the first few placements these counts.
fn tally_of(format: Format, counts: [Size]) -> List<Plane> {
  var tally = List<Plane>.filled(format.planes, [0; words]), wanted: Plane = [0; words]
  wanted[0] = (u64(1) << counts.size) - 1
  format.reset(edit tally, wanted)
  var adder = Adder.of(tally)
  for step in [0, 4, 8] {
    planes = [0, 1, 2, 3].map(i => {
      var plane: Plane = [0; words]
      for k, count in counts { plane[0] |= u64(Int(step + i < count)) << k }
      plane
    })

    _ = adder.add(edit tally, planes[0], planes[1], planes[2], planes[3])
  }

  adder.store(edit tally)
  tally
}

test "a placement is out once its count passes the limit" {
  limit = each(0..12)
  format = Format.new(limit)
  tally = tally_of(format, [limit + 1, limit, 12, limit])
  expect tally[out][0] == ~u64(0b1010)
  expect lowest(tally) == (format.zero + limit, [0b1010, 0, 0, 0, 0, 0, 0, 0])
}

test "only a count that's lower, and within the limit, replaces the best" {
  format = Format.new(9)
  var best = tally_of(format, [5, 5, 5, 10, 10, 9])
  expect keep_lower(edit best, tally_of(format, [4, 5, 6, 9, 11, 10]))[0] == 0b001001
  expect lowest(best) == (format.zero + 4, [0b1, 0, 0, 0, 0, 0, 0, 0])
}
