import ./grid { Rect }

const three_wide = Spacing {
  width: 3,
  height: 1,
  core: Rect { x: 0, y: 0, width: 3, height: 1 },
  max_overlap: 0,
}

fn at(x: Size, cost: F64) -> Detection { Detection { cost, x, y: 0, orientation: :upright } }

test "the limit drops once enough distinct detections are found" {
  var list = Shortlist.new(three_wide, 2, 99.0)
  for detection in [at(0, 5.0), at(1, 6.0)] { list.add(detection) }
  list.review()
  expect list.limit == 99.0

  for detection in [at(10, 8.0), at(20, 7.0), at(30, 7.0)] { list.add(detection) }
  list.review()
  expect 6.999 < list.limit < 7.0
  expect list.detections == [at(0, 5.0), at(1, 6.0), at(20, 7.0)]
  expect list.finish(2) == [at(0, 5.0), at(20, 7.0)]
}

test "a cutoff that turns out too tight gives no answer" {
  var list = Shortlist.new(three_wide, 2, 99.0)
  for detection in [at(0, 5.0), at(3, 5.0)] { list.add(detection) }
  list.review()
  list.add(Detection { cost: 1.0, x: 1, y: 0, orientation: :mirrored })
  expect list.finish(2) is none
}

test "too few detections are an answer if nothing was cut off" {
  var list = Shortlist.new(three_wide, 2, 99.0)
  list.add(at(0, 5.0))
  list.review()
  expect list.finish(2) == [at(0, 5.0)]
}

test "a detection that comes late still wins a tie with the cutoff" {
  var list = Shortlist.new(three_wide, 1, 99.0)
  list.add_all([at(10, 5.0)])
  list.add_all([at(20, 5.0), at(0, 5.0)])
  expect list.detections == [at(10, 5.0), at(0, 5.0)]
  expect list.finish(1) == [at(0, 5.0)]
}
