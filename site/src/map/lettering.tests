import ../rules/shapes { box, from_top }

test "a hollow's ticks point inward, whichever way round it was drawn" {
  ring = box(100, 100, 100, 210, 210)
  drawn = if each(true, false) { ring } else { Contour { ..ring, points: ring.points.reversed() } }
  expect ticks(drawn).size == 40
  expect ticks(drawn).all(tick => 100.0 < tick[1].x < 210.0 and 100.0 < tick[1].y < 210.0)
}

test "a label keeps clear of a house" {
  ring = box(100, 100, 100, 200, 200).in_meters()
  house = from_top(200, 200).in_meters()
  expect labels(ring, [])[0].at.distance_to(house) < 10.0
  expect 26.0 < labels(ring, [house])[0].at.distance_to(house) < 40.0
}
