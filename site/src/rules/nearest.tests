import ./polyline { share_nearest }

test "the nearest point may be between two corners" {
  finder = Finder([[Vector {}, Vector { x: 10.0 }]])
  expect finder.nearest_to(Vector { x: 5.0, y: 3.0 }) == Vector { x: 5.0 }
  expect finder.nearest_to(Vector { x: 14.0, y: 3.0 }) == Vector { x: 10.0 }
  expect Finder([]).nearest_to(Vector {}) is none
}

test "skipping runs never misses a nearer segment" (corners: [(u8, u8); 35], x: u8, y: u8) {
  line = corners.map(((a, b)) => Vector { x: F64(a), y: F64(b) })
  place = Vector { x: F64(x), y: F64(y) }
  found = Finder([line]).nearest_to(place) else panic("there's a line")
  for i in 1..line.size {
    point = line[i - 1].toward(line[i], share_nearest(line[i - 1], line[i], place))
    expect found.distance_to(place) <= point.distance_to(place) + 0.000001
  }
}
