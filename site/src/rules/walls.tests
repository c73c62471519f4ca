import ./shapes { corner }

test "a wall needs two corners, and may come back to a place but not stay at it" {
  (a, b) = (corner(10.0, 50.0, 190), corner(20.0, 50.0, 160))
  expect Wall.through([a, b, a], "Spur").corners == [a, b, a]
  expect Wall.through(each<List<Corner>>([], [a]), "Stub") fails Flaw.too_short
  expect Wall.through([a, b, Corner { ..b, height: 80 }], "Step") fails Flaw.stands_still
}

fn is_short_through(places: [(F64, F64)]) -> Bool {
  Wall.through(places.map(((east, north)) => corner(east, north, 70)), "Gate").is_short()
}

test "a wall is short by the length of all its pieces, and not by how far apart its ends are" {
  expect is_short_through([(10.0, 50.0), (12.0, 50.0), (12.0, 53.9)])
  expect not is_short_through([(10.0, 50.0), (12.0, 50.0), (12.0, 54.0)])
  expect not is_short_through([(10.0, 50.0), (13.0, 50.0), (10.0, 50.0)])
}

test "a wall of just 6 m isn't short, wherever it is" {
  east = F64(each(1..600)) / 10.0
  expect not is_short_through([(east, 50.0), (east + 6.0, 50.0)])
  expect not is_short_through([(east, 50.0), (east + 3.6, 54.8)])
  expect is_short_through([(east, 50.0), (east + 5.9, 51.0)])
}
