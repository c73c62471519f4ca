import ./shapes { corner }

test "a wall needs two corners, and may come back to a place but not stay at it" {
  (a, b) = (corner(10.0, 50.0, 190), corner(20.0, 50.0, 160))
  expect Wall.through([a, b, a], "Spur").corners == [a, b, a]
  expect Wall.through(each<List<Corner>>([], [a]), "Stub") fails Flaw.too_short
  expect Wall.through([a, b, Corner { ..b, height: 80 }], "Step") fails Flaw.stands_still
}
