import ./shapes { across, box, from_top, untangled }

// The positions of the lines that flag a spot, on a coast with one hill and one hollow.
fn flagged_by(x: Int, y: Int, height: Height) -> List<Size> {
  lines = [across(100, 300), box(200, 300, 50, 400, 150), box(100, 50, 50, 200, 200)]
  Spot { at: from_top(x, y), height }.conflicts(Zones.of(untangled(lines)))
    .map(it => it.line)
    .sorted()
}

test "a spot that's too low or too high for its zone is flagged" {
  expect flagged_by(350, 100, 199) == [1]
  expect flagged_by(250, 100, 201) == [1]
  expect flagged_by(250, 100, 99) == [0, 2]
  expect flagged_by(100, 100, 101) == [2]
  expect flagged_by(100, 350, 101) == [0]
}

test "a spot at a line's own height may be on either side" {
  expect flagged_by(350, 100, 200).is_empty() and flagged_by(250, 100, 200).is_empty()
}

test "a summit, the bottom of a hollow and a sounding have no further limit" {
  expect flagged_by(350, 100, 900).is_empty()
  expect flagged_by(100, 100, -200).is_empty()
  expect flagged_by(100, 350, -500).is_empty()
}

test "a spot that's exactly on a line counts as just south of it, or just east" {
  expect flagged_by(350, 150, 150).is_empty() and flagged_by(350, 50, 150) == [1]
  expect flagged_by(400, 100, 150).is_empty() and flagged_by(300, 100, 150) == [1]
}
