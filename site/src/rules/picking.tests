import ./marshes { level_wall, store_marsh }
import ./shapes { across, corner, from_top, place, spot, untangled }
import ./survey { House }

fn found_from_top(x: F64, y: F64) -> Item? {
  survey = Survey {
    title: "",
    contours: untangled([across(0, 300), across(100, 290)]),
    spots: [Spot { at: from_top(100, 283), height: 0 }],
    houses: [House { name: "", at: from_top(200, 290) }],
  }

  hit_near(survey, :everything, Vector { x, y }, 8.0)?.item
}

test "the nearer of two lines is picked, and nothing that's far off" {
  expect found_from_top(50.0, 296.0) == :line(0) and found_from_top(50.0, 294.0) == :line(1)
  expect found_from_top(50.0, 309.0) is none
}

test "a house on a line can be picked, and so can a line beside a spot" {
  expect found_from_top(203.0, 290.0) == :house(0)
  expect found_from_top(100.0, 285.0) == :spot(0) and found_from_top(100.0, 289.0) == :line(1)
}

// A spot, a house and the corners of two walls are all at one place, and it's aimed at from the
// west.
fn picked(scope: Scope, meters_off: F64) -> Item? {
  wall = level_wall(190, [(402.0, 110.0), (500.0, 110.0)])
  survey = Survey {
    ..store_marsh([wall, wall]),
    spots: [spot(402.0, 110.0, 50), spot(402.0, 110.0, 60)],
  }

  hit_near(survey, scope, place(402.0 - meters_off, 110.0).in_meters(), 10.0)?.item
}

test picked {
  :everything, 0.0 => :house(0)
  :nothing, 0.0    => none
  :houses, 16.0    => :house(0)
  :houses, 16.5    => none
  :spots, 13.0     => :spot(1)
  :spots, 13.5     => none
  :corners, 9.5    => :corner(0, 0)
  :corners, 10.0   => none
}

test "a corner lands on a spot before another corner, and on neither at just the radius" {
  (spots, corners) = ([spot(100.0, 100.0, 50)], [corner(100.0, 100.0, 190)])
  (east, expected) = each(
    (102.5, Landing { at: place(100.0, 100.0), height: 50 }),
    (103.0, Landing { at: place(103.0, 100.0) }),
  )
  expect landing(place(east, 100.0).in_meters(), 3.0, spots, corners) == expected
}
