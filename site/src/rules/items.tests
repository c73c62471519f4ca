import ./shapes { across, from_top, untangled }
import ./spots { Spot }
import ./survey { House }

fn found_at(x: F64, y: F64) -> Item? {
  survey = Survey {
    title: "",
    contours: untangled([across(0, 300), across(100, 290)]),
    spots: [Spot { at: from_top(100, 283), height: 0 }],
    houses: [House { name: "", at: from_top(200, 290) }],
  }

  item_near(survey, Vector { x, y }, 8.0)?.item
}

test "the nearer of two lines is picked, and nothing that's far off" {
  expect found_at(50.0, 296.0) == :line(0) and found_at(50.0, 294.0) == :line(1)
  expect found_at(50.0, 309.0) is none
}

test "a house on a line can be picked, and so can a line beside a spot" {
  expect found_at(203.0, 290.0) == :house(0)
  expect found_at(100.0, 285.0) == :spot(0) and found_at(100.0, 289.0) == :line(1)
}
