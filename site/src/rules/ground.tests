import ./contours { Contour }
import ./shapes { across, at, box, untangled }

fn ground_of(lines: List<Contour>, spots: [Spot] = []) -> Ground {
  build(Zones.of(untangled(lines)), spots)
}

fn height(ground: Ground, x: Int, y: Int) -> Height { ground[grid.cell_at(at(x, y))] }

test "the ground slopes evenly between two lines" {
  ground = ground_of([across(0, 300), across(200, 100)])
  expect [298, 250, 202, 102].map(y => height(ground, 302, y)) == [2, 50, 98, 198]
}

test "a hilltop and a hollow level off within half a meter of their rims" {
  ground = ground_of([across(100, 380), box(200, 1, 1, 203, 203), box(100, 301, 1, 503, 203)])
  expect height(ground, 102, 102) == 240 and height(ground, 402, 102) == 60
}

test "the open sea is below 0 m even if no shoreline is drawn" {
  expect height(ground_of([]), 300, 398) == -150
  expect height(ground_of([across(200, 300)]), 300, 398) < -100
}

test "a spot that agrees gives its cell the measured height, and fades with distance" {
  ground = ground_of([across(0, 300), across(200, 100)], [Spot { at: at(301, 203), height: 170 }])
  expect height(ground, 302, 202) == 170
  expect 98 < height(ground, 502, 202) < height(ground, 402, 202) < 170
  expect height(ground, 302, 298) == 2
}

test "a flagged spot is left out" {
  lines = [across(0, 300), across(200, 100)]
  expect ground_of(lines, [Spot { at: at(301, 203), height: 201 }]) == ground_of(lines)
}

test "a spot has no say on the other side of a line" {
  lines = [across(0, 300), across(200, 100)]
  pinned = ground_of(lines, [Spot { at: at(302, 90), height: 900 }])
  expect height(pinned, 302, 90) == 900 and height(pinned, 302, 110) == 190
}
