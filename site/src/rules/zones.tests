import ./grid
import ./shapes { across, box, from_top, line, untangled }

fn range_at(zones: Zones, x: Int, y: Int) -> (Height?, Height?) {
  zone = zones.all[zones.zone_at(from_top(x, y))]
  (zone.floor(), zone.ceiling())
}

test "a ring is a hill if it's higher than the line around it, and else a hollow" {
  lines = [
    box(0, 60, 60, 90, 90),
    box(200, 300, 50, 400, 150),
    across(100, 250),
    box(100, 50, 50, 200, 200),
    box(100, 120, 120, 160, 160),
    across(0, 300),
  ]
  zones = Zones.of(untangled(if each(true, false) { lines } else { lines.reversed() }))
  expect range_at(zones, 300, 350) == (none, 0)
  expect range_at(zones, 300, 275) == (0, 100)
  expect range_at(zones, 250, 100) == (100, 200)
  expect range_at(zones, 350, 100) == (200, none)
  expect range_at(zones, 180, 180) == (0, 100)
  expect range_at(zones, 70, 70) == (none, 0)
  expect range_at(zones, 140, 140) == (100, none)
}

test "two lines of one height are the front and back of a ridge" {
  zones = Zones.of(untangled([across(200, 300), across(200, 280), across(200, 100)]))
  expect [290, 200, 50].map(y => range_at(zones, 10, y)) == [(200, none), (none, 200), (200, none)]
  expect [0, 1, 2].map(it => zones.falls_beyond(it)) == [false, true, false]
}

test "a line that leaves by any edge cuts off the side away from the sea" {
  corner = line(100, [(0, 100), (100, 100), (100, 0)])
  headland = line(100, [(200, 0), (200, 200), (300, 200), (300, 0)])
  spit = line(100, [(600, 300), (400, 250), (600, 200)])
  zones = Zones.of(untangled([corner, headland, spit]))
  expect [from_top(50, 50), from_top(250, 50), from_top(550, 250)].map(it => zones.zone_at(it))
    == [1, 2, 3]
  expect [from_top(150, 50), from_top(550, 100), from_top(400, 100), from_top(50, 150)].all(
    it => zones.zone_at(it) == 0
  )
}

type Reach = Int where 1 <= it <= 150

// The walk to the sea passes exactly through this diamond's corners from some of the points.
test "a diamond holds just the points that are near enough its middle" (reach: Reach) {
  (x, y) = (302, 202)
  corners = [(x - reach, y), (x, y - reach), (x + reach, y), (x, y + reach), (x - reach, y)]
  zones = Zones.of(untangled([line(100, corners)]))
  for cell, zone in zones.of_every_cell() {
    center = grid.center_of(cell)
    steps = (center.x - x * 10).abs() + (center.y - y * 10).abs()
    if steps != reach * 10 { expect (zone == 1) == (steps < reach * 10) }
    if cell % 7 == 0 { expect zones.zone_at(center) == zone }
  }
}

test "an empty sheet is one zone, with no limits" {
  expect range_at(Zones.of(Contours()), 300, 200) == (none, none)
}

test "a place beside a line gets the nearest cell on its own side, and any other keeps its own" {
  zones = Zones.of(untangled([across(100, 303)]))
  middles = [(101, 304), (103, 303), (105, 303), (103, 301)].map(((x, y)) => {
    grid.center_of(zones.cell_for(from_top(x, y)))
  })

  expect middles == [from_top(102, 306), from_top(102, 306), from_top(106, 306), from_top(102, 302)]
}

fn sure_levels(lines: List<Contour>, ys: [Int]) -> List<Height?> {
  zones = Zones.of(untangled(lines))
  ys.map(y => zones.sure_level(zones.zone_at(from_top(300, y))))
}

test "a zone is surely under water once the sea tops every zone on the way to it" {
  // The 1 m ring is a hollow, in ground that may be anywhere up to 3 m.
  lines = [across(0, 380), across(200, 300), box(100, 250, 150, 350, 250), across(300, 100)]
  expect sure_levels(lines, [390, 340, 280, 200, 50]) == [0, 200, 300, 300, none]
}

test "the open sea has to be downhill of a line too, and its lowest is the one that counts" {
  expect sure_levels([], [390]) == [none]
  expect sure_levels([across(200, 300), box(50, 10, 350, 20, 360)], [390]) == [50]
}

// No cell has its middle between y = 299 and 301.
test "a bank with no line above it shelters what's behind it, even if it holds no cell" {
  lines = [across(0, 380), across(100, 301), across(100, 299), across(100, 100)]
  expect sure_levels(lines, [340, 300, 200]) == [100, none, none]
}
