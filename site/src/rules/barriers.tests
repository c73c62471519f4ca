import ./marshes { level_wall, ring, sea_wall }
import ./shapes { corner, place }
import ./sheet { Point }

// The cells are those round two places, which are in meters east and north.
fn height_between(walls: [Wall], a: (F64, F64), b: (F64, F64)) -> Height? {
  (first, second) = (grid.cell_at(place(a.0, a.1)), grid.cell_at(place(b.0, b.1)))
  barriers = Barriers.of(walls)
  expect barriers.height(first, second) == barriers.height(second, first)
  if barriers.between(first, second).is_empty() { none } else { barriers.height(first, second) }
}

fn height_at(east: F64, walls: [Wall]) -> Height? {
  height_between(walls, (east, 98.0), (east, 102.0))
}

test "the crest runs evenly, and is rounded down, even below the sea" {
  (low, high, expected) = each<(Height, Height, Height)>((100, 110, 102), (-110, -100, -108))
  wall = Wall { name: "", corners: [corner(10.0, 100.0, low), corner(80.0, 100.0, high)] }
  expect height_at(30.0, [wall]) == expected and height_at(82.0, [wall]) is none
}

test "a low corner counts from 6 m away and no further, and only for its own wall" {
  notched = sea_wall(dip: 80, reach: 0.5)
  expect [390.0, 394.0, 406.0, 410.0].map(east => height_at(east, [notched])) == [190, 80, 80, 190]
  expect height_at(398.0, [notched, level_wall(120, [(300.0, 99.0), (500.0, 99.0)])]) == 120

  // From (402, 100), one of these is 3.6 m east and 4.8 m north, and the other a little further.
  (north, expected) = each<(F64, Height)>((104.8, 50), (104.9, 190))
  hook = [corner(300.0, 100.0, 190), corner(500.0, 100.0, 190), corner(405.6, north, 50)]
  expect height_at(402.0, [Wall { name: "", corners: hook }]) == expected
}

fn spills_at(east: F64, wall: Wall) -> List<Point> {
  cell = grid.cell_at(place(east, 102.0))
  Barriers.of([wall]).between(cell, cell + columns).map(crossing => crossing.spills_at)
}

test "the water spills at the crossing, or at the corner if that's any lower" {
  expect spills_at(390.0, sea_wall()) == [place(390.0, 100.0)]
  expect spills_at(398.0, sea_wall(dip: each(160, 189))) == [place(400.0, 100.0)]
  expect spills_at(398.0, sea_wall(dip: 190)) == [place(398.0, 100.0)]
}

test "a wall that only touches the line counts, at its end or at a cell's middle" {
  expect height_at(102.0, [level_wall(150, [(50.0, 100.0), (102.0, 100.0)])]) == 150
  expect height_at(102.0, [level_wall(150, [(50.0, 100.0), (101.9, 100.0)])]) is none
  beside = each((118.0, 178.0), (126.0, 178.0), (122.0, 174.0), (122.0, 182.0))
  expect height_between([ring()], (122.0, 178.0), beside) == 240
}

test "a wall that runs along the line counts at the higher end of what they share" {
  corners = [corner(102.0, 60.0, 100), corner(102.0, 160.0, 200)]
  wall = Wall { name: "", corners: if each(true, false) { corners } else { corners.reversed() } }
  expect height_at(102.0, [wall]) == 142
  expect height_between([wall], (102.0, 158.0), (102.0, 162.0)) == 200
}
