import ./contours { Contour }
import ./shapes { across, box, from_top, untangled }
import ./sheet { Point }

fn ground_of(lines: List<Contour>, spots: [Spot] = []) -> Ground {
  zones = Zones.of(untangled(lines))
  build(zones, zones.of_every_cell(), spots)
}

fn height(ground: Ground, x: Int, y: Int) -> Height { ground[grid.cell_at(from_top(x, y))] }

test "the ground slopes evenly between two lines" {
  ground = ground_of([across(0, 300), across(200, 100)])
  expect [298, 250, 202, 102].map(y => height(ground, 302, y)) == [2, 50, 98, 198]
}

test "a hilltop and a hollow level off within half a meter of their rims" {
  ground = ground_of([across(100, 380), box(200, 1, 1, 203, 203), box(100, 301, 1, 503, 203)])
  expect height(ground, 102, 102) == 240 and height(ground, 402, 102) == 60
}

test "the open sea is below 0 m even if no shoreline is drawn" {
  expect height(ground_of([]), 300, 398) == -150
  expect height(ground_of([across(200, 300)]), 300, 398) < -100
}

test "a spot that agrees gives its cell the measured height, and fades with distance" {
  ground =
    ground_of([across(0, 300), across(200, 100)], [Spot { at: from_top(301, 203), height: 170 }])
  expect height(ground, 302, 202) == 170
  expect 98 < height(ground, 502, 202) < height(ground, 402, 202) < 170
  expect height(ground, 302, 298) == 2
}

test "a flagged spot is left out" {
  lines = [across(0, 300), across(200, 100)]
  expect ground_of(lines, [Spot { at: from_top(301, 203), height: 201 }]) == ground_of(lines)
}

test "a spot has no say on the other side of a line" {
  lines = [across(0, 300), across(200, 100)]
  pinned = ground_of(lines, [Spot { at: from_top(302, 90), height: 900 }])
  expect height(pinned, 302, 90) == 900 and height(pinned, 302, 110) == 190
}

test "a spot gives its cell its very height, however near a line is to the cell's middle" {
  tenths = each(0, 1, 5)
  shore = Contour { height: 0, points: [0, 3000, 6000].map(x => Point { x, y: 3020 + tenths }) }
  (y, measured) = if tenths == 0 { (303, -400) } else { (301, 4000) }
  expect height(ground_of([shore], [Spot { at: from_top(302, y), height: measured }]), 302, y)
    == measured
}

test "a spot gives its cell its very height, among others that are far higher" {
  around = [(298, 202), (306, 202), (302, 198), (302, 206)].map(((x, y)) => Spot {
    at: from_top(x, y),
    height: 5000,
  })

  ground = ground_of([across(0, 300)], around + [Spot { at: from_top(302, 202), height: 10 }])
  expect height(ground, 302, 202) == 10 and height(ground, 298, 202) == 5000
}

test "spots that share a cell give it their lowest height, leaving out any that's flagged" {
  spots = [(302, 110), (301, 100), (303, 182), (302, 201), (302, -1)].map(((x, height)) => Spot {
    at: from_top(x, 202),
    height,
  })

  expect height(ground_of([across(0, 300), across(200, 100)], spots), 302, 202) == 100
}

// The cell's middle is at y = 290, which is a meter up the hill from the 2 m line.
test "a spot has no say in its own cell if a line runs between it and the cell's middle" {
  lines = [across(0, 380), across(100, 301), across(200, 291)]
  ground = ground_of(lines, [Spot { at: Point { x: 3000, y: 2915 }, height: 150 }])
  expect height(ground, 300, 291) == 202
    and height(ground, 300, 291) == height(ground_of(lines), 300, 291)
}

type Near = Int where 0 <= it <= 11
type Quarters = Int where -1 <= it <= 9

// These are crowded round two close lines, so they share cells with those and with each other.
test "flagged spots change no cell, among any others" (marks: [(Near, Near, Quarters); 6]) {
  set_time_limit(2m)
  lines = [across(100, 301), across(200, 295)]
  spots =
    marks.map(((x, y, quarters)) => Spot { at: from_top(300 + x, 292 + y), height: quarters * 25 })
  agreeing = spots.filter(spot => {
    if spot.at.y >= 3010 { return spot.height <= 100 }
    if spot.at.y >= 2950 { 100 <= spot.height <= 200 } else { spot.height >= 200 }
  })

  expect ground_of(lines, spots) == ground_of(lines, agreeing)
}

type Inset = Int where 0 <= it <= 3
type Rise = Int where 0 <= it <= 4

// Each spot is somewhere in one of four cells in a row, and they all agree with the lines.
test "the ground is just as if each cell had only its lowest spot" (
  marks: [(Inset, Inset, Inset, Rise); 6],
) {
  set_time_limit(2m)
  lines = [across(0, 380), across(200, 100)]
  spots = marks.map(((column, x, y, rise)) => Spot {
    at: from_top(100 + column * 4 + x, 200 + y),
    height: rise * 50,
  })

  var lowest = List<Spot>()
  for i, spot in spots {
    is_beaten = any j, other in spots {
      marks[j].0 == marks[i].0 and (other.height, j) < (spot.height, i)
    }

    if not is_beaten { lowest.push(spot) }
  }

  ground = ground_of(lines, spots)
  expect every spot in lowest { ground[grid.cell_at(spot.at)] == spot.height }
  expect ground == ground_of(lines, lowest)
}

// The strip between y = 299 and 301 has no cell's middle in it.
test "a spot with no say in its cell doesn't hide a higher one that has" {
  lines = [across(100, 301), across(200, 299)]
  spots = [
    Spot { at: from_top(302, 299), height: 150 },
    Spot { at: from_top(302, 298), height: 250 },
  ]
  expect height(ground_of(lines, spots), 302, 298) == 250
  expect ground_of(lines, spots) == ground_of(lines, spots[1..])
}
