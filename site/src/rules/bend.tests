import math { tau }
import ../samples { Sample }
import ./shapes { across, box, untangled }
import ./sheet { Point }
import ./zones { Zones }

fn pulled(lines: List<Contour>, x: F64, y: F64, dx: F64, dy: F64) -> Pulled {
  Bend.grab(untangled(lines), 0, Vector { x, y }, 60.0).pull(Vector { x: dx, y: dy })
}

fn top_of(contour: Contour) -> Int { contour.points.map(point => point.y).min() else 0 }

test "the held point follows the drag, and the line beyond its reach stays put" {
  [line] = pulled([across(100, 200)], 300.0, 200.0, 0.0, -40.0).contours.lines else panic("one")
  expect line.points.any(point => point.x == 3000 and point.y == 1600) and top_of(line) == 1600
  expect line.points.all(point => 2400 < point.x < 3600 or point.y == 2000)
  expect line.height == 100
}

test "lines in the way are pushed along, and the others are left exactly as they were" {
  lines = [across(100, 200), across(200, 180), across(300, 160), across(400, 20), across(0, 203)]
  after = pulled(lines, 300.0, 200.0, 0.0, -80.0).contours.lines
  expect after[..3].map(line => top_of(line)) == [1200, 1130, 1060]
  expect after[3..] == lines[3..]
}

test "dragging back to the start gives the lines back" {
  lines = [across(100, 200), across(200, 190)]
  expect pulled(lines, 300.0, 200.0, 0.0, 0.0).contours.lines == lines
}

test "a ring that's dragged through itself pushes its far side along" {
  result = pulled([box(100, 200, 200, 400, 220)], 300.0, 220.0, 0.0, -60.0)
  expect result.offset.y == -60.0 and top_of(result.contours.lines[0]) == 1530
}

test "a line's end slides along the edge" {
  line = pulled([across(100, 200)], 0.0, 200.0, each(-20.0, 0.0, 20.0), 30.0).contours.lines[0]
  expect line.points[0].x == 0 and line.points[0].y > 2100
}

test "a drag stops short when there's nowhere to push a line to" {
  result = pulled([across(100, 350), across(0, 370)], 300.0, 350.0, 0.0, 48.0)
  expect result.offset.y == 39.0
}

// This ring is so small that it passes between the points of a line, and doesn't push them.
test "a tiny ring stops short of a line, and stays a hill" {
  lines = [box(100, 300, 300, 302, 302), across(0, 380), across(100, 200), across(200, 190)]
  result = pulled(lines, 300.0, 300.0, 60.0, -150.0)
  expect 2000 < top_of(result.contours.lines[0]) < 2100 and result.offset.y == -93.75
  expect not Zones.of(result.contours).falls_beyond(0)
}

type Step = Int where -150 <= it <= 150
type Reach = Int where 20 <= it <= 160
data Drag { line: u8, point: u8, dx: Step, dy: Step, reach: Reach }

fn dragged(contours: Contours, drag: Drag) -> Contours {
  line = Int(drag.line) % contours.lines.size
  points = contours.lines[line].in_meters()
  bend = Bend.grab(contours, line, points[Int(drag.point) % points.size], F64(drag.reach))
  bend.pull(Vector { x: F64(drag.dx), y: F64(drag.dy) }).contours
}

test "no drag changes a line's height, or which lines it lies between" (drags: [Drag; 2]) {
  set_time_limit(2m)
  var contours = Sample.saltby.survey().contours
  zones = Zones.of(contours).all
  for drag in drags {
    contours = dragged(contours, drag)
    expect Zones.of(contours).all == zones
  }
}

type Small = Int where 1 <= it <= 6

test "nor does a drag among small rings and close lines" (drags: [Drag; 2], size: Small) {
  set_time_limit(2m)
  var contours = untangled([
    box(100, 300, 240, 300 + size, 240 + size),
    box(200, 340, 170, 340 + size, 170 + size),
    box(100, 240, 220, 280, 260),
    across(0, 280),
    across(100, 200),
    across(200, 200 - size),
  ])
  zones = Zones.of(contours).all
  for drag in drags {
    contours = dragged(contours, drag)
    expect Zones.of(contours).all == zones
  }
}

// As many lines and points as a survey may have. They wave across the sheet, 2.3 m apart.
fn crowded_coast() -> List<Contour> {
  List.filled_by(150, i => {
    points = List.filled_by(133, k => {
      Point.near(Vector {
        x: F64(k) * 600.0 / 132.0,
        y: 28.0 + F64(i) * 2.3 + 4.0 * (F64(k) / 5.0).sin(),
      })
    })

    Contour { height: (150 - i) * 20, points }
  })
}

// The limit is what this tests. It's many times what the moves should need.
test "a drag on the largest survey doesn't freeze the page" {
  set_time_limit(90s)
  bend = Bend.grab(untangled(crowded_coast()), 75, Vector { x: 300.0, y: 200.0 }, 60.0)
  expect bend.pull(Vector { y: -5.0 }).offset.y == -5.0
  for meters in 10..=50 by 10 { expect bend.pull(Vector { y: -F64(meters) }).offset.y < 0.0 }
}

type Crowd = waves | rings | islands

fn circle(x: F64, y: F64, radius: F64) -> Contour {
  points = List.filled_by(132, k => {
    angle = tau * F64(k) / 132.0
    Point.near(Vector { x: x + radius * angle.cos(), y: y + radius * angle.sin() })
  })

  Contour { height: 100, points: points + [points[0]] }
}

fn crowded(crowd: Crowd) -> List<Contour> {
  match crowd {
    :waves => crowded_coast()
    :rings => List.filled_by(150, i => circle(300.0, 195.0, 20.0 + F64(i) * 1.1))
    :islands =>
      List.filled_by(150, i => circle(F64(i % 15) * 39.0 + 25.0, F64(i / 15) * 38.0 + 22.0, 17.0))
  }
}

test "nor does one in any direction, however the lines are laid out and listed" {
  set_time_limit(90s)
  lines = crowded(each(Crowd.all))
  contours = untangled(if each(true, false) { lines.reversed() } else { lines })
  for (dx, dy) in [(0, -40), (0, 40), (40, 0), (-30, 30)] {
    expect dragged(contours, Drag { line: 70, point: 40, dx, dy, reach: 160 }).lines.size == 150
  }
}
