import math { tau }
import ./nearest { Finder }
import ./shapes { across, box, untangled }

fn coast() -> Contours {
  untangled([across(0, 350), across(100, 250), box(100, 400, 50, 550, 200)])
}

// A circle of 30 m, which spirals out a little as a hand does.
fn circle(x: F64, y: F64, turns: F64) -> List<Vector> {
  List.filled_by(60, i => {
    angle = tau * turns * F64(i) / 59.0
    Vector { x, y } + Vector { x: angle.cos(), y: angle.sin() } * (30.0 + angle / 4.0)
  })
}

fn straight(y: F64, to_x: F64) -> List<Vector> { [Vector { x: 8.0, y }, Vector { x: to_x, y }] }
fn added(stroke: [Vector]) -> Contour { add(coast(), stroke).lines[3] }

test "a loop becomes a ring, whether it stops short or overshoots" {
  ring = added(circle(200.0, 100.0, each(0.85, 1.0, 1.2)))
  expect ring.is_ring()
  expect ring.in_meters().all(it => 25.0 < it.distance_to(Vector { x: 200.0, y: 100.0 }) < 33.0)
}

test "a stroke between two edges is carried out to them" {
  line = added(straight(300.0, each(590.0, 700.0)))
  expect line.points.map(it => (it.x, it.y)) == [(0, 3000), (3000, 3000), (6000, 3000)]
}

fn stroke_through(corners: [(Int, Int)]) -> List<Vector> {
  corners.map(((x, y)) => Vector { x: F64(x), y: F64(y) })
}

fn distance_to(line: [Vector], place: Vector) -> F64 {
  (Finder([line]).nearest_to(place) else panic("there's a line")).distance_to(place)
}

test "a line that's drawn beside the sheet's edges stays where it was drawn" {
  stroke = stroke_through([(10, 300), (10, 10), (300, 10), (300, 200), (595, 200)])
  line = add(Contours(), stroke).lines[0].in_meters()
  expect distance_to(line, Vector { x: 10.0, y: 100.0 }) < 0.5
  expect distance_to(line, Vector { x: 100.0, y: 10.0 }) < 0.5
}

test "a stroke that overshoots an edge ends where it crossed it" {
  line = add(Contours(), stroke_through([(-100, 50), (300, 250), (700, 50)])).lines[0].in_meters()
  expect (line[0].y - 100.0).abs() < 1.0 and (line[line.size - 1].y - 100.0).abs() < 1.0
}

test "a new line's height suits where it is" {
  expect added(circle(200.0, 100.0, 1.0)).height == 200
  expect added(circle(200.0, 300.0, 1.0)).height == 100
  expect added(circle(470.0, 120.0, 1.0)).height == 0
  expect added(straight(300.0, 590.0)).height == 50
}

test "a stroke that's unfinished, or crosses a line, is refused" {
  expect add(coast(), straight(300.0, 300.0)) fails Refusal.unfinished
  expect add(coast(), straight(300.0, 12.0)) fails Refusal.unfinished
  expect add(coast(), straight(5.0, 300.0)) fails Refusal.unfinished
  expect add(coast(), circle(200.0, 100.0, 0.5)) fails Refusal.unfinished
  expect add(coast(), circle(200.0, 250.0, 1.0)) fails Refusal.crossing
}

type Coordinate = Int where -100 <= it <= 700

test "any scribble is either refused or added, with no panic" (
  points: [(Coordinate, Coordinate); 4],
  count: u8,
) {
  stroke = points[..Int(count) % 5].map(((x, y)) => Vector { x: F64(x), y: F64(y) })
  contours = add(coast(), stroke) catch _ { return }
  expect contours.lines[..3] == coast().lines and Zones.of(contours).all.size == 5
}

// Half of these are close enough to an edge to count as on it.
type Margin = Int where 2 <= it <= 34

// On its way from the left edge to the right, it runs beside each of the three edges.
test "a contour and the stroke that drew it never stray apart" (margins: [Margin; 3]) {
  (left, top, right) = (margins[0], margins[1], 600 - margins[2])
  stroke = stroke_through([
    (0, 320),
    (left, 300),
    (left, top),
    (300, top),
    (300, 200),
    (right, 200),
    (right, 300),
    (600, 320),
  ])

  // Smoothing cuts a corner by a few meters.
  line = add(Contours(), stroke).lines[0].in_meters()
  expect polyline.subdivided(stroke, 5.0).all(place => distance_to(line, place) < 6.0)
  expect line.all(place => distance_to(stroke, place) < 6.0)
}
