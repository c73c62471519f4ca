// Lines as lists of positions, while they're being shaped. A ring's last point is its first.
import ./contours { Contour }
import ./sheet { Height, Point }
import ./vector { Vector }

// A corner that stands out by less than this many meters isn't worth keeping.
const tolerance = 0.08

pub fn is_ring(line: [Vector]) -> Bool { line.size > 1 and line[0] == line[line.size - 1] }

// How far along the line each of its points is.
pub fn distances_along(line: [Vector]) -> List<F64> {
  var distances = List<F64>(), total = 0.0
  for i, point in line {
    if i > 0 { total += line[i - 1].distance_to(point) }
    distances.push(total)
  }

  distances
}

pub fn length_of(line: [Vector]) -> F64 { distances_along(line).last() else 0.0 }

// The same shape, with points added until none is further than `spacing` from the next.
pub fn subdivided(line: [Vector], spacing: F64) -> List<Vector> {
  var points: List<Vector> = [line.first() else return []]
  for i in 1..line.size {
    pieces = (line[i - 1].distance_to(line[i]) / spacing).ceil().to_int_clamped(1, 10_000)
    for piece in 1..pieces {
      points.push(line[i - 1].toward(line[i], F64(piece) / F64(pieces)))
    }

    points.push(line[i])
  }

  points
}

// Rounds off a line by cutting each of its corners, several times over. Its ends stay put.
pub fn rounded(line: [Vector], times: Size) -> List<Vector> {
  if times == 0 or line.size < 3 { return line }
  var points = List<Vector>()
  for i in 1..line.size {
    points.push(line[i - 1].toward(line[i], 0.25))
    points.push(line[i - 1].toward(line[i], 0.75))
  }

  if is_ring(line) {
    points.push(points[0])
  } else {
    points[0] = line[0]
    points[points.size - 1] = line[line.size - 1]
  }

  rounded(points, times - 1)
}

// Leaves out the points that the shape doesn't need, by Douglas and Peucker's method.
pub fn simplified(line: [Vector], within: F64) -> List<Vector> {
  if line.size < 3 { return line }
  (first, last) = (line[0], line[line.size - 1])
  var farthest = 0, distance = within
  for i in 1..line.size - 1 {
    off_line = first.toward(last, share_nearest(first, last, line[i])).distance_to(line[i])
    if off_line > distance { (farthest, distance) = (i, off_line) }
  }

  if farthest == 0 { return [first, last] }
  simplified(line[..farthest + 1], within) + simplified(line[farthest..], within)[1..]
}

// How far along a segment its nearest point is, from 0 to 1.
pub fn share_nearest(from: Vector, to: Vector, place: Vector) -> F64 {
  along = to - from
  square = along.dot(along)
  if square == 0.0 { 0.0 } else { ((place - from).dot(along) / square).clamp(0.0, 1.0) }
}

// Drops what hangs off the sheet at each end of a line, apart from the last point that does.
pub fn without_overhang(line: [Vector]) -> List<Vector> {
  first = line.find_where(point => is_on_sheet(point)) else return []
  last = line.find_last_where(point => is_on_sheet(point)) else return []
  line[max(first - 1, 0)..min(last + 2, line.size)]
}

fn is_on_sheet(place: Vector) -> Bool { 0.0 < place.x < sheet.width_in_meters and place.y > 0.0 }

// Puts a shape on the sheet. It's none if it has no room inside, or ends away from the edges.
pub fn to_contour(line: [Vector], height: Height) -> Contour? {
  var shape = simplified(line, tolerance)
  if shape.size == 2 { shape.insert(1, shape[0].toward(shape[1], 0.5)) }
  var points = List<Point>()
  for i, place in shape {
    is_end = (i == 0 or i == shape.size - 1) and not is_ring(shape)
    point = if is_end { Point.near(place) } else { Point.near(place).moved_inside() }
    if points.last() != point { points.push(point) }
  }

  Contour.through(points, height)
}
