// Plain shapes for the rules' tests. Their arguments are in meters.
import ./contours { Contour, Contours }
import ./sheet { Height, Point }
import ./vector { Vector }
import ./walls { Corner }

pub fn at(x: Int, y: Int) -> Point { Point { x: x * 10, y: y * 10 } }

// These two count from the bottom left corner, as a surveyor does.
pub fn place(east: F64, north: F64) -> Point { Point.near(Vector { x: east, y: 400.0 - north }) }

pub fn corner(east: F64, north: F64, height: Height) -> Corner {
  Corner { at: place(east, north), height }
}

pub fn line(height: Height, corners: [(Int, Int)]) -> Contour {
  Contour { height, points: corners.map(((x, y)) => at(x, y)) }
}

pub fn box(height: Height, left: Int, top: Int, right: Int, bottom: Int) -> Contour {
  line(height, [(left, top), (right, top), (right, bottom), (left, bottom), (left, top)])
}

// A straight line from the left edge to the right.
pub fn across(height: Height, y: Int) -> Contour { line(height, [(0, y), (300, y), (600, y)]) }

pub fn untangled(lines: List<Contour>) -> Contours {
  Contours.of(lines) else panic("the test's contours cross")
}
