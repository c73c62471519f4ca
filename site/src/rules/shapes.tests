// Plain shapes for the tests. Their places are in meters, and their heights in centimeters.
import ./contours { Contour, Contours }
import ./sheet { Height, Point }
import ./spots { Spot }
import ./vector { Vector }
import ./walls { Corner }

pub fn untangled(lines: List<Contour>) -> Contours {
  Contours.of(lines) else panic("the test's contours cross")
}

// These count east and north from the bottom left corner, as a surveyor and the page tests do.

pub fn place(east: F64, north: F64) -> Point {
  Point.near(Vector { x: east, y: down_from_top(north) })
}

pub fn spot(east: F64, north: F64, height: Height) -> Spot {
  Spot { at: place(east, north), height }
}

pub fn corner(east: F64, north: F64, height: Height) -> Corner {
  Corner { at: place(east, north), height }
}

// A straight line from the left edge to the right.
pub fn along_north(north: Int, height: Height) -> Contour { across(height, 400 - north) }

pub fn rectangle(height: Height, west: Int, south: Int, east: Int, north: Int) -> Contour {
  box(height, west, 400 - north, east, 400 - south)
}

pub fn down_from_top(north: F64) -> F64 { 400.0 - north }

// These count from the top left corner, as the sheet itself does. They're for the tests of rules.

pub fn from_top(x: Int, y: Int) -> Point { Point { x: x * 10, y: y * 10 } }

pub fn line(height: Height, corners: [(Int, Int)]) -> Contour {
  Contour { height, points: corners.map(((x, y)) => from_top(x, y)) }
}

pub fn box(height: Height, left: Int, top: Int, right: Int, bottom: Int) -> Contour {
  line(height, [(left, top), (right, top), (right, bottom), (left, bottom), (left, top)])
}

pub fn across(height: Height, y: Int) -> Contour { line(height, [(0, y), (300, y), (600, y)]) }
