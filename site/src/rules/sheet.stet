// The sheet is the map: 600 by 400 meters of coast, with the open sea along its bottom edge.
// What's on it is kept in whole numbers, so that no rule depends on how a float is rounded.
import json { Json }
import ./vector { Vector }

pub const per_meter = 10
pub const width = 6000
pub const depth = 4000
pub const width_in_meters: F64 = F64(width / per_meter)
pub const depth_in_meters: F64 = F64(depth / per_meter)

// Nothing may be put in the last ten meters, so the bottom edge is always open sea.
pub const sea_limit = 3900

pub type X = Int where 0 <= it <= width, "is off the sheet"
pub type Y = Int where 0 <= it <= depth, "is off the sheet"

// A place on the sheet, in tenths of a meter from its top left corner.
pub data Point { x: X, y: Y }
pub Point is Json

pub const lowest = -500
pub const highest = 5000

// A height in centimeters above today's sea level.
pub type Height = Int where lowest <= it <= highest, "must be from -5 m to 50 m"

// The sheet's nearest point.
pub fn Point.near(place: Vector) -> Point {
  scaled = place * F64(per_meter)
  Point {
    x: scaled.x.round().to_int_clamped(0, width),
    y: scaled.y.round().to_int_clamped(0, depth),
  }
}

pub fn Point.in_meters(self) -> Vector { Vector { x: F64(@x), y: F64(@y) } / F64(per_meter) }

pub fn Point.squared_distance_to(self, other: Point) -> Int {
  (other.x - @x) * (other.x - @x) + (other.y - @y) * (other.y - @y)
}

// Whether it's clear of the sheet's edges and of the open sea.
pub fn Point.is_inside(self) -> Bool { 0 < @x < width and 0 < @y <= sea_limit }

// Whether it's on the left, top or right edge, where a contour may leave the sheet.
pub fn Point.is_on_edge(self) -> Bool { (@x == 0 or @x == width or @y == 0) and @y <= sea_limit }

// The nearest point that's inside.
pub fn Point.moved_inside(self) -> Point {
  claim result.is_inside()
  claim if @is_inside() { result == self }

  Point { x: @x.clamp(1, width - 1), y: @y.clamp(1, sea_limit) }
}

expect Point.near(Vector { x: 12.34, y: 0.06 }) == Point { x: 123, y: 1 }
expect Point.near(Vector { x: -5.0, y: 900.0 }) == Point { x: 0, y: 4000 }
