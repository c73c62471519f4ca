// Heights and positions as people type them: in meters, from the sheet's bottom left corner.
import ./rules/sheet { Height, Point }
import ./rules/spots { Place }

pub const height_advice = "Give a height from -5 to 50 m."
pub const place_advice = "Give a place from 0.1 to 599.9 m east, and from 10 to 399.9 m north."

// Reads meters, with a point or a comma, and rounds them to a whole number of smaller units.
fn read(text: Str, per_meter: F64) -> Int? {
  plain = text.trim().replace(",", ".").replace("−", "-")
  meters = try (plain.strip_suffix("m") else plain).trim().to_float()
  (meters * per_meter).round().to_int()
}

pub fn read_height(text: Str) -> Height? { Height.of(try read(text, 100.0)) }

pub fn read_place(east: Str, north: Str) -> Place? {
  x = try sheet.X.of(try read(east, 10.0))
  up = try sheet.Y.of(try read(north, 10.0))
  Place.of(Point { x, y: sheet.depth - up })
}

pub fn height(centimeters: Height) -> Text { (F64(centimeters) / 100.0).to_fixed(2) }
pub fn east(point: Point) -> Text { (F64(point.x) / 10.0).to_fixed(1) }
pub fn north(point: Point) -> Text { (F64(sheet.depth - point.y) / 10.0).to_fixed(1) }

expect read_height(" 1,25 m") == 125 and read_height("−0.354") == -35
expect ["", "high", "50.01", "NaN", "1e300"].all(text => read_height(text) is none)
expect read_place("12.5", "100") == Point { x: 125, y: 3000 }
expect read_place("0", "100") is none and read_place("50", "9.9") is none

test "what's shown reads back as it was" (centimeters: Height, point: Point) {
  place = point.moved_inside()
  expect read_height(height(centimeters)) == centimeters
  expect read_place(east(place), north(place)) == place
}
