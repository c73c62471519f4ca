// Lines as SVG writes them.
import ../rules/vector { Vector }

pub fn line(points: [Vector]) -> Text {
  var path = ""
  for i, point in points {
    path.add("{if i == 0 { "M" } else { "L" }}{point.x.to_fixed(1)} {point.y.to_fixed(1)}")
  }

  path
}

pub fn lines(all: [List<Vector>]) -> Text { all.map(points => line(points)).join("") }

pub fn move_to(place: Vector) -> Text { "translate({place.x.to_fixed(1)} {place.y.to_fixed(1)})" }

expect line([Vector {}, Vector { x: 1.26, y: 3.0 }]) == "M0.0 0.0L1.3 3.0"
