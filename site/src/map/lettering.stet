// Where a contour's labels and ticks go.
import math { pi }
import ../rules/contours { Contour }
import ../rules/polyline
import ../rules/sheet { Point }
import ../rules/sides
import ../rules/vector { Vector }

const meters_between_labels = 420.0
const room_for_a_label = 26.0
const meters_between_ticks = 11.0
const tick_length = 3.2

// A place on a line, and a step of one meter along it.
pub data Station { at: Vector, heading: Vector }

// The line's direction, turned so that words along it are never upside down.
pub fn Station.degrees(self) -> F64 {
  facing_right = if @heading.x < 0.0 { -@heading } else { @heading }
  facing_right.y.atan2(facing_right.x) * 180.0 / pi
}

fn Station.leftward(self) -> Vector { Vector { x: @heading.y, y: -@heading.x } }

// Evenly spaced places, about `spacing` apart.
fn stations(line: [Vector], spacing: F64) -> List<Station> {
  distances = polyline.distances_along(line)
  length = distances.last() else 0.0
  if length == 0.0 { return [] }
  count = (length / spacing).ceil().to_int_clamped(1, 10_000)
  List.filled_by(count, i => {
    along = length * (F64(i) + 0.5) / F64(count)
    end = distances.partition_point(distance => distance < along)
    heading = (line[end] - line[end - 1]) / (distances[end] - distances[end - 1])
    Station { at: line[end] - heading * (distances[end] - along), heading }
  })
}

// Each stretch of the line gets one label, as near its middle as there's room.
pub fn labels(line: [Vector], taken: [Vector]) -> List<Station> {
  places = stations(line, 10.0)
  stretches = (F64(places.size) * 10.0 / meters_between_labels).ceil().to_int_clamped(1, 20)
  places.chunks(max(places.size.ceil_div(stretches), 1)).list().filter_map(stretch => {
    middle = stretch[stretch.size / 2].at
    stretch.min_by(
      it => (not has_room(it.at, taken), it.at.distance_to(middle).round().to_int() else 0)
    )
  })
}

fn has_room(place: Vector, taken: [Vector]) -> Bool {
  14.0 < place.x < sheet.width_in_meters - 14.0
    and place.y > 10.0
    and taken.all(other => other.distance_to(place) > room_for_a_label)
}

// The ticks that point down into a hollow, which is the side of the line away from the sea.
pub fn ticks(contour: Contour) -> List<List<Vector>> {
  places = stations(contour.in_meters(), meters_between_ticks)
  probes = places.chunks(places.size / 5 + 1).list().map(it => it[0].at + it[0].leftward() * 0.5)
  is_leftward = probes.count(probe => sides.is_beyond(Point.near(probe), contour)) * 2 > probes.size
  places.map(it => [
    it.at,
    it.at + it.leftward() * if is_leftward { tick_length } else { -tick_length },
  ])
}
