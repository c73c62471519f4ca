// Turns a freehand stroke into a new contour.
import ./contours { Contour, Contours }
import ./polyline
import ./sheet { Height }
import ./sides { lies_beyond }
import ./vector { Vector }
import ./zones { Zones }

// These are in meters.
const shortest_stroke = 24.0
const near_an_edge = 18.0
const tremor = 1.2

pub table Refusal | advice: Str {
  unfinished      | "End a contour where you began it, or run it from one edge of the sheet to another."
  crossing        | "Contours can't cross or touch, so that line wasn't added."
}

// The new line comes last, with a height that suits its surroundings.
pub fn add(contours: Contours, stroke: [Vector]) -> Contours fails Refusal {
  shape = polyline.to_contour(smoothed(finished(stroke)), 0) else fail Refusal.unfinished
  contour = Contour { ..shape, height: likely_height(shape, Zones.of(contours)) }
  contours.changed_to(contours.lines + [contour]) else fail Refusal.crossing
}

fn finished(stroke: [Vector]) -> List<Vector> fails Refusal {
  line = polyline.without_overhang(polyline.subdivided(stroke, 1.0))
  if polyline.length_of(line) < shortest_stroke { fail Refusal.unfinished }
  (first, last) = (line[0], line[line.size - 1])
  if first.distance_to(last) > near_an_edge
      and edge_near(first) is some(start)
      and edge_near(last) is some(end) {
    if line.all(point => edge_near(point) is not none) { fail Refusal.unfinished }

    // A hand wavers as it starts and stops, so the last few meters go straight to the edge.
    (some(from), some(to)) = (
      line.find_where(point => point.distance_to(start) > near_an_edge),
      line.find_last_where(point => point.distance_to(end) > near_an_edge),
    ) else panic("some point is clear of every edge")

    return [start] + line[from..to + 1] + [end]
  }

  closed(line)
}

fn edge_near(place: Vector) -> Vector? {
  (left, top, right) = (place.x, place.y, sheet.width_in_meters - place.x)
  nearest = min(min(left, right), top)
  if nearest > near_an_edge { return none }
  if nearest == top { return Vector { ..place, y: 0.0 } }
  Vector { ..place, x: if nearest == left { 0.0 } else { sheet.width_in_meters } }
}

// A hand overshoots or stops short, so the ring is joined where its two ends come nearest.
fn closed(line: [Vector]) -> List<Vector> fails Refusal {
  quarter = line.size / 4
  var from = 0, to = line.size - 1
  for i in 0..quarter {
    for j in line.size - quarter..line.size {
      if line[i].distance_to(line[j]) < line[from].distance_to(line[to]) { (from, to) = (i, j) }
    }
  }

  loop_drawn = line[from + 2..to - 1]
  if line[from].distance_to(line[to]) > polyline.length_of(loop_drawn) / 3.0 {
    fail Refusal.unfinished
  }

  loop_drawn + [loop_drawn[0]]
}

fn smoothed(line: [Vector]) -> List<Vector> {
  polyline.rounded(polyline.subdivided(polyline.simplified(line, tremor), 20.0), 3)
}

// A line that has others beyond it goes halfway between them and the sea's side. One that doesn't
// is the next step up a slope, or down into a hollow.
fn likely_height(shape: Contour, zones: Zones) -> Height {
  position = zones.zone_at(shape.points[1])
  zone = zones.all[position]
  has_lines_beyond = zones.lines().any(line => lies_beyond(line, shape))
  step = if has_lines_beyond { 50 } else { 100 }
  height = match (zone.floor(), zone.ceiling()) {
    (some(floor), some(ceiling)) => if has_lines_beyond { (floor + ceiling) / 2 } else { ceiling }
    (some(floor), none) => floor + step
    (none, some(ceiling)) => if position == 0 and not has_lines_beyond {
      ceiling
    } else {
      ceiling - step
    }
    (none, none) => 0
  }

  height.clamp(sheet.lowest, sheet.highest)
}
