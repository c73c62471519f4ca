// A contour has two sides: the one with the open sea, and the one beyond it.
import ./contours { Contour }
import ./segment { Segment }
import ./sheet { Point }

// Whether a line lies between a point and the open sea.
pub fn is_beyond(point: Point, contour: Contour) -> Bool { is_cut_off(point, contour.segments()) }

// Lines don't cross, so any one point tells whether a whole line is beyond another.
pub fn lies_beyond(line: Contour, other: Contour) -> Bool { is_beyond(line.points[1], other) }

// Walks straight down to the sea, and counts the crossings.
pub fn is_cut_off(point: Point, segments: [Segment]) -> Bool {
  segments.count(segment => spans(segment, point.x) and passes_below(segment, point)) % 2 == 1
}

// A segment has its left end and not its right, so a corner is never counted twice.
pub fn spans(segment: Segment, x: sheet.X) -> Bool { (segment.from.x <= x) != (segment.to.x <= x) }

fn passes_below(segment: Segment, point: Point) -> Bool {
  side = segment.side_of(point)
  if segment.from.x < segment.to.x { side < 0 } else { side > 0 }
}
