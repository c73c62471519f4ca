// Contour lines, and the rule that they never cross.
import json { Json }
import ./segment { Segment, are_apart }
import ./sheet { Height, Point }
import ./vector { Vector }

// A line of equal height. It's a ring, whose last point is its first, or else it runs from an edge
// of the sheet to an edge. Either way, it cuts the sheet in two.
pub data Contour { height: Height, points: List<Point> }
  where cuts_the_sheet(points), "must be a ring, or run from edge to edge"

pub Contour is Json

fn cuts_the_sheet(points: [Point]) -> Bool {
  if points.size < 3 { return false }
  (first, last) = (points[0], points[points.size - 1])
  has_good_ends = if first == last {
    points.size > 3 and first.is_inside()
  } else {
    first.is_on_edge() and last.is_on_edge()
  }

  has_good_ends and points[1..points.size - 1].all(point => point.is_inside())
}

pub fn Contour.through(take points: List<Point>, height: Height) -> Contour? {
  if cuts_the_sheet(points) { Contour { height, points } } else { none }
}

pub fn Contour.is_ring(self) -> Bool { @points[0] == @points[@points.size - 1] }
pub fn Contour.segment_count(self) -> Size { @points.size - 1 }
pub fn Contour.in_meters(self) -> List<Vector> { @points.map(point => point.in_meters()) }

pub fn Contour.segment(self, index: Size) -> Segment {
  require index < @segment_count()

  Segment { from: @points[index], to: @points[index + 1] }
}

pub fn Contour.segments(self) -> List<Segment> {
  List.filled_by(@segment_count(), index => @segment(index))
}

fn Contour.is_clear_of(self, other: Contour) -> Bool {
  every i in 0..@segment_count() {
    every j in 0..other.segment_count() { are_apart(@segment(i), other.segment(j)) }
  }
}

// Each segment has to meet the next, and a ring's last has to meet its first.
fn Contour.is_clear_of_itself(self) -> Bool {
  every i in 0..@segment_count() {
    every j in 0..i {
      j + 1 == i
        or (j == 0 and i + 1 == @segment_count() and @is_ring())
        or are_apart(@segment(i), @segment(j))
    }
  }
}

fn are_untangled(lines: [Contour]) -> Bool {
  every i in 0..lines.size {
    lines[i].is_clear_of_itself() and every j in 0..i { lines[i].is_clear_of(lines[j]) }
  }
}

// The contours of one map. No line crosses or touches another, or itself. Only this file can make
// one, and one that's read from a file is tested.
pub type Contours { pub readonly lines: List<Contour> }
  claim are_untangled(@lines), "has contours that cross or touch"

pub Contours is Json

pub fn Contours.new() -> Contours { Contours { lines: [] } }

// Lines are only proposed, here or to `changed_to`, so the code that shapes them needs no proof.
pub fn Contours.of(take lines: List<Contour>) -> Contours? {
  claim (result is not none) == are_untangled(old lines)
  claim if result is some(contours) { contours.lines == old lines }

  if are_untangled(lines) { Contours { lines } } else { none }
}

// The same answer as `Contours.of`, but quicker, since it doesn't test again what hasn't changed.
pub fn Contours.changed_to(self, lines: [Contour]) -> Contours? {
  claim (result is not none) == are_untangled(lines)
  claim if result is some(contours) { contours.lines == lines }

  is_kept = List.filled_by(lines.size, i => i < @lines.size and @lines[i] == lines[i])
  is_untangled = every i in 0..lines.size {
    (is_kept[i] or lines[i].is_clear_of_itself()) and every j in 0..i {
      (is_kept[i] and is_kept[j]) or lines[i].is_clear_of(lines[j])
    }
  }

  if is_untangled { Contours { lines } } else { none }
}

// No point of one contour is ever a point of another, whatever their heights.
pub proof fn contours_never_meet(contours: Contours, first: Size, second: Size, i: Size, j: Size) {
  require first < contours.lines.size and second < contours.lines.size and first != second
  require i < contours.lines[first].segment_count() and j < contours.lines[second].segment_count()

  spec a = contours.lines[first].segment(i)
  spec b = contours.lines[second].segment(j)
  claim every steps_a: Int, steps_b: Int, whole: Int {
    not segment.coincide(a, b, steps_a, steps_b, whole)
  }

  prove are_apart(a, b)
  prove every steps_a: Int, steps_b: Int, whole: Int {
    not segment.coincide(a, b, steps_a, steps_b, whole)
  } by {
    segment.apart_segments_never_meet(a, b, steps_a, steps_b, whole)
  }
}
