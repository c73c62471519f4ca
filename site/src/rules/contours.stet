// Contour lines, and the rule that they never cross.
import json { Json }
import ./runs
import ./segment { Segment, are_apart }
import ./sheet { Height, Point }
import ./vector { Vector }

// A line of equal height. It's a ring, whose last point is its first, or else it runs from an edge
// of the sheet to an edge. Either way, it cuts the sheet in two.
pub data Contour { height: Height, points: List<Point> }
  where cuts_the_sheet(points), "must be a ring, or run from edge to edge"

pub Contour is Json

fn cuts_the_sheet(points: [Point]) -> Bool {
  if points.size < 3 { return false }
  (first, last) = (points[0], points[points.size - 1])
  has_good_ends = if first == last {
    points.size > 3 and first.is_inside()
  } else {
    first.is_on_edge() and last.is_on_edge()
  }

  has_good_ends and points[1..points.size - 1].all(point => point.is_inside())
}

pub fn Contour.through(take points: List<Point>, height: Height) -> Contour? {
  if cuts_the_sheet(points) { Contour { height, points } } else { none }
}

pub fn Contour.is_ring(self) -> Bool { @points[0] == @points[@points.size - 1] }
pub fn Contour.segment_count(self) -> Size { @points.size - 1 }
pub fn Contour.in_meters(self) -> List<Vector> { @points.map(point => point.in_meters()) }

pub fn Contour.segment(self, index: Size) -> Segment {
  require index < @segment_count()

  Segment { from: @points[index], to: @points[index + 1] }
}

pub fn Contour.segments(self) -> List<Segment> {
  List.filled_by(@segment_count(), index => @segment(index))
}

fn Contour.is_clear_of(self, other: Contour) -> Bool {
  every i in 0..@segment_count() {
    every j in 0..other.segment_count() { are_apart(@segment(i), other.segment(j)) }
  }
}

// Whether segment `later` starts where `earlier` ends, as a ring's first does after its last.
fn Contour.comes_next(self, earlier: Size, later: Size) -> Bool {
  later == earlier + 1 or (later == 0 and earlier + 1 == @segment_count() and @is_ring())
}

// Each segment meets the next at their corner, and nothing else.
fn Contour.is_clear_of_itself(self) -> Bool {
  every i in 0..@segment_count() {
    every j in 0..i {
      if @comes_next(j, i) {
        @segment(i).runs_on_from(@segment(j))
      } else if @comes_next(i, j) {
        @segment(j).runs_on_from(@segment(i))
      } else {
        are_apart(@segment(i), @segment(j))
      }
    }
  }
}

fn are_untangled(lines: [Contour]) -> Bool {
  every i in 0..lines.size {
    lines[i].is_clear_of_itself() and every j in 0..i { lines[i].is_clear_of(lines[j]) }
  }
}

// The contours of one map. No line crosses or touches another, or itself. Only this file can make
// one, and one that's read from a file is tested.
pub type Contours { pub readonly lines: List<Contour> }
  claim are_untangled(@lines), "has contours that cross or touch"

pub Contours is Json {
  version = 2

  // The first version let through a flat ring, which runs to and fro along one line and encloses
  // nothing. That's left out, so that the rest of the survey that a browser has kept isn't lost.
  fn upgrade(take old: ContoursV1) -> Contours {
    Contours { lines: old.lines.filter(line => line.is_clear_of_itself()) }
  }
}

type ContoursV1 { lines: List<Contour> }
  // allow(slow-guard): only the browser's own copy is read this way, and that's within the limits.
  claim every i in 0..@lines.size {
    every j in 0..i { @lines[i].is_clear_of(@lines[j]) }
  }

pub ContoursV1 is Json

pub fn Contours.new() -> Contours { Contours { lines: [] } }

// Lines are only proposed, here or to `changed_to`, so the code that shapes them needs no proof.
pub fn Contours.of(take lines: List<Contour>) -> Contours? {
  claim (result is not none) == are_untangled(old lines)
  claim if result is some(contours) { contours.lines == old lines }

  if are_untangled(lines) { Contours { lines } } else { none }
}

// The same answer as `Contours.of`, but quicker, since it doesn't test again what hasn't changed.
pub fn Contours.changed_to(self, lines: [Contour]) -> Contours? {
  claim (result is not none) == are_untangled(lines)
  claim if result is some(contours) { contours.lines == lines }

  is_kept = List.filled_by(lines.size, i => i < @lines.size and @lines[i] == lines[i])
  is_untangled = every i in 0..lines.size {
    (is_kept[i] or lines[i].is_clear_of_itself()) and every j in 0..i {
      (is_kept[i] and is_kept[j]) or runs.are_clear(lines[i], lines[j])
    }
  }

  if is_untangled { Contours { lines } } else { none }
}

// No point of one contour is ever a point of another, whatever their heights.
pub proof fn contours_never_meet(contours: Contours, first: Size, second: Size, i: Size, j: Size) {
  require first < contours.lines.size and second < contours.lines.size and first != second
  require i < contours.lines[first].segment_count() and j < contours.lines[second].segment_count()

  spec a = contours.lines[first].segment(i)
  spec b = contours.lines[second].segment(j)
  claim every steps_a: Int, steps_b: Int, whole: Int {
    not segment.coincide(a, b, steps_a, steps_b, whole)
  }

  prove are_apart(a, b)
  prove every steps_a: Int, steps_b: Int, whole: Int {
    not segment.coincide(a, b, steps_a, steps_b, whole)
  } by {
    segment.apart_segments_never_meet(a, b, steps_a, steps_b, whole)
  }
}

// A contour never comes back to a point that it has passed, except to close a ring. Two of its
// segments share nothing but the corner where one ends and the next begins.
pub proof fn no_contour_meets_itself(
  contours: Contours,
  line: Size,
  earlier: Size,
  later: Size,
  steps_earlier: Int,
  steps_later: Int,
  whole: Int,
) {
  require line < contours.lines.size

  spec contour = contours.lines[line]

  require earlier < later < contour.segment_count()

  spec a = contour.segment(earlier)
  spec b = contour.segment(later)

  require segment.coincide(a, b, steps_earlier, steps_later, whole)

  spec is_corner = later == earlier + 1 and steps_earlier == whole and steps_later == 0
  spec closes_ring = earlier == 0
    and steps_earlier == 0
    and later + 1 == contour.segment_count()
    and steps_later == whole
  claim is_corner or closes_ring

  prove contour.is_clear_of_itself()
  if contour.comes_next(earlier, later) {
    segment.running_on_meets_only_at_the_corner(a, b, steps_earlier, steps_later, whole)
  } else if contour.comes_next(later, earlier) {
    segment.running_on_meets_only_at_the_corner(b, a, steps_later, steps_earlier, whole)
  } else {
    segment.apart_segments_never_meet(b, a, steps_later, steps_earlier, whole)
  }
}
