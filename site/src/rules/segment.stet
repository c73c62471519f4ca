// Exact tests on the straight pieces that a contour is made of.
import ./sheet { Point }

part proofs/segment

pub data Segment { from: Point, to: Point }

// Whether the point that's `steps_a` of the way along `a`, out of `whole`, is also the point that's
// `steps_b` of the way along `b`. Wherever two segments meet, some such fractions name the place.
pub spec fn coincide(a: Segment, b: Segment, steps_a: Int, steps_b: Int, whole: Int) -> Bool {
  whole > 0
    and 0 <= steps_a <= whole
    and 0 <= steps_b <= whole
    and a.from.x * (whole - steps_a) + a.to.x * steps_a
      == b.from.x * (whole - steps_b) + b.to.x * steps_b
    and a.from.y * (whole - steps_a) + a.to.y * steps_a
      == b.from.y * (whole - steps_b) + b.to.y * steps_b
}

// It's positive on one side of the line through a segment, negative on the other, and 0 on it.
pub fn Segment.side_of(self, point: Point) -> Int {
  (@to.x - @from.x) * (point.y - @from.y) - (@to.y - @from.y) * (point.x - @from.x)
}

// Whether two segments neither cross nor touch.
pub fn are_apart(a: Segment, b: Segment) -> Bool {
  have_separate_boxes(a, b) or is_to_one_side(a, b) or is_to_one_side(b, a)
}

fn have_separate_boxes(a: Segment, b: Segment) -> Bool {
  max(a.from.x, a.to.x) < min(b.from.x, b.to.x)
    or max(b.from.x, b.to.x) < min(a.from.x, a.to.x)
    or max(a.from.y, a.to.y) < min(b.from.y, b.to.y)
    or max(b.from.y, b.to.y) < min(a.from.y, a.to.y)
}

fn is_to_one_side(line: Segment, other: Segment) -> Bool {
  (first, second) = (line.side_of(other.from), line.side_of(other.to))
  (first > 0 and second > 0) or (first < 0 and second < 0)
}

// Whether a segment leaves the end of the one before it without doubling back along it.
pub fn Segment.runs_on_from(self, before: Segment) -> Bool {
  onward = (before.to.x - before.from.x) * (@to.x - @from.x)
    + (before.to.y - before.from.y) * (@to.y - @from.y)
  @from == before.to and (before.side_of(@to) != 0 or onward > 0)
}

// Segments that are apart have no point in common.
pub proof fn apart_segments_never_meet(
  a: Segment,
  b: Segment,
  steps_a: Int,
  steps_b: Int,
  whole: Int,
) {
  require are_apart(a, b)
  claim not coincide(a, b, steps_a, steps_b, whole)

  if coincide(a, b, steps_a, steps_b, whole) {
    meeting_is_in_both_boxes(a, b, steps_a, steps_b, whole)
    meeting_is_on_the_line(a, b, steps_a, steps_b, whole)
    meeting_is_on_the_line(b, a, steps_b, steps_a, whole)
  }
}

// A segment that runs on from another has no point in common with it but their corner.
pub proof fn running_on_meets_only_at_the_corner(
  a: Segment,
  b: Segment,
  steps_a: Int,
  steps_b: Int,
  whole: Int,
) {
  require b.runs_on_from(a) and coincide(a, b, steps_a, steps_b, whole)
  claim steps_a == whole and steps_b == 0

  spec back = whole - steps_a
  spec (a_x, a_y) = (a.to.x - a.from.x, a.to.y - a.from.y)
  spec (b_x, b_y) = (b.to.x - b.from.x, b.to.y - b.from.y)
  only_zero_steps_meet(a_x, a_y, b_x, b_y, back, steps_b)
}
