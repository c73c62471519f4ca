part of segment

// A weighted mean of two numbers is between them.
proof fn mean_is_between(from: Int, to: Int, steps: Int, whole: Int) {
  require 0 <= steps <= whole
  claim min(from, to) * whole <= from * (whole - steps) + to * steps <= max(from, to) * whole
}

proof fn meeting_is_in_both_boxes(a: Segment, b: Segment, steps_a: Int, steps_b: Int, whole: Int) {
  require coincide(a, b, steps_a, steps_b, whole)
  claim not have_separate_boxes(a, b)

  mean_is_between(a.from.x, a.to.x, steps_a, whole)
  mean_is_between(a.from.y, a.to.y, steps_a, whole)
  mean_is_between(b.from.x, b.to.x, steps_b, whole)
  mean_is_between(b.from.y, b.to.y, steps_b, whole)
}

// The meeting point is on a's line, so a weighted mean of the sides of b's ends is 0.
proof fn meeting_is_on_the_line(a: Segment, b: Segment, steps_a: Int, steps_b: Int, whole: Int) {
  require coincide(a, b, steps_a, steps_b, whole)
  claim not is_to_one_side(a, b)

  prove a.side_of(b.from) * (whole - steps_b) + a.side_of(b.to) * steps_b == 0

  mean_is_between(a.side_of(b.from), a.side_of(b.to), steps_b, whole)
}
