part of segment

// Each coordinate of the meeting point is between those of each segment's ends.
proof fn meeting_is_in_both_boxes(a: Segment, b: Segment, steps_a: Int, steps_b: Int, whole: Int) {
  require coincide(a, b, steps_a, steps_b, whole)
  claim not have_separate_boxes(a, b)
}

proof fn meeting_is_on_the_line(a: Segment, b: Segment, steps_a: Int, steps_b: Int, whole: Int) {
  require coincide(a, b, steps_a, steps_b, whole)
  claim not is_to_one_side(a, b)

  // The meeting point is on a's line, so a weighted mean of the sides of b's ends is 0.
  prove a.side_of(b.from) * (whole - steps_b) + a.side_of(b.to) * steps_b == 0
}
