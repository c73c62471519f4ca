part of segment

// Each coordinate of the meeting point is between those of each segment's ends.
proof fn meeting_is_in_both_boxes(a: Segment, b: Segment, steps_a: Int, steps_b: Int, whole: Int) {
  require coincide(a, b, steps_a, steps_b, whole)
  claim not have_separate_boxes(a, b)
}

proof fn meeting_is_on_the_line(a: Segment, b: Segment, steps_a: Int, steps_b: Int, whole: Int) {
  require coincide(a, b, steps_a, steps_b, whole)
  claim not is_to_one_side(a, b)

  // The meeting point is on a's line, so a weighted mean of the sides of b's ends is 0.
  prove a.side_of(b.from) * (whole - steps_b) + a.side_of(b.to) * steps_b == 0
}

// Going back from a corner along one heading, and on from it along another, leads to two places.
proof fn only_zero_steps_meet(a_x: Int, a_y: Int, b_x: Int, b_y: Int, back: Int, on: Int) {
  require back >= 0 and on >= 0 and a_x * back + b_x * on == 0 and a_y * back + b_y * on == 0
  require a_x * b_y - a_y * b_x != 0 or a_x * b_x + a_y * b_y > 0
  claim back == 0 and on == 0

  spec turn = a_x * b_y - a_y * b_x
  prove turn * on == 0 and turn * back == 0
}
