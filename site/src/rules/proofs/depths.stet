// Where segments cross one column of the sheet. Each crossing gets a whole number, its depth,
// that's fine enough to keep the crossings in their exact order. All the algebra is here, and the
// other proofs only compare depths.
part of sides

// Two fractions with denominators up to the sheet's width differ by at least one in this.
const fineness = sheet.width * sheet.width

spec fn left(s: Segment) -> Point {
  if s.from.x <= s.to.x { s.from } else { s.to }
}

spec fn right(s: Segment) -> Point {
  if s.from.x <= s.to.x { s.to } else { s.from }
}

spec fn run(s: Segment) -> Int { right(s).x - left(s).x }

// Whether a segment that isn't upright has a point in column x. Both of its ends count.
spec fn covers(s: Segment, x: Int) -> Bool { run(s) > 0 and left(s).x <= x <= right(s).x }

// The segment's y in column x, times its run.
spec fn scaled_y(s: Segment, x: Int) -> Int {
  left(s).y * (right(s).x - x) + right(s).y * (x - left(s).x)
}

spec fn depth(s: Segment, x: Int) -> Int {
  opaque
  if covers(s, x) { scaled_y(s, x) * fineness / run(s) } else { 0 }
}

spec fn depth_of(point: Point) -> Int { point.y * fineness }

proof fn rounding_keeps_order(a: Int, a_run: Int, b: Int, b_run: Int) {
  require a >= 0 and b >= 0 and 0 < a_run <= sheet.width and 0 < b_run <= sheet.width
  require a * b_run < b * a_run
  claim a * fineness / a_run < b * fineness / b_run

  spec low = a * fineness / a_run
  spec high = b * fineness / b_run
  prove low * a_run <= a * fineness and b * fineness < (high + 1) * b_run
  prove low * a_run * b_run <= a * fineness * b_run

  // This is why a depth is as fine as it is.
  prove a_run * b_run <= fineness
}

proof fn depth_is_between_the_ends(s: Segment, x: Int) {
  require covers(s, x)
  claim scaled_y(s, x) >= 0
  claim min(depth_of(s.from), depth_of(s.to))
    <= depth(s, x)
    <= max(depth_of(s.from), depth_of(s.to))
  claim if x == s.from.x { depth(s, x) == depth_of(s.from) }
  claim if x == s.to.x { depth(s, x) == depth_of(s.to) }

  prove min(s.from.y, s.to.y) * run(s) <= scaled_y(s, x) <= max(s.from.y, s.to.y) * run(s)
}

// It's positive if the line through a segment passes below a point, and negative if above.
spec fn drop_to(s: Segment, point: Point) -> Int { scaled_y(s, point.x) - point.y * run(s) }

proof fn drop_is_the_side(s: Segment, point: Point) {
  claim drop_to(s, point) == if s.from.x <= s.to.x { -s.side_of(point) } else { s.side_of(point) }
}

proof fn depth_against_a_point(s: Segment, point: Point) {
  require covers(s, point.x)
  claim passes_below(s, point) == (depth(s, point.x) > depth_of(point))
  claim (drop_to(s, point) > 0) == (depth(s, point.x) > depth_of(point))
  claim (drop_to(s, point) < 0) == (depth(s, point.x) < depth_of(point))

  if drop_to(s, point) > 0 {
    rounding_keeps_order(point.y, 1, scaled_y(s, point.x), run(s))
  }
}

// If one segment passes below both ends of another, or above both, it does so all the way.
proof fn depth_against_a_segment(s: Segment, other: Segment, x: Int) {
  require covers(s, x) and covers(other, x)

  spec (first, last) = (drop_to(s, left(other)), drop_to(s, right(other)))
  claim if first > 0 and last > 0 { depth(s, x) > depth(other, x) }
  claim if first < 0 and last < 0 { depth(s, x) < depth(other, x) }

  spec (mine, its) = (scaled_y(s, x), scaled_y(other, x))
  spec (before, after) = (x - left(other).x, right(other).x - x)
  prove mine * run(other) - its * run(s) == first * after + last * before
  if first > 0 and last > 0 { rounding_keeps_order(its, run(other), mine, run(s)) }

  if first < 0 and last < 0 { rounding_keeps_order(mine, run(s), its, run(other)) }
}

// Of two segments that are apart, the same one is the deeper in every column that both cover.
proof fn apart_segments_keep_their_order(a: Segment, b: Segment, x: Int, other_x: Int) {
  require are_apart(a, b)
    and covers(a, x)
    and covers(b, x)
    and covers(a, other_x)
    and covers(b, other_x)
  claim depth(a, x) != depth(b, x)
  claim (depth(a, x) > depth(b, x)) == (depth(a, other_x) > depth(b, other_x))

  depth_is_between_the_ends(a, x)
  depth_is_between_the_ends(b, x)
  depth_is_between_the_ends(a, other_x)
  depth_is_between_the_ends(b, other_x)
  drop_is_the_side(a, b.from)
  drop_is_the_side(a, b.to)
  drop_is_the_side(b, a.from)
  drop_is_the_side(b, a.to)
  depth_against_a_segment(a, b, x)
  depth_against_a_segment(b, a, x)
  depth_against_a_segment(a, b, other_x)
  depth_against_a_segment(b, a, other_x)
}

// A segment that's apart from an upright one passes below both of its ends, or neither.
proof fn an_upright_is_to_one_side(upright: Segment, s: Segment) {
  require run(upright) == 0 and covers(s, upright.from.x)
  require are_apart(upright, s) or are_apart(s, upright)

  spec crossing = depth(s, upright.from.x)
  claim (crossing > depth_of(upright.from) and crossing > depth_of(upright.to))
    or (crossing < depth_of(upright.from) and crossing < depth_of(upright.to))

  depth_is_between_the_ends(s, upright.from.x)
  depth_against_a_point(s, upright.from)
  depth_against_a_point(s, upright.to)
}
