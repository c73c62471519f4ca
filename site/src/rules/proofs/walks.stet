// A walk that meets no segment of a contour stays on one side of it.
part of sides

spec fn crosses_below(s: Segment, x: sheet.X, level: Int) -> Bool {
  spans(s, x) and depth(s, x) > level
}

// `is_cut_off`, for a place that may be between the sheet's points.
spec fn is_cut_off_at(segments: [Segment], x: sheet.X, level: Int) -> Bool {
  segments.count(s => crosses_below(s, x, level)) % 2 == 1
}

proof fn cut_off_by_depth(point: Point, segments: [Segment]) {
  claim is_cut_off(point, segments) == is_cut_off_at(segments, point.x, depth_of(point))

  prove every s in segments {
    (spans(s, point.x) and passes_below(s, point)) == crosses_below(s, point.x, depth_of(point))
  } by {
    if spans(s, point.x) { depth_against_a_point(s, point) }
  }
}

// Whether a point is in the strip below a walk, from one column up to another.
spec fn is_in_strip(point: Point, walk: Segment, x: Int, last_x: Int) -> Bool {
  x < point.x <= last_x and depth_of(point) > depth(walk, point.x)
}

// A segment can't get into that strip through the walk, so it has to use one of the sides.
proof fn enters_by_a_side(walk: Segment, s: Segment, x: sheet.X, last_x: sheet.X) {
  require are_apart(walk, s) and covers(walk, x) and covers(walk, last_x) and x <= last_x
  claim (crosses_below(s, x, depth(walk, x)) != crosses_below(s, last_x, depth(walk, last_x)))
    == (is_in_strip(s.from, walk, x, last_x) != is_in_strip(s.to, walk, x, last_x))

  if run(s) == 0 {
    if x < s.from.x <= last_x { an_upright_is_to_one_side(s, walk) }
  } else if left(s).x <= last_x and x < right(s).x {
    spec (first, last) = (max(left(s).x, x), min(right(s).x, last_x))
    apart_segments_keep_their_order(walk, s, first, last)
    apart_segments_keep_their_order(walk, s, last, first)
    depth_is_between_the_ends(s, first)
    depth_is_between_the_ends(s, last)
  }
}

// So the first segments of a contour use the sides an odd number of times if they end up in it.
proof fn enters_by_the_sides(
  walk: Segment,
  contour: Contour,
  count: Size,
  x: sheet.X,
  last_x: sheet.X,
) {
  require misses(walk, contour) and covers(walk, x) and covers(walk, last_x) and x <= last_x
  require count <= contour.segment_count()

  spec first = contour.segments()[..count]
  claim (is_cut_off_at(first, x, depth(walk, x))
      != is_cut_off_at(first, last_x, depth(walk, last_x)))
    == (is_in_strip(contour.points[0], walk, x, last_x)
      != is_in_strip(contour.points[count], walk, x, last_x))

  if count > 0 {
    enters_by_the_sides(walk, contour, count - 1, x, last_x)
    enters_by_a_side(walk, contour.segment(count - 1), x, last_x)
  }
}

// A ring ends where it began, and the ends of any other line are on edges, outside the strip.
proof fn one_side_between_columns(walk: Segment, contour: Contour, x: sheet.X, last_x: sheet.X) {
  require misses(walk, contour)
    and covers(walk, x)
    and covers(walk, last_x)
    and x <= last_x < sheet.width
  claim is_cut_off_at(contour.segments(), x, depth(walk, x))
    == is_cut_off_at(contour.segments(), last_x, depth(walk, last_x))

  spec (start, end) = (contour.points[0], contour.points[contour.segment_count()])
  enters_by_the_sides(walk, contour, contour.segment_count(), x, last_x)
  if x < start.x <= last_x { depth_is_between_the_ends(walk, start.x) }
  if x < end.x <= last_x { depth_is_between_the_ends(walk, end.x) }
}

// Every place along a walk is on the same side as its left end.
proof fn one_side_all_along(walk: Segment, contour: Contour, x: sheet.X) {
  require misses(walk, contour) and covers(walk, x) and x < sheet.width
  claim is_cut_off_at(contour.segments(), x, depth(walk, x)) == is_beyond(left(walk), contour)

  one_side_between_columns(walk, contour, left(walk).x, x)
  cut_off_by_depth(left(walk), contour.segments())
}

proof fn one_side_when_upright(walk: Segment, contour: Contour) {
  require misses(walk, contour) and run(walk) == 0
  claim is_beyond(walk.from, contour) == is_beyond(walk.to, contour)

  cut_off_by_depth(walk.from, contour.segments())
  cut_off_by_depth(walk.to, contour.segments())
  prove every s in contour.segments() {
    crosses_below(s, walk.from.x, depth_of(walk.from))
      == crosses_below(s, walk.to.x, depth_of(walk.to))
  } by {
    if spans(s, walk.from.x) { an_upright_is_to_one_side(walk, s) }
  }
}
