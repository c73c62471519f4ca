// Contours that never meet are nested, or else side by side.
part of sides

spec fn never_meet(a: Contour, b: Contour) -> Bool {
  (every i in 0..a.segment_count() { misses(a.segment(i), b) })
    and every j in 0..b.segment_count() { misses(b.segment(j), a) }
}

proof fn every_corner_is_on_one_side(line: Contour, other: Contour, corner: Size) {
  require never_meet(line, other)
    and corner < line.points.size
    and line.points[corner].x < sheet.width
  claim is_beyond(line.points[corner], other) == lies_beyond(line, other)

  if corner == 0 {
    a_walk_keeps_its_side(line.segment(0), other)
  } else if corner > 1 {
    every_corner_is_on_one_side(line, other, corner - 1)

    // The segment from that corner to this one is a walk that misses the other line.
    a_walk_keeps_its_side(line.segment(corner - 1), other)
  }
}

spec fn crosses_at(contour: Contour, x: sheet.X, level: Int) -> Bool {
  any s in contour.segments() { spans(s, x) and depth(s, x) == level }
}

// Where a line crosses a column, the other line doesn't, and that place is on the line's side of
// it.
proof fn a_crossing_is_on_its_lines_side(line: Contour, other: Contour, x: sheet.X, level: Int) {
  require never_meet(line, other) and crosses_at(line, x, level)
  claim not crosses_at(other, x, level)
  claim is_cut_off_at(other.segments(), x, level) == lies_beyond(line, other)

  if line.segments().find_where(s => spans(s, x) and depth(s, x) == level) is some(i) {
    spec walk = line.segment(i)
    one_side_all_along(walk, other, x)
    every_corner_is_on_one_side(line, other, if walk.from.x <= walk.to.x { i } else { i + 1 })
    prove every s in other.segments() { not spans(s, x) or depth(s, x) != level } by {
      if spans(s, x) { apart_segments_keep_their_order(walk, s, x, x) }
    }
  }
}

proof fn no_crossing_changes_nothing(contour: Contour, x: sheet.X, level: Int) {
  require not crosses_at(contour, x, level + 1)
  claim is_cut_off_at(contour.segments(), x, level)
    == is_cut_off_at(contour.segments(), x, level + 1)
}

// This climbs a column from the sea, meeting one line at a time.
proof fn nested_in_a_column(a: Contour, b: Contour, x: sheet.X, level: Int) {
  require never_meet(a, b) and never_meet(b, a)

  spec beyond_a = is_cut_off_at(a.segments(), x, level)
  spec beyond_b = is_cut_off_at(b.segments(), x, level)
  claim if beyond_a and beyond_b { lies_beyond(a, b) or lies_beyond(b, a) }
  claim if beyond_a and lies_beyond(a, b) { beyond_b and not lies_beyond(b, a) }
  claim if beyond_b and lies_beyond(b, a) { beyond_a and not lies_beyond(a, b) }

  decreases max(sheet.depth * fineness - level, 0)

  if level >= sheet.depth * fineness {
    prove every s in a.segments() + b.segments() { not crosses_below(s, x, level) }
  } else {
    nested_in_a_column(a, b, x, level + 1)
    if crosses_at(a, x, level + 1) {
      a_crossing_is_on_its_lines_side(a, b, x, level + 1)
    } else {
      no_crossing_changes_nothing(a, x, level)
    }

    // The same goes for the other line.
    if crosses_at(b, x, level + 1) {
      a_crossing_is_on_its_lines_side(b, a, x, level + 1)
    } else {
      no_crossing_changes_nothing(b, x, level)
    }
  }
}

proof fn a_maps_lines_never_meet(contours: Contours, first: Size, second: Size) {
  require first < contours.lines.size and second < contours.lines.size and first != second
  claim never_meet(contours.lines[first], contours.lines[second])

  spec (a, b) = (contours.lines[first], contours.lines[second])
  prove every i in 0..a.segment_count() {
    every j in 0..b.segment_count() {
      are_apart(a.segment(i), b.segment(j)) and are_apart(b.segment(j), a.segment(i))
    }
  }
}
