part of nesting

// Each line is listed once, after all those that it lies beyond.
pub spec fn is_outermost_first(lines: [Contour], order: [Size]) -> Bool {
  (every line in order { line < lines.size })
    and (every line in 0..lines.size { order.has(line) })
    and every later in 0..order.size {
      every earlier in 0..later {
        order[earlier] != order[later] and not is_within(lines, order[earlier], order[later])
      }
    }
}

// What `mark_beyond` has done by the time that it gets to a column and a row.
spec fn is_marked(
  zones: [Size],
  before: [Size],
  contour: Contour,
  zone: Size,
  column: Int,
  row: Int,
) -> Bool {
  zones.size == cell_count and before.size == cell_count and every cell in 0..cell_count {
    is_done = cell % columns < column or (cell % columns == column and cell / columns < row)
    zones[cell] == if is_done and is_beyond(center_of(cell), contour) { zone } else { before[cell] }
  }
}

// How many of the first lines this one lies beyond.
spec fn count_around(lines: [Contour], line: Int, first: Int) -> Int {
  if first <= 0 {
    0
  } else {
    count_around(lines, line, first - 1) + Int(is_within(lines, line, first - 1))
  }
}

proof fn inner_lines_have_more_around(contours: Contours, inner: Size, outer: Size, first: Size) {
  spec lines = contours.lines

  require is_within(lines, inner, outer) and first <= lines.size

  claim count_around(lines, outer, first) + Int(outer < first) <= count_around(lines, inner, first)

  if first > 0 {
    inner_lines_have_more_around(contours, inner, outer, first - 1)
    if first - 1 != outer {
      sides.lines_nest(contours, outer, first - 1, lines[inner].points[1])
    }
  }
}

pub proof fn none_within_each_other(contours: Contours) {
  spec lines = contours.lines
  claim every a in 0..lines.size {
    every b in 0..lines.size { not (is_within(lines, a, b) and is_within(lines, b, a)) }
  }

  prove every a in 0..lines.size {
    every b in 0..lines.size { not (is_within(lines, a, b) and is_within(lines, b, a)) }
  } by {
    if a != b { sides.lines_nest(contours, a, b, lines[a].points[1]) }
  }
}

// The innermost line that a point is beyond tells its side of the others, apart from one that the
// point is on.
proof fn innermost_settles_the_rest(contours: Contours, point: Point, innermost: Size, own: Int) {
  spec lines = contours.lines

  require innermost < lines.size and is_beyond(point, lines[innermost])
  require every other in 0..lines.size {
    if other != own and is_beyond(point, lines[other]) { not is_within(lines, other, innermost) }
  }

  claim every other in 0..lines.size {
    other == own or is_beyond(point, lines[other]) == is_zone_beyond(lines, innermost + 1, other)
  }

  prove every other in 0..lines.size {
    other == own or is_beyond(point, lines[other]) == is_zone_beyond(lines, innermost + 1, other)
  } by {
    if other != innermost { sides.lines_nest(contours, innermost, other, point) }
  }
}
