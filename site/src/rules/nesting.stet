// The contours cut the sheet into zones. This works out which zone each point is in, and which one
// each line is reached from. Zone 0 reaches the open sea, and zone n + 1 lies just beyond line n.
import ./contours { Contour, Contours }
import ./grid { cell_count, center_of, columns }
import ./sheet { Point }
import ./sides { is_beyond, is_cut_off, lies_beyond, spans }

part proofs/nesting

// Whether one line lies beyond another.
pub spec fn is_within(lines: [Contour], inner: Int, outer: Int) -> Bool {
  0 <= inner < lines.size
    and 0 <= outer < lines.size
    and inner != outer
    and lies_beyond(lines[inner], lines[outer])
}

// A zone is beyond the line that it's entered over, and any line that that one is beyond.
pub spec fn is_zone_beyond(lines: [Contour], zone: Int, line: Int) -> Bool {
  zone == line + 1 or is_within(lines, zone - 1, line)
}

// A point is in the zone that's on its side of every line.
pub spec fn is_in_zone(lines: [Contour], point: Point, zone: Int) -> Bool {
  0 <= zone <= lines.size and every line in 0..lines.size {
    is_beyond(point, lines[line]) == is_zone_beyond(lines, zone, line)
  }
}

// Whether someone who comes from the sea is in this zone just before crossing the line.
pub spec fn is_reached_from(lines: [Contour], line: Int, zone: Int) -> Bool {
  0 <= zone <= lines.size and every other in 0..lines.size {
    is_within(lines, line, other) == is_zone_beyond(lines, zone, other)
  }
}

pub type Nesting {
  pub readonly contours: Contours,
  pub readonly outermost_first: List<Size>,
  pub readonly outer_zones: List<Size>,  // For each line, the zone on its sea's side.
}
  claim is_outermost_first(@contours.lines, @outermost_first)
  claim @outer_zones.size == @contours.lines.size
  claim every line, zone in @outer_zones { is_reached_from(@contours.lines, line, zone) }

pub fn Nesting.of(contours: Contours) -> Nesting {
  claim result.contours == contours

  lines = contours.lines
  around = List.filled_by(lines.size, line => lines_around(lines, line))
  prove every inner in 0..lines.size {
    every outer in 0..lines.size {
      if is_within(lines, inner, outer) { around[outer].size < around[inner].size }
    }
  } by {
    inner_lines_have_more_around(contours, inner, outer, lines.size)
  }

  var outer_zones = List<Size>()
  for line in 0..lines.size {
    invariant outer_zones.size == line
    invariant every done, zone in outer_zones { is_reached_from(lines, done, zone) }

    innermost = around[line].max_by(other => around[other].size)
    if innermost is some(outer) {
      prove is_within(lines, line, outer)
      prove every other in 0..lines.size {
        if is_within(lines, line, other) {
          around[line].has(other) and not is_within(lines, other, outer)
        }
      }

      proof innermost_settles_the_rest(contours, lines[line].points[1], outer, line)
      proof none_within_each_other(contours)
    }

    prove is_reached_from(lines, line, zone_beyond(innermost))
    outer_zones.push(zone_beyond(innermost))
  }

  outermost_first = positions(lines).sorted_by(line => around[line].size)
  Nesting { contours, outermost_first, outer_zones }
}

// The lines that lie between this one and the sea.
fn lines_around(lines: [Contour], line: Size) -> List<Size> {
  require line < lines.size
  claim every other: Size { result.has(other) == is_within(lines, line, other) }
  claim result.size == count_around(lines, line, lines.size)

  var found = List<Size>()
  for other in 0..lines.size {
    if other != line and lies_beyond(lines[line], lines[other]) { found.push(other) }
  }

  found
}

pub fn positions(lines: [Contour]) -> List<Size> { List.filled_by(lines.size, line => line) }
fn zone_beyond(line: Size?) -> Size { line.map(it => it + 1) else 0 }

pub fn Nesting.zone_at(self, point: Point) -> Size {
  claim is_in_zone(@contours.lines, point, result)

  innermost = @outermost_first.last_where(line => is_beyond(point, @contours.lines[line]))
  if innermost is some(line) {
    prove every other in 0..@contours.lines.size {
      if is_beyond(point, @contours.lines[other]) { not is_within(@contours.lines, other, line) }
    }

    proof innermost_settles_the_rest(@contours, point, line, -1)
  }

  zone_beyond(innermost)
}

// The zone of each cell's center. It's `zone_at` a column at a time, which is far quicker.
pub fn Nesting.of_every_cell(self) -> List<Size> {
  claim result.size == cell_count
  claim every cell, zone in result { zone == @zone_at(center_of(cell)) }

  var zones = List.filled(cell_count, Size(0))
  for at, line in @outermost_first {
    invariant every cell, zone in zones {
      zone == zone_beyond(
        @outermost_first[..at].last_where(it => is_beyond(center_of(cell), @contours.lines[it]))
      )
    }

    mark_beyond(edit zones, @contours.lines[line], line + 1)
  }

  zones
}

// Puts every cell that's beyond a line in a zone.
fn mark_beyond(edit zones: List<Size>, contour: Contour, zone: Size) {
  require zones.size == cell_count
  claim is_marked(zones, old zones, contour, zone, columns, 0)

  segments = contour.segments()
  for column in 0..columns {
    invariant is_marked(zones, old zones, contour, zone, column, 0)

    x = center_of(column).x
    over_column = segments.filter(segment => spans(segment, x))
    prove every cell in 0..cell_count {
      if cell % columns == column {
        is_cut_off(center_of(cell), over_column) == is_beyond(center_of(cell), contour)
      }
    }

    if over_column.is_empty() { continue }
    for row in 0..grid.rows {
      invariant is_marked(zones, old zones, contour, zone, column, row)

      cell = row * columns + column
      if is_cut_off(center_of(cell), over_column) { zones[cell] = zone }
    }
  }
}
