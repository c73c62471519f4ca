// A contour has two sides: the one with the open sea, and the one beyond it.
import ./contours { Contour, Contours }
import ./segment { Segment, are_apart }
import ./sheet { Point }

part proofs/depths
part proofs/walks
part proofs/columns

// Whether a line lies between a point and the open sea.
pub fn is_beyond(point: Point, contour: Contour) -> Bool { is_cut_off(point, contour.segments()) }

// Lines don't cross, so any one point tells whether a whole line is beyond another.
pub fn lies_beyond(line: Contour, other: Contour) -> Bool { is_beyond(line.points[1], other) }

// Walks straight down to the sea, and counts the crossings.
pub fn is_cut_off(point: Point, segments: [Segment]) -> Bool {
  segments.count(segment => spans(segment, point.x) and passes_below(segment, point)) % 2 == 1
}

// A segment has its left end and not its right, so a corner is never counted twice.
pub fn spans(segment: Segment, x: sheet.X) -> Bool { (segment.from.x <= x) != (segment.to.x <= x) }

fn passes_below(segment: Segment, point: Point) -> Bool {
  side = segment.side_of(point)
  if segment.from.x < segment.to.x { side < 0 } else { side > 0 }
}

// Whether a straight walk neither crosses nor touches a contour.
pub spec fn misses(walk: Segment, contour: Contour) -> Bool {
  every i in 0..contour.segment_count() { are_apart(walk, contour.segment(i)) }
}

// The open sea is beyond no line.
pub proof fn the_sea_is_on_the_near_side(point: Point, contour: Contour) {
  require point.y > sheet.sea_limit
  claim not is_beyond(point, contour)

  cut_off_by_depth(point, contour.segments())
  prove every s in contour.segments() { not crosses_below(s, point.x, depth_of(point)) } by {
    if spans(s, point.x) { depth_is_between_the_ends(s, point.x) }
  }
}

// Nobody gets to a line's other side without meeting it, whichever way they walk. The right edge is
// left out, since no segment spans it. No spot, house or cell's center is there.
pub proof fn a_walk_keeps_its_side(walk: Segment, contour: Contour) {
  require misses(walk, contour) and walk.from.x < sheet.width and walk.to.x < sheet.width
  claim is_beyond(walk.from, contour) == is_beyond(walk.to, contour)

  if run(walk) == 0 {
    one_side_when_upright(walk, contour)
  } else {
    one_side_all_along(walk, contour, right(walk).x)
    cut_off_by_depth(right(walk), contour.segments())
  }
}

// A walk due north or south that cuts through one segment, and misses the rest, changes sides.
pub proof fn a_crossing_changes_sides(walk: Segment, contour: Contour, crossed: Size) {
  require walk.from.x == walk.to.x and crossed < contour.segment_count()

  spec cut = contour.segment(crossed)

  require min(cut.from.x, cut.to.x) < walk.from.x < max(cut.from.x, cut.to.x)
  require cut.side_of(walk.from) < 0 < cut.side_of(walk.to)
  require every i in 0..contour.segment_count() {
    i == crossed or are_apart(walk, contour.segment(i))
  }

  claim is_beyond(walk.from, contour) != is_beyond(walk.to, contour)

  spec (x, segments) = (walk.from.x, contour.segments())
  cut_off_by_depth(walk.from, segments)
  cut_off_by_depth(walk.to, segments)
  depth_against_a_point(cut, walk.from)
  depth_against_a_point(cut, walk.to)
  prove every i, s in segments {
    i == crossed
      or crosses_below(s, x, depth_of(walk.from)) == crosses_below(s, x, depth_of(walk.to))
  } by {
    if i != crossed and spans(s, x) { an_upright_is_to_one_side(walk, s) }
  }

  count_differs_at(
    segments,
    crossed,
    s => crosses_below(s, x, depth_of(walk.from)),
    s => crosses_below(s, x, depth_of(walk.to)),
  )
}

// So it doesn't matter which of a line's corners `lies_beyond` asks about.
pub proof fn a_line_keeps_its_side(contours: Contours, line: Size, other: Size, corner: Size) {
  require line < contours.lines.size and other < contours.lines.size and line != other

  spec (a, b) = (contours.lines[line], contours.lines[other])

  require corner < a.points.size and a.points[corner].x < sheet.width

  claim is_beyond(a.points[corner], b) == lies_beyond(a, b)

  a_maps_lines_never_meet(contours, line, other)
  every_corner_is_on_one_side(a, b, corner)
}

// What's beyond one line of a map is all beyond another, or has the other beyond it, or is apart.
pub proof fn lines_nest(contours: Contours, first: Size, second: Size, point: Point) {
  require first < contours.lines.size and second < contours.lines.size and first != second

  spec (a, b) = (contours.lines[first], contours.lines[second])
  claim if is_beyond(point, a) and lies_beyond(a, b) { is_beyond(point, b) }
  claim if is_beyond(point, a) and is_beyond(point, b) { lies_beyond(a, b) or lies_beyond(b, a) }
  claim not (lies_beyond(a, b) and lies_beyond(b, a))

  a_maps_lines_never_meet(contours, first, second)
  cut_off_by_depth(point, a.segments())
  nested_in_a_column(a, b, point.x, depth_of(point))
  nested_in_a_column(a, b, a.points[1].x, depth_of(a.points[1]))
}
