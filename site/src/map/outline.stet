// Traces smooth outlines round parts of the grid, by marching squares.
import ../rules/barriers { Barriers }
import ../rules/crossings
import ../rules/grid { Cell, cell_count, cell_meters, columns, rows }
import ../rules/segment { are_apart }
import ../rules/sheet { Height }
import ../rules/vector { Vector }

// The grid gets a frame of cells that are outside everything, so that each outline closes.
const framed_columns = columns + 2
const framed_rows = rows + 2

// An outline passes between a cell that's inside and one beside it that's outside.
data Crossing { inside: Int, outside: Int }

// The rings round the cells whose value is above zero. As with the water, cells that meet only at
// a corner aren't joined. Where a ring passes between cells that a wall above the sea parts, it
// runs along that wall.
pub fn around(
  values: [F64],
  barriers: Barriers = Barriers(),
  sea_level: Height = 0,
) -> List<List<Vector>> {
  require values.size == cell_count

  var framed = List.filled(framed_columns * framed_rows, 0.0)
  for cell, value in values {
    framed[(cell / columns + 1) * framed_columns + cell % columns + 1] = value
  }

  var links = links_in(framed), rings = List<List<Vector>>()
  for start in links.keys() {
    var ring = List<Vector>(), crossing = start
    while links.swap_remove(crossing) is some(next) {
      if wall_at(crossing, barriers, sea_level) is some(wall) {
        ring.push(wall.at.in_meters())
        if wall_at(next, barriers, sea_level) is some(after)
            and turn_between(wall, after) is some(turn) {
          ring.push(turn)
        }
      } else {
        ring.push(place_of(crossing, framed))
      }

      crossing = next
    }

    if ring.first() is some(first) { rings.push(ring + [first]) }
  }

  rings
}

// Going clockwise round each square of four cells, this links each way in to the next way out.
fn links_in(framed: [F64]) -> Map<Crossing, Crossing> {
  var links = Map<Crossing, Crossing>()
  for top_left in 0..framed.size - framed_columns - 1 {
    below = top_left + framed_columns
    corners = [top_left, top_left + 1, below + 1, below]
    for side in 0..4 {
      if framed[corners[side]] > 0.0 or framed[corners[(side + 1) % 4]] <= 0.0 { continue }
      var last = side + 1
      while framed[corners[(last + 1) % 4]] > 0.0 { last += 1 }
      way_in = Crossing { inside: corners[(side + 1) % 4], outside: corners[side] }
      links[way_in] = Crossing { inside: corners[last % 4], outside: corners[(last + 1) % 4] }
    }
  }

  links
}

// This is where the value would be zero, if it changed evenly from one cell to the other.
fn place_of(crossing: Crossing, framed: [F64]) -> Vector {
  (inside, outside) = (framed[crossing.inside], framed[crossing.outside])
  center_of(crossing.inside).toward(center_of(crossing.outside), inside / (inside - outside))
}

fn center_of(framed_cell: Int) -> Vector {
  corner = Vector { x: F64(framed_cell % framed_columns), y: F64(framed_cell / framed_columns) }
  (corner - 0.5) * cell_meters
}

// Of the walls that hold there, it's the nearest to the cell that's inside.
fn wall_at(crossing: Crossing, barriers: Barriers, sea_level: Height) -> crossings.Crossing? {
  if barriers.walls.is_empty() { return none }
  (inside, outside) = (try unframed(crossing.inside), try unframed(crossing.outside))
  holding = barriers.between(inside, outside).filter(it => it.height > sea_level)
  holding.min_by(it => it.at.squared_distance_to(grid.center_of(inside)))
}

fn unframed(framed_cell: Int) -> Cell? {
  (column, row) = (framed_cell % framed_columns - 1, framed_cell / framed_columns - 1)
  if 0 <= column < columns { Cell.of(row * columns + column) } else { none }
}

// Where the walls at two crossings meet, if that's close by. A straight line would cut that corner.
fn turn_between(first: crossings.Crossing, second: crossings.Crossing) -> Vector? {
  (a, b) = (first.piece.segment(), second.piece.segment())
  (before, after) = (b.side_of(a.from), b.side_of(a.to))
  if before == after or are_apart(a, b) { return none }
  turn = a.from.in_meters().toward(a.to.in_meters(), F64(before) / F64(before - after))
  if turn.distance_to(first.at.in_meters()) < 3.0 * cell_meters { turn } else { none }
}
