// What a survey's walls put in the water's way, between each cell and the next.
import ./crossings { Crossing, Piece, meetings, notch_reach }
import ./grid { Cell, cell_count, columns, rows }
import ./segment { Segment, are_apart }
import ./sheet { Height }
import ./walls { Corner, Wall }

// Each cell has two lists of crossings, for the ways east and south. With no walls there are none.
pub type Barriers { pub readonly walls: List<Wall>, crossings: List<List<Crossing>> }

pub fn Barriers.new() -> Barriers { Barriers { walls: [], crossings: [] } }

pub fn Barriers.of(walls: [Wall]) -> Barriers {
  if walls.is_empty() { return Barriers() }
  all = Nearby.of(walls)
  by_row =
    List.filled_by(rows, row => all.near(line_between(row * columns, (row + 1) * columns - 1)))
  by_column =
    List.filled_by(columns, column => all.near(line_between(column, cell_count - columns + column)))
  crossings = List.filled_by(2 * cell_count, way => {
    cell = way / 2
    if way % 2 == 0 {
      if cell % columns == columns - 1 { return [] }
      by_row[cell / columns].crossings_on(line_between(cell, cell + 1))
    } else {
      if grid.is_open_sea(cell) { return [] }
      by_column[cell % columns].crossings_on(line_between(cell, cell + columns))
    }
  })

  Barriers { walls, crossings }
}

// The straight line between the middles of two cells. It's the same whichever is given first.
pub fn line_between(a: Cell, b: Cell) -> Segment {
  Segment { from: grid.center_of(min(a, b)), to: grid.center_of(max(a, b)) }
}

// The crossings between two cells that are side by side.
pub fn Barriers.between(self, a: Cell, b: Cell) -> [Crossing] {
  if @crossings.is_empty() { return [] }
  @crossings[2 * min(a, b) + if (a - b).abs() == 1 { 0 } else { 1 }]
}

// The level at which water gets over all the walls between two cells that are side by side.
pub fn Barriers.height(self, a: Cell, b: Cell) -> Height {
  var height: Height = sheet.lowest
  for crossing in @between(a, b) { height = max(height, crossing.height) }
  height
}

// The pieces and the corners that can matter in some part of the sheet. Narrowing them down to a
// row or a column first saves trying every one of them at every cell.
data Nearby { pieces: List<Piece>, corners: List<List<Corner>> }

fn Nearby.of(walls: [Wall]) -> Nearby {
  var pieces = List<Piece>()
  for position, wall in walls {
    for i in 1..wall.corners.size {
      pieces.push(Piece { wall: position, from: wall.corners[i - 1], to: wall.corners[i] })
    }
  }

  Nearby { pieces, corners: walls.map(wall => wall.corners) }
}

fn Nearby.near(self, line: Segment) -> Nearby {
  Nearby {
    pieces: @pieces.filter(piece => are_boxes_near(line, piece.segment(), 0)),
    corners: @corners.map(corners => corners_near(line, corners)),
  }
}

fn corners_near(line: Segment, corners: [Corner]) -> List<Corner> {
  corners.filter(it => are_boxes_near(line, Segment { from: it.at, to: it.at }, notch_reach))
}

fn are_boxes_near(line: Segment, other: Segment, margin: Int) -> Bool {
  line.from.x - margin <= max(other.from.x, other.to.x)
    and line.from.y - margin <= max(other.from.y, other.to.y)
    and min(other.from.x, other.to.x) <= line.to.x + margin
    and min(other.from.y, other.to.y) <= line.to.y + margin
}

fn Nearby.crossings_on(self, line: Segment) -> List<Crossing> {
  met = @pieces.filter(piece => not are_apart(line, piece.segment()))
  if met.is_empty() { return [] }
  close_by = @corners.map(corners => corners_near(line, corners))
  var found = List<Crossing>()
  for piece in met {
    for share in meetings(piece.segment(), line) {
      found.push(Crossing.of(piece, share, close_by[piece.wall]))
    }
  }

  found
}
