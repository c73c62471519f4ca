// What a survey's walls put in the water's way, between each cell and the next.
import ./crossings {
  Crossing, Piece, Share, is_on, is_within_reach, meetings, notch_reach, runs_with_the_grid,
}
import ./grid { Cell, cell_count, columns, rows, share_a_side }
import ./segment { Segment, are_apart }
import ./sheet { Height, Point }
import ./walls { Corner, Wall }

part proofs/barriers

const whole_sheet = Segment {
  from: Point { x: 0, y: 0 },
  to: Point { x: sheet.width, y: sheet.depth },
}

pub spec fn is_piece_of(walls: [Wall], piece: Piece) -> Bool {
  piece.wall < walls.size and any i in 1..walls[piece.wall].corners.size {
    piece.from == walls[piece.wall].corners[i - 1] and piece.to == walls[piece.wall].corners[i]
  }
}

// Whether a crossing is at a place where one of these walls meets a line, and has its height there.
pub spec fn is_crossing(walls: [Wall], line: Segment, crossing: Crossing) -> Bool {
  is_piece_of(walls, crossing.piece) and any share in meetings(crossing.piece.segment(), line) {
    crossing.fits(share, walls[crossing.piece.wall].corners)
  }
}

// Whether each of these is a real crossing of a line, and none is left out.
pub spec fn are_crossings(walls: [Wall], line: Segment, found: [Crossing]) -> Bool {
  (every crossing in found { is_crossing(walls, line, crossing) }) and every piece: Piece {
    if is_piece_of(walls, piece) { has_crossings_of(piece, walls[piece.wall], line, found) }
  }
}

pub spec fn has_crossings_of(piece: Piece, wall: Wall, line: Segment, found: [Crossing]) -> Bool {
  every share in meetings(piece.segment(), line) {
    any crossing in found {
      crossing.piece == piece and crossing.fits(share, wall.corners)
    }
  }
}

// Each cell has the crossings on its ways east and south. With no walls, both lists are empty.
pub type Barriers {
  pub readonly walls: List<Wall>,
  eastward: List<List<Crossing>>,
  southward: List<List<Crossing>>,
}
  claim @eastward.size == @southward.size == if @walls.is_empty() { 0 } else { cell_count }
  claim every cell, found in @eastward {
    cell % columns == columns - 1 or are_crossings(@walls, line_between(cell, cell + 1), found)
  }

  claim every cell, found in @southward {
    grid.is_open_sea(cell) or are_crossings(@walls, line_between(cell, cell + columns), found)
  }

pub fn Barriers.new() -> Barriers { Barriers { walls: [], eastward: [], southward: [] } }

pub fn Barriers.of(walls: [Wall]) -> Barriers {
  claim result.walls == walls

  if walls.is_empty() { return Barriers() }
  all = Nearby.of(walls)
  by_row =
    List.filled_by(rows, row => all.near(line_between(row * columns, (row + 1) * columns - 1)))
  by_column =
    List.filled_by(columns, column => all.near(line_between(column, cell_count - columns + column)))
  eastward = List.filled_by(cell_count, cell => {
    if cell % columns == columns - 1 { return [] }
    by_row[cell / columns].crossings_on(line_between(cell, cell + 1))
  })

  southward = List.filled_by(cell_count, cell => {
    if grid.is_open_sea(cell) { return [] }
    by_column[cell % columns].crossings_on(line_between(cell, cell + columns))
  })

  Barriers { walls, eastward, southward }
}

// The straight line between the middles of two cells. It's the same whichever is given first.
pub fn line_between(a: Cell, b: Cell) -> Segment {
  Segment { from: grid.center_of(min(a, b)), to: grid.center_of(max(a, b)) }
}

// The crossings between two cells that are side by side.
pub fn Barriers.between(self, a: Cell, b: Cell) -> [Crossing] {
  claim if share_a_side(a, b) { are_crossings(@walls, line_between(a, b), result) }

  if @walls.is_empty() { return [] }
  if (a - b).abs() == 1 { @eastward[min(a, b)] } else { @southward[min(a, b)] }
}

// The level at which water gets over all the walls between two cells that are side by side.
pub fn Barriers.height(self, a: Cell, b: Cell) -> Height {
  claim every crossing in @between(a, b) { crossing.height <= result }
  claim result == sheet.lowest or any crossing in @between(a, b) { crossing.height == result }

  var height: Height = sheet.lowest
  for crossing in @between(a, b) { height = max(height, crossing.height) }
  height
}

pub proof fn walls_hold_both_ways(barriers: Barriers, a: Cell, b: Cell) {
  claim barriers.height(a, b) == barriers.height(b, a)
}

// The pieces and the corners that can matter in some area, which is given by its diagonal.
// Narrowing them down to a row or a column first saves trying every one of them at every cell.
type Nearby { walls: [Wall], area: Segment, pieces: List<Piece>, corners: List<List<Corner>> }
  claim every piece: Piece {
    @pieces.has(piece) == (is_piece_of(@walls, piece) and are_boxes_near(@area, piece.segment(), 0))
  }

  claim @corners.size == @walls.size
    and every i, wall in @walls { are_those_near(@area, wall.corners, @corners[i]) }

fn Nearby.of(walls: [Wall]) -> Nearby {
  claim result.walls == walls and result.area == whole_sheet

  var pieces = List<Piece>()
  for position, wall in walls { pieces.extend(pieces_of(wall, position)) }

  Nearby { walls, area: whole_sheet, pieces, corners: walls.map(wall => wall.corners) }
}

fn pieces_of(wall: Wall, position: Size) -> List<Piece> {
  claim every piece: Piece {
    result.has(piece)
      == (piece.wall == position and any i in 1..wall.corners.size {
        piece.from == wall.corners[i - 1] and piece.to == wall.corners[i]
      })
  }

  List.filled_by(wall.corners.size - 1, i => Piece {
    wall: position,
    from: wall.corners[i],
    to: wall.corners[i + 1],
  })
}

fn Nearby.near(self, area: Segment) -> Nearby {
  proved require is_within(area, @area)
  claim result.walls == @walls and result.area == area

  Nearby {
    walls: @walls,
    area,
    pieces: @pieces.filter(piece => are_boxes_near(area, piece.segment(), 0)),
    corners: @corners.map(corners => corners_near(area, corners)),
  }
}

fn corners_near(line: Segment, corners: [Corner]) -> List<Corner> {
  claim are_those_near(line, corners, result)

  corners.filter(it => is_near(line, it))
}

fn is_near(line: Segment, corner: Corner) -> Bool {
  are_boxes_near(line, Segment { from: corner.at, to: corner.at }, notch_reach)
}

fn are_boxes_near(line: Segment, other: Segment, margin: Int) -> Bool {
  line.from.x - margin <= max(other.from.x, other.to.x)
    and line.from.y - margin <= max(other.from.y, other.to.y)
    and min(other.from.x, other.to.x) <= line.to.x + margin
    and min(other.from.y, other.to.y) <= line.to.y + margin
}

fn Nearby.crossings_on(self, line: Segment) -> List<Crossing> {
  proved require is_within(line, @area) and runs_with_the_grid(line)
  claim are_crossings(@walls, line, result)

  met = @pieces.filter(piece => not are_apart(line, piece.segment()))
  if met.is_empty() { return [] }
  close_by = @corners.map(corners => corners_near(line, corners))
  var found = List<Crossing>()
  for i, piece in met {
    invariant every crossing in found { is_crossing(@walls, line, crossing) }
    invariant every done in met[..i] { has_crossings_of(done, @walls[done.wall], line, found) }

    found.extend(crossings_of(piece, @walls[piece.wall], line, close_by[piece.wall]))
  }

  found
}

fn crossings_of(piece: Piece, wall: Wall, line: Segment, close_by: [Corner]) -> List<Crossing> {
  proved require runs_with_the_grid(line) and are_those_near(line, wall.corners, close_by)
  claim has_crossings_of(piece, wall, line, result)
  claim every crossing in result {
    crossing.piece == piece
      and any share in meetings(piece.segment(), line) { crossing.fits(share, wall.corners) }
  }

  shares = meetings(piece.segment(), line)
  found = shares.map(share => Crossing.of(piece, share, close_by))
  prove every i, share in shares { found[i].fits(share, wall.corners) } by {
    far_corners_dont_count(found[i], share, line, wall.corners, close_by)
  }

  found
}
