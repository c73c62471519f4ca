// What walls do to a flood. These rules follow from the claims on Barriers and on Flood.
import ./barriers { Barriers, is_piece_of, line_between }
import ./contours { Contour }
import ./crossings { Crossing, Piece, Share, is_within_reach, meetings }
import ./flood { Flood }
import ./grid { Cell, center_of, is_open_sea, share_a_side }
import ./segment { Segment }
import ./sheet { Height }
import ./sides { is_beyond }
import ./walls { Wall }

// Whether the crest at a place is at least a centimeter above the sea, and so is every corner of
// that wall within 6 m.
spec fn holds_at(wall: Wall, piece: Piece, share: Share, sea_level: Height) -> Bool {
  piece.from.height * (share.whole - share.steps) + piece.to.height * share.steps
      >= (sea_level + 1) * share.whole
    and every corner in wall.corners {
      not is_within_reach(corner.at, piece.segment(), share) or corner.height > sea_level
    }
}

spec fn is_held_back(walls: [Wall], line: Segment, sea_level: Height) -> Bool {
  any piece: Piece {
    is_piece_of(walls, piece) and any share in meetings(piece.segment(), line) {
      holds_at(walls[piece.wall], piece, share, sea_level)
    }
  }
}

// No water passes a wall early, and none is held back late or where there's no wall.
pub proof fn water_passes_just_when_no_wall_holds(
  barriers: Barriers,
  a: Cell,
  b: Cell,
  sea_level: Height,
) {
  require share_a_side(a, b)
  claim (barriers.height(a, b) > sea_level)
    == is_held_back(barriers.walls, line_between(a, b), sea_level)

  prove every crossing in barriers.between(a, b) {
    every share: Share {
      wall = barriers.walls[crossing.piece.wall]
      if crossing.fits(share, wall.corners) {
        (crossing.height > sea_level) == holds_at(wall, crossing.piece, share, sea_level)
      }
    }
  }
}

// A cell inside a closed wall stays dry until the sea reaches the lowest corner. `outline` is the
// wall as a ring, and a cell is inside if it's beyond that.
pub proof fn a_closed_wall_keeps_its_cells_dry(
  flood: Flood,
  position: Size,
  outline: Contour,
  cell: Cell,
) {
  require position < flood.barriers.walls.size

  spec wall = flood.barriers.walls[position]

  require outline.points == wall.corners.map(corner => corner.at)
  require is_beyond(center_of(cell), outline)

  claim flood.arrivals[cell].level >= wall.lowest_crest()

  decreases max(flood.arrivals[cell].turn, 0)

  spec from = flood.arrivals[cell].from
  if is_open_sea(cell) {
    sides.the_sea_is_on_the_near_side(center_of(cell), outline)
  } else if is_beyond(center_of(from), outline) {
    a_closed_wall_keeps_its_cells_dry(flood, position, outline, from)
  } else {
    spec line = line_between(from, cell)
    if sides.misses(line, outline) { sides.a_walk_keeps_its_side(line, outline) }
    prove every i in 0..outline.segment_count() {
      segment.are_apart(line, outline.segment(i))
        or flood.barriers.height(from, cell) >= wall.lowest_crest()
    } by {
      no_crossing_is_below_the_lowest_corner(flood.barriers, position, i, from, cell)
    }
  }
}

proof fn no_crossing_is_below_the_lowest_corner(
  barriers: Barriers,
  position: Size,
  index: Size,
  a: Cell,
  b: Cell,
) {
  require position < barriers.walls.size and share_a_side(a, b)

  spec wall = barriers.walls[position]

  require index + 1 < wall.corners.size

  claim segment.are_apart(line_between(a, b), wall.segment(index))
    or barriers.height(a, b) >= wall.lowest_crest()

  spec piece = Piece { wall: position, from: wall.corners[index], to: wall.corners[index + 1] }
  if meetings(piece.segment(), line_between(a, b)).first() is some(share) {
    prove any crossing in barriers.between(a, b) {
      crossing.piece == piece and crossing.fits(share, wall.corners)
    }
  }
}

// Whether a wall has another's places, and no corner that's lower.
spec fn is_no_lower(wall: Wall, other: Wall) -> Bool {
  wall.corners.size == other.corners.size and every i, corner in wall.corners {
    corner.at == other.corners[i].at and corner.height >= other.corners[i].height
  }
}

// Whether each wall is still there, as high as it was or higher. There may be new ones too.
spec fn keeps_every_wall(after: [Wall], before: [Wall]) -> Bool {
  every wall in before {
    any kept in after { is_no_lower(kept, wall) }
  }
}

// Adding or raising walls never floods any cell sooner.
pub proof fn more_wall_floods_no_cell_sooner(before: Flood, after: Flood, cell: Cell) {
  require after.ground == before.ground
    and keeps_every_wall(after.barriers.walls, before.barriers.walls)
  claim after.arrivals[cell].level >= before.arrivals[cell].level
  decreases max(after.arrivals[cell].turn, 0)

  spec from = after.arrivals[cell].from
  if not is_open_sea(cell) {
    more_wall_floods_no_cell_sooner(before, after, from)
    spec level = after.barriers.height(from, cell)
    water_passes_just_when_no_wall_holds(before.barriers, from, cell, level)
    water_passes_just_when_no_wall_holds(after.barriers, from, cell, level)
    what_held_still_holds(
      before.barriers.walls,
      after.barriers.walls,
      line_between(from, cell),
      level,
    )
  }
}

proof fn what_held_still_holds(before: [Wall], after: [Wall], line: Segment, sea_level: Height) {
  require keeps_every_wall(after, before) and crossings.runs_with_the_grid(line)
  claim if is_held_back(before, line, sea_level) { is_held_back(after, line, sea_level) }

  prove every piece: Piece {
    every position, kept in after {
      if is_piece_of(before, piece) and is_no_lower(kept, before[piece.wall]) {
        every share in meetings(piece.segment(), line) {
          if holds_at(before[piece.wall], piece, share, sea_level) {
            is_held_back(after, line, sea_level)
          }
        }
      }
    }
  } by {
    a_raised_piece_holds(before[piece.wall], after, position, piece, line, sea_level)
  }
}

proof fn a_raised_piece_holds(
  wall: Wall,
  after: [Wall],
  position: Size,
  piece: Piece,
  line: Segment,
  sea_level: Height,
) {
  require position < after.size
    and is_no_lower(after[position], wall)
    and crossings.runs_with_the_grid(line)
  claim every i in 1..wall.corners.size {
    if piece.from == wall.corners[i - 1] and piece.to == wall.corners[i] {
      every share in meetings(piece.segment(), line) {
        if holds_at(wall, piece, share, sea_level) { is_held_back(after, line, sea_level) }
      }
    }
  }

  spec kept = after[position]
  prove every i in 1..wall.corners.size {
    if piece.from == wall.corners[i - 1] and piece.to == wall.corners[i] {
      every share in meetings(piece.segment(), line) {
        if holds_at(wall, piece, share, sea_level) { is_held_back(after, line, sea_level) }
      }
    }
  } by {
    spec raised = Piece { wall: position, from: kept.corners[i - 1], to: kept.corners[i] }
    prove every share in meetings(piece.segment(), line) {
      if holds_at(wall, piece, share, sea_level) { holds_at(kept, raised, share, sea_level) }
    }
  }
}
