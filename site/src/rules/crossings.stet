// Where a wall meets the line between the middles of two cells, and how high it counts as there.
// It's all in whole numbers, since a wall that only touches such a line holds the water back too.
import ./segment { Segment, are_apart }
import ./sheet { Height, Point }
import ./walls { Corner }

// A low corner counts for the crossings that are this near to it, in tenths of a meter.
pub const notch_reach = 60

// The stretch of a wall from one corner to the next. A wall is known by its position in the survey.
pub data Piece { wall: Size, from: Corner, to: Corner } where from.at != to.at

pub fn Piece.segment(self) -> Segment { Segment { from: @from.at, to: @to.at } }

// A place on a piece, as an exact share of the way along it.
pub data Share { steps: sheet.X, whole: sheet.X } where 0 < whole and steps <= whole

// How far a value is from `from` to `to`. One that's past an end gives that end.
fn Share.of(value: sheet.X, from: sheet.X, to: sheet.X) -> Share {
  nearest = value.clamp(min(from, to), max(from, to))
  Share { steps: (nearest - from).abs(), whole: (to - from).abs() }
}

// The value that's this share of the way from one to another, times `whole` so that it's exact.
pub fn Share.blend(self, from: Int, to: Int) -> Int { from * (@whole - @steps) + to * @steps }

// Whether a line runs due east or due south.
pub fn runs_with_the_grid(line: Segment) -> Bool {
  (line.from.y == line.to.y and line.from.x < line.to.x)
    or (line.from.x == line.to.x and line.from.y < line.to.y)
}

// Whether the place that's this share of the way along a piece is a point of such a line.
pub spec fn is_on(line: Segment, piece: Segment, share: Share) -> Bool {
  line.from.x * share.whole <= share.blend(piece.from.x, piece.to.x) <= line.to.x * share.whole
    and line.from.y * share.whole
      <= share.blend(piece.from.y, piece.to.y)
      <= line.to.y * share.whole
}

// Where a piece crosses or touches such a line. If it runs along that
// line, these are the ends of the stretch that they share.
pub fn meetings(piece: Segment, line: Segment) -> List<Share> {
  require piece.from != piece.to and runs_with_the_grid(line)
  claim result.is_empty() == are_apart(line, piece)
  claim every share in result { is_on(line, piece, share) }
  claim never panics

  if are_apart(line, piece) { return [] }
  (from, to) = (piece.from, piece.to)
  if line.from.y == line.to.y {
    if from.y != to.y { return [Share.of(line.from.y, from.y, to.y)] }
    [Share.of(line.from.x, from.x, to.x), Share.of(line.to.x, from.x, to.x)]
  } else {
    if from.x != to.x { return [Share.of(line.from.x, from.x, to.x)] }
    [Share.of(line.from.y, from.y, to.y), Share.of(line.to.y, from.y, to.y)]
  }
}

// It's rounded down to a centimeter.
pub fn Piece.crest_at(self, share: Share) -> Height {
  claim result * share.whole <= share.blend(@from.height, @to.height) < (result + 1) * share.whole
  claim min(@from.height, @to.height) <= result <= max(@from.height, @to.height)

  share.blend(@from.height, @to.height).floor_div(share.whole)
}

// It's rounded to the sheet's nearest point.
pub fn Piece.place_at(self, share: Share) -> Point {
  Point {
    x: (share.blend(@from.at.x, @to.at.x) + share.whole / 2) / share.whole,
    y: (share.blend(@from.at.y, @to.at.y) + share.whole / 2) / share.whole,
  }
}

pub fn is_within_reach(point: Point, piece: Segment, share: Share) -> Bool {
  across = share.blend(piece.from.x - point.x, piece.to.x - point.x)
  down = share.blend(piece.from.y - point.y, piece.to.y - point.y)
  reach = notch_reach * share.whole
  across * across + down * down <= reach * reach
}

// Water passes a crossing once it's at this height. It spills at the crossing's own place, unless
// a low corner counts instead.
pub data Crossing { piece: Piece, at: Point, height: Height, spills_at: Point }

// Whether a crossing is no higher than the crest there or any corner within reach, and has the
// height and the place of one of those.
pub spec fn Crossing.fits(self, share: Share, corners: [Corner]) -> Bool {
  segment = @piece.segment()
  is_on_the_crest = @height == @piece.crest_at(share) and @spills_at == @piece.place_at(share)
  is_at_a_corner = any corner in corners {
    is_within_reach(corner.at, segment, share)
      and @height == corner.height
      and @spills_at == corner.at
  }

  (is_on_the_crest or is_at_a_corner)
    and @height <= @piece.crest_at(share)
    and every corner in corners {
      not is_within_reach(corner.at, segment, share) or @height <= corner.height
    }
}

// `corners` are those of the piece's own wall, and may leave out any that are out of reach.
pub fn Crossing.of(piece: Piece, share: Share, corners: [Corner]) -> Crossing {
  claim result.piece == piece and result.fits(share, corners)

  at = piece.place_at(share)
  var lowest = Crossing { piece, at, height: piece.crest_at(share), spills_at: at }

  // A corner can be lower than the crest, and yet no lower than that is once it's rounded down.
  var least = share.blend(piece.from.height, piece.to.height)
  for i, corner in corners {
    invariant lowest.piece == piece and lowest.fits(share, corners[..i])
    invariant lowest.height * share.whole <= least < (lowest.height + 1) * share.whole

    if corner.height * share.whole < least and is_within_reach(corner.at, piece.segment(), share) {
      least = corner.height * share.whole
      lowest = Crossing { piece, at, height: corner.height, spills_at: corner.at }
    }
  }

  lowest
}
