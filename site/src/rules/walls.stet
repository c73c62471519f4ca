// Sea walls. A wall has no thickness and leaves the ground as it is, but it holds the water back.
import json { Json }
import ./segment { Segment, are_apart }
import ./sheet { Height, Point }
import ./spots { Place }
import ./vector { Vector }

// The grid can miss a wall that's under this many meters long, which is about a cell's diagonal.
pub const short_length = 6

// The height is the crest's, which runs evenly from each corner to the next.
pub data Corner { at: Place, height: Height }
pub Corner is Json

pub data Wall { name: Text, corners: List<Corner> }
  where flaw_in(corners) is none, "needs two or more corners, with no two in a row at one place"

pub Wall is Json

pub table Flaw | advice: Str {
  too_short    | "A wall can't have only one corner."
  stands_still | "Two corners in a row can't share a place."
}

fn flaw_in(corners: [Corner]) -> Flaw? {
  if corners.size < 2 { return :too_short }
  if any i in 1..corners.size { corners[i - 1].at == corners[i].at } { :stands_still } else { none }
}

pub fn Wall.through(take corners: List<Corner>, name: Str) -> Wall fails Flaw {
  if flaw_in(corners) is some(flaw) { fail flaw }
  Wall { name, corners }
}

pub fn Wall.segment(self, index: Size) -> Segment {
  require index + 1 < @corners.size

  Segment { from: @corners[index].at, to: @corners[index + 1].at }
}

// Whether a straight walk neither crosses nor touches the wall.
pub fn Wall.is_clear_of(self, walk: Segment) -> Bool {
  every i in 0..@corners.size - 1 { are_apart(walk, @segment(i)) }
}

pub fn Wall.in_meters(self) -> List<Vector> { @corners.map(corner => corner.at.in_meters()) }

// It's measured in the sheet's whole units, so that rounding can't make a wall of just 6 m short.
pub fn Wall.is_short(self) -> Bool {
  var length = 0.0
  for i in 1..@corners.size {
    length += F64(@corners[i - 1].at.squared_distance_to(@corners[i].at)).sqrt()
  }

  length < F64(short_length * sheet.per_meter)
}

pub fn Wall.lowest_crest(self) -> Height {
  claim every corner in @corners { result <= corner.height }
  claim any corner in @corners { result == corner.height }

  @corners.map(corner => corner.height).min() else panic("a wall has corners")
}

// The wall with other corners in place of those from `start` up to `end`.
pub fn Wall.spliced(self, start: Size, end: Size, others: [Corner]) -> Wall fails Flaw {
  Wall.through(@corners[..start] + others + @corners[end..], @name)
}

pub fn Wall.leveled(self, height: Height) -> Wall {
  Wall { name: @name, corners: @corners.map(corner => Corner { ..corner, height }) }
}

// The wall with a new corner before this one, on its crest and halfway from the one before that.
pub fn Wall.split_before(self, index: Size) -> Wall fails Flaw {
  (a, b) = (@corners[index - 1], @corners[index])
  at = Point { x: (a.at.x + b.at.x) / 2, y: (a.at.y + b.at.y) / 2 }
  @spliced(index, index, [Corner { at, height: (a.height + b.height).floor_div(2) }])
}
