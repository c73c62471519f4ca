// Dragging a contour. The line bends smoothly round the place where it's held, and pushes along any
// lines that are in its way. Each result is worked out from the lines as they were when it was
// grabbed, so dragging back undoes it. The shapes are only proposed, and are then checked.
import ./contours { Contour, Contours }
import ./nesting
import ./polyline
import ./sides { lies_beyond }
import ./strand { Strand }
import ./vector { Vector }
import ./zones { Zones }

// A drag that's refused is cut back by this many halvings.
const retries = 4

// Lines that push each other in turn are given up on after this many pushes for each.
const pushes_per_line = 2

pub type Bend {
  pub readonly original: Contours,
  strands: List<Strand>,
  held: Size,
  pulls: List<F64>,
}

// Takes hold of a line at its nearest point. `reach` is how far the bend spreads each way.
pub fn Bend.grab(contours: Contours, line: Size, near: Vector, reach: F64) -> Bend {
  claim result.original == contours

  strands = contours.lines.map(contour => Strand.of(contour))
  pulls = strands[line].pulls_around(strands[line].nearest_to(near), reach)
  Bend { original: contours, strands, held: line, pulls }
}

pub data Pulled { contours: Contours, offset: Vector }

// Whether each line has kept its height, and its side of every other line.
pub spec fn is_reshaping(before: [Contour], after: [Contour]) -> Bool {
  after.size == before.size and every i in 0..before.size {
    after[i].height == before[i].height and every j in 0..before.size {
      i == j or lies_beyond(after[i], after[j]) == lies_beyond(before[i], before[j])
    }
  }
}

// Goes as much of the way as it can without any line meeting another, or ending up over it.
pub fn Bend.pull(self, offset: Vector) -> Pulled {
  claim is_reshaping(@original.lines, result.contours.lines)

  if @attempt(offset) is some(contours) { return Pulled { contours, offset } }
  var best = Pulled { contours: @original, offset: Vector {} }, step = offset
  for _ in 0..retries {
    step = step / 2.0
    further = best.offset + step
    if @attempt(further) is some(contours) { best = Pulled { contours, offset: further } }
  }

  best
}

fn Bend.attempt(self, offset: Vector) -> Contours? {
  claim if result is some(contours) { is_reshaping(@original.lines, contours.lines) }

  distance = offset.length()
  if distance == 0.0 { return @original }
  heading = offset / distance
  var lines = List<Contour>()
  for line, shifts in @shifts(heading, distance) {
    before = @original.lines[line]
    if shifts.all(shift => shift == 0.0) {
      lines.push(before)
    } else {
      lines.push(try polyline.to_contour(@strands[line].moved(heading, shifts), before.height))
    }
  }

  if only_reshapes(@original.lines, lines) { @original.changed_to(lines) } else { none }
}

// A small ring can slip between the points of a line without pushing them, and land clear of it.
fn only_reshapes(before: [Contour], after: [Contour]) -> Bool {
  claim result == is_reshaping(before, after)

  if after.size != before.size { return false }
  is_kept = List.filled_by(before.size, i => after[i] == before[i])
  every i in 0..before.size {
    after[i].height == before[i].height and every j in 0..before.size {
      i == j
        or (is_kept[i] and is_kept[j])
        or lies_beyond(after[i], after[j]) == lies_beyond(before[i], before[j])
    }
  }
}

// How far each point of each line moves. They all move the same way, like beads on parallel wires.
fn Bend.shifts(self, heading: Vector, distance: F64) -> List<List<F64>> {
  var shifts = @strands.map(strand => List.filled(strand.points.size, 0.0))
  shifts[@held] = @strands[@held].without_folds(heading, @pulls.map(pull => pull * distance))

  var pushers = Deque<Size>(), is_waiting = List.filled(@strands.size, false)
  pushers.push_back(@held)
  for _ in 0..@strands.size * pushes_per_line {
    pusher = pushers.pop_front() else break
    is_waiting[pusher] = false
    blade = @strands[pusher].blade(heading, shifts[pusher])
    for line, strand in @strands {
      if strand.give_way(blade, edit shifts[line]) and not is_waiting[line] {
        is_waiting[line] = true
        pushers.push_back(line)
      }
    }
  }

  shifts
}

// So no drag turns a hill into a hollow, or changes which side of any line is uphill.
pub proof fn reshaping_keeps_every_slope(before: Zones, after: Zones) {
  require is_reshaping(before.lines(), after.lines())
  claim every line in 0..before.lines().size {
    after.falls_beyond(line) == before.falls_beyond(line)
  }

  nesting.none_within_each_other(before.nesting.contours)
  prove every a in 0..before.lines().size {
    every b in 0..before.lines().size {
      nesting.is_within(before.lines(), a, b) == nesting.is_within(after.lines(), a, b)
    }
  }

  prove every line in 0..before.lines().size {
    after.nesting.outer_zones[line] == before.nesting.outer_zones[line]
  }

  prove every at, line in before.nesting.outermost_first {
    after.falls_beyond(line) == before.falls_beyond(line)
  } by {
    slopes_follow_from_the_sea(before, after, at)
  }
}

// Each line's slope follows from that of one that comes before it.
proof fn slopes_follow_from_the_sea(before: Zones, after: Zones, at: Size) {
  spec (order, outer_zones) = (before.nesting.outermost_first, before.nesting.outer_zones)

  require at < order.size and after.nesting.outer_zones == outer_zones
  require every i, line in before.lines() { after.lines()[i].height == line.height }

  claim after.falls_beyond(order[at]) == before.falls_beyond(order[at])

  decreases at

  spec outer = outer_zones[order[at]] - 1
  if outer >= 0 {
    prove nesting.is_within(before.lines(), order[at], outer) and order.has(outer)
    if order.find(outer) is some(earlier) { slopes_follow_from_the_sea(before, after, earlier) }
  }
}
