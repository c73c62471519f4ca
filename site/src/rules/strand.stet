// A contour that's been cut into short pieces, so that it can bend smoothly.
import math { pi }
import ./contours { Contour }
import ./polyline
import ./vector { Vector }

// These are all in meters. A pushed line keeps `clearance` ahead of the one that pushes it, and
// bends for `shoulder` to each side.
const spacing = 2.5
const clearance = 7.0
const shoulder = 32.0
const negligible = 0.3

// No point is further ahead or aside than the sheet's diagonal, whatever the heading.
const diagonal = 725.0
const lane_count = 580

// A corner is sharp if it turns by more than about 20°.
const sharp_cosine = 0.94
const softening_passes = 12

pub type Strand { pub readonly points: List<Vector>, along: List<F64>, is_ring: Bool }

pub fn Strand.of(contour: Contour) -> Strand {
  points = polyline.subdivided(contour.in_meters(), spacing)
  Strand { points, along: polyline.distances_along(points), is_ring: contour.is_ring() }
}

pub fn Strand.nearest_to(self, place: Vector) -> Size {
  var nearest = 0
  for i, point in @points {
    if point.distance_to(place) < @points[nearest].distance_to(place) { nearest = i }
  }

  nearest
}

// How strongly each point follows the one that's held, from 1 there to 0 at `reach` along the line.
pub fn Strand.pulls_around(self, held: Size, reach: F64) -> List<F64> {
  List.filled_by(@points.size, point => @pull_on(point, held, reach))
}

fn Strand.pull_on(self, point: Size, held: Size, reach: F64) -> F64 {
  length = @along[@along.size - 1]

  // On a small ring the two sides of the bend would meet in a kink.
  limit = if @is_ring { min(reach, length / 2.0) } else { reach }
  apart = (@along[point] - @along[held]).abs()
  shortest = if @is_ring { min(apart, length - apart) } else { apart }
  if shortest < limit { (1.0 + (pi * shortest / limit).cos()) / 2.0 } else { 0.0 }
}

// A point as it's seen along the heading of a drag, and how far it moves.
data Bead { ahead: F64, aside: F64, shift: F64 }

fn Bead.of(point: Vector, heading: Vector, shift: F64) -> Bead {
  Bead { ahead: point.dot(heading), aside: point.y * heading.x - point.x * heading.y, shift }
}

fn Strand.beads(self, heading: Vector, shifts: [F64]) -> List<Bead> {
  List.filled_by(@points.size, i => Bead.of(@points[i], heading, shifts[i]))
}

// The moving pieces of a line, which push what's in front of them. They're sorted into lanes that
// run along the heading, so that a point is only tried against the few in its own. They
// can only push a point that's between `back` and `front`.
pub type Blade { heading: Vector, lanes: List<List<(Bead, Bead)>>, back: F64, front: F64 }

fn lane_of(bead: Bead) -> Size {
  ((bead.aside + diagonal) / spacing).floor().to_int_clamped(0, lane_count - 1)
}

pub fn Strand.blade(self, heading: Vector, shifts: [F64]) -> Blade {
  beads = @beads(heading, shifts)
  var lanes = List.filled(lane_count, List<(Bead, Bead)>()), back = diagonal, front = -diagonal
  for i in 1..beads.size {
    (from, to) = (beads[i - 1], beads[i])
    if from.shift + to.shift <= 0.0 { continue }
    back = min(back, min(from.ahead, to.ahead))
    front = max(front, max(from.ahead + from.shift, to.ahead + to.shift) + clearance)
    for lane in min(lane_of(from), lane_of(to))..=max(lane_of(from), lane_of(to)) {
      lanes[lane].push((from, to))
    }
  }

  Blade { heading, lanes, back, front }
}

// How far a point has to move to stay in front of the blade.
fn Blade.push_on(self, bead: Bead) -> F64 {
  var push = 0.0
  for (from, to) in @lanes[lane_of(bead)] {
    if (from.aside <= bead.aside) == (to.aside <= bead.aside) { continue }
    share = (bead.aside - from.aside) / (to.aside - from.aside)
    gap = bead.ahead - (from.ahead + (to.ahead - from.ahead) * share)
    shift = from.shift + (to.shift - from.shift) * share
    if gap > 0.01 { push = max(push, shift - max(gap - clearance, 0.0)) }
  }

  push
}

// Moves this line out of a blade's way, and returns whether it had to.
pub fn Strand.give_way(self, blade: Blade, edit shifts: List<F64>) -> Bool {
  var pushes = List<(Size, F64)>()
  for i, point in @points {
    if not blade.back < point.dot(blade.heading) < blade.front { continue }
    push = blade.push_on(Bead.of(point, blade.heading, shifts[i]))
    if push > shifts[i] + negligible { pushes.push((i, push)) }
  }

  if pushes.is_empty() { return false }
  for (pushed, push) in pushes { @spread(pushed, push, edit shifts) }
  shifts = @without_folds(blade.heading, shifts)
  true
}

// A point that's pushed takes the line to each side along, as far as its shoulders.
fn Strand.spread(self, pushed: Size, push: F64, edit shifts: List<F64>) {
  for direction in [-1, 1] {
    for steps in 0..@points.size {
      point = (pushed + direction * steps).floor_mod(@points.size)
      pull = @pull_on(point, pushed, shoulder)
      if pull == 0.0 { break }
      shifts[point] = max(shifts[point], push * pull)
    }
  }
}

// Where a line runs the same way as the drag, a point could overtake the next and leave a spike.
// This has it carry the next one along instead.
pub fn Strand.without_folds(self, heading: Vector, shifts: [F64]) -> List<F64> {
  var beads = @beads(heading, shifts)
  last = beads.size - 1
  for _ in 0..2 {
    for i in 0..last { carry(edit beads, i, i + 1) }
    for i in reverse 0..last { carry(edit beads, i + 1, i) }
    if @is_ring {
      beads[0].shift = max(beads[0].shift, beads[last].shift)
      beads[last].shift = beads[0].shift
    }
  }

  beads.map(bead => bead.shift)
}

fn carry(edit beads: List<Bead>, from: Size, to: Size) {
  gap = beads[to].ahead - beads[from].ahead
  if gap <= 0.0 { return }
  aside = beads[to].aside - beads[from].aside
  slack = 0.6 * gap + 2.0 * aside * aside / gap
  beads[to].shift = max(beads[to].shift, beads[from].shift - slack)
}

pub fn Strand.moved(self, heading: Vector, shifts: [F64]) -> List<Vector> {
  var points = List.filled_by(@points.size, i => @points[i] + heading * shifts[i])
  for _ in 0..softening_passes { soften(edit points, shifts) }
  if @is_ring { return points }
  for end in [0, points.size - 1] { points[end] = kept_on_edge(@points[end], points[end]) }
  polyline.without_overhang(points)
}

// Eases the sharp corners in the part of a line that has moved.
fn soften(edit points: List<Vector>, shifts: [F64]) {
  for i in 1..points.size - 1 {
    if shifts[i] < spacing { continue }
    (before, after) = (points[i] - points[i - 1], points[i + 1] - points[i])
    if before.dot(after) < sharp_cosine * before.length() * after.length() {
      points[i] = points[i].toward(points[i - 1].toward(points[i + 1], 0.5), 0.5)
    }
  }
}

// The end of a line slides along its edge of the sheet.
fn kept_on_edge(before: Vector, after: Vector) -> Vector {
  if before.x == 0.0 { return Vector { ..after, x: min(after.x, 0.0) } }
  if before.y == 0.0 { return Vector { ..after, y: min(after.y, 0.0) } }
  Vector { ..after, x: max(after.x, before.x) }
}
