// Finds the nearest point of some lines, without measuring to every one of their segments.
import ./vector { Vector }

const run_length = 10

// A few segments in a row, and a circle that holds them.
data Run { points: List<Vector>, center: Vector, radius: F64 }

pub type Finder { runs: List<Run> }

pub fn Finder.new(lines: [List<Vector>]) -> Finder {
  var runs = List<Run>()
  for line in lines {
    for start in 0..line.size - 1 by run_length {
      points = line[start..min(start + run_length + 1, line.size)]
      center = points[points.size / 2]
      radius = points.map(point => point.distance_to(center)).max() else 0.0
      runs.push(Run { points, center, radius })
    }
  }

  Finder { runs }
}

// It's none if there are no lines. `guess` has to be a point of the lines, and the answer for a
// place nearby makes the search much quicker.
pub fn Finder.nearest_to(self, place: Vector, guess: Vector? = none) -> Vector? {
  var best = guess else (try @runs.first()).center
  var distance = best.distance_to(place)
  for run in @runs {
    if run.center.distance_to(place) - run.radius >= distance { continue }
    for i in 1..run.points.size {
      (from, to) = (run.points[i - 1], run.points[i])
      point = from.toward(to, share_nearest(from, to, place))
      if point.distance_to(place) < distance {
        (best, distance) = (point, point.distance_to(place))
      }
    }
  }

  best
}

// How far along a segment its nearest point is, from 0 to 1.
pub fn share_nearest(from: Vector, to: Vector, place: Vector) -> F64 {
  along = to - from
  square = along.dot(along)
  if square == 0.0 { 0.0 } else { ((place - from).dot(along) / square).clamp(0.0, 1.0) }
}
