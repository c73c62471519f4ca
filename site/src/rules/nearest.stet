// Finds the nearest point of some lines, without measuring to every one of their segments.
import ./vector { Vector }

const run_length = 10

// A segment, whose heading has a length of 1.
data Piece { from: Vector, heading: Vector, length: F64 }

fn Piece.between(from: Vector, to: Vector) -> Piece {
  length = from.distance_to(to)
  Piece { from, heading: if length > 0.0 { (to - from) / length } else { Vector {} }, length }
}

// A few segments in a row, and a circle that holds them.
data Run { pieces: List<Piece>, center: Vector, radius: F64 }

pub type Finder { runs: List<Run> }

pub fn Finder.new(lines: [List<Vector>]) -> Finder {
  var runs = List<Run>()
  for line in lines {
    for start in 0..line.size - 1 by run_length {
      points = line[start..min(start + run_length + 1, line.size)]
      center = points[points.size / 2]
      radius = points.map(point => point.distance_to(center)).max() else 0.0
      pieces = List.filled_by(points.size - 1, i => Piece.between(points[i], points[i + 1]))
      runs.push(Run { pieces, center, radius })
    }
  }

  Finder { runs }
}

// It's none if there are no lines. `guess` has to be a point of the lines, and the answer for a
// place nearby makes the search much quicker.
pub fn Finder.nearest_to(self, place: Vector, guess: Vector? = none) -> Vector? {
  var best = guess else (try @runs.first()).center
  var distance = best.distance_to(place)
  for run in @runs {
    within = distance + run.radius
    if square(run.center.x - place.x) + square(run.center.y - place.y) >= square(within) {
      continue
    }

    for piece in run.pieces {
      // This runs for every cell of the grid, so it makes no vector until it has found a better
      // one.
      (across, down) = (place.x - piece.from.x, place.y - piece.from.y)
      along = (across * piece.heading.x + down * piece.heading.y).clamp(0.0, piece.length)
      squared = square(across - piece.heading.x * along) + square(down - piece.heading.y * along)
      if squared < square(distance) {
        (best, distance) = (piece.from + piece.heading * along, squared.sqrt())
      }
    }
  }

  best
}

fn square(number: F64) -> F64 { number * number }
