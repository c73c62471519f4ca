// Taking new measurements into a survey, in place of the old ones of the same things.
import ./spots { Spot }
import ./survey { Survey }
import ./walls { Wall }

pub data Measured { spots: List<Spot>, walls: List<Wall> }

// A spot is known by its place, and a wall by its name. The result may be over a survey's limits.
pub fn Measured.applied_to(self, survey: Survey) -> Survey {
  Survey {
    ..survey,
    spots: renewed(survey.spots, @spots, spot => spot.at),
    walls: renewed(survey.walls, @walls, wall => wall.name),
  }
}

// The fresh measurements of a subject replace all the earlier ones. They take those ones' turns in
// the list, since its order settles which wall is named in a tie.
fn renewed<T: Equal + Copy, K: Equal>(earlier: [T], fresh: [T], subject: fn(T) -> K) -> List<T> {
  var kept = List<T>(), waiting = fresh.list()
  for item in earlier {
    if not fresh.any(it => subject(it) == subject(item)) {
      kept.push(item)
      continue
    }

    // Its own copy comes first, so that a file with nothing new leaves even the order alone.
    successor =
      waiting.find(item) else waiting.find_where(it => subject(it) == subject(item)) else continue
    kept.push(waiting.remove(successor))
  }

  kept + waiting
}
