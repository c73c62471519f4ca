// Taking new measurements into a survey, in place of the old ones of the same things.
import ./spots { Spot }
import ./survey { Survey }
import ./walls { Wall }

pub data Measured { spots: List<Spot>, walls: List<Wall> }

// A spot is known by its place, and a wall by its name. The result may be over a survey's limits.
pub fn Measured.applied_to(self, survey: Survey) -> Survey {
  Survey {
    ..survey,
    spots: renewed(survey.spots, @spots, spot => spot.at),
    walls: renewed(survey.walls, @walls, wall => wall.name),
  }
}

// The fresh measurements of a subject replace all the earlier ones. They take those ones' turns in
// the list, since its order settles which wall is named in a tie.
fn renewed<T: Equal + Copy, K: Equal>(earlier: [T], fresh: [T], subject: fn(T) -> K) -> List<T> {
  var kept = List<T>(), waiting = fresh.list()
  for item in earlier {
    if not covers(fresh, item, subject) {
      kept.push(item)
      continue
    }

    // Its own copy comes first, so that a file with nothing new leaves even the order alone.
    successor =
      waiting.find(item) else waiting.find_where(it => subject(it) == subject(item)) else continue
    kept.push(waiting.remove(successor))
  }

  kept + waiting
}

// How many of a file's measurements are of something new, and how many replace others. One that the
// survey has already is neither, so any old ones that only it replaces are counted as removed.
pub data Tally { added: Int = 0, replacing: Int = 0, removed: Int = 0 }

pub data Changes { spots: Tally, walls: Tally }

pub fn Measured.changes_to(self, survey: Survey) -> Changes {
  Changes {
    spots: tally(survey.spots, @spots, spot => spot.at),
    walls: tally(survey.walls, @walls, wall => wall.name),
  }
}

fn tally<T: Equal + Copy, K: Equal>(earlier: [T], fresh: [T], subject: fn(T) -> K) -> Tally {
  unseen = fresh.filter(item => not earlier.has(item))
  replacing = unseen.count(item => covers(earlier, item, subject))
  removed = earlier.count(item => {
    covers(fresh, item, subject) and not fresh.has(item) and not covers(unseen, item, subject)
  })

  Tally { added: unseen.size - replacing, replacing, removed }
}

// Whether any of these is a measurement of the same thing as the item.
fn covers<T, K: Equal>(measurements: [T], item: T, subject: fn(T) -> K) -> Bool {
  measurements.any(it => subject(it) == subject(item))
}
