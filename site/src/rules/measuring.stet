// Taking new measurements into a survey, in place of the old ones of the same things.
import ./spots { Place, Spot }
import ./survey { Survey }
import ./walls { Wall }

// The spots and walls that one CSV gives.
pub data Measurements { spots: List<Spot>, walls: List<Wall> }

spec fn Measurements.has_spot_at(self, place: Place) -> Bool {
  any it in @spots { it.at == place }
}

spec fn Measurements.has_wall_named(self, name: Str) -> Bool {
  any it in @walls { it.name == name }
}

// A spot is known by its place, and a wall by its name. The result may be over a survey's limits.
pub fn Measurements.applied_to(self, survey: Survey) -> Survey {
  // Whatever is measured, the survey then has just as often as it's given here.
  claim every spot: Spot {
    if @has_spot_at(spot.at) { result.spots.count_of(spot) == @spots.count_of(spot) }
  }

  claim every wall: Wall {
    if @has_wall_named(wall.name) { result.walls.count_of(wall) == @walls.count_of(wall) }
  }

  // All else stays as it was, and in its order.
  claim result == Survey { ..survey, spots: result.spots, walls: result.walls }
  claim result.spots.filter(it => not @has_spot_at(it.at))
    == survey.spots.filter(it => not @has_spot_at(it.at))
  claim result.walls.filter(it => not @has_wall_named(it.name))
    == survey.walls.filter(it => not @has_wall_named(it.name))

  Survey {
    ..survey,
    spots: renewed(survey.spots, @spots, spot => spot.at),
    walls: renewed(survey.walls, @walls, wall => wall.name),
  }
}

pub proof fn opening_a_file_again_changes_nothing(measurements: Measurements, survey: Survey) {
  claim measurements.applied_to(measurements.applied_to(survey)) == measurements.applied_to(survey)
}

// The spots and walls that the measurements would take out of a survey, with no exact copy staying.
pub data Losses { spots: List<Spot>, walls: List<Wall> }

pub fn Measurements.losses_in(self, survey: Survey) -> Losses? {
  spots = survey.spots.filter(spot => is_outdated(spot, @spots, it => it.at))
  walls = survey.walls.filter(wall => is_outdated(wall, @walls, it => it.name))
  if spots.is_empty() and walls.is_empty() { none } else { Losses { spots, walls } }
}

pub proof fn the_losses_are_just_what_goes(measurements: Measurements, survey: Survey) {
  spec (after, losses) = (measurements.applied_to(survey), measurements.losses_in(survey))
  spec lost = losses else Losses { spots: [], walls: [] }
  claim every spot: Spot {
    lost.spots.count_of(spot) == if after.spots.has(spot) { 0 } else { survey.spots.count_of(spot) }
  }

  claim every wall: Wall {
    lost.walls.count_of(wall) == if after.walls.has(wall) { 0 } else { survey.walls.count_of(wall) }
  }

  claim (losses is none) == (lost.spots.is_empty() and lost.walls.is_empty())
}

// The fresh measurements of a subject replace all the earlier ones. They take those ones' turns in
// the list, since its order settles which wall is named in a tie.
fn renewed<T: Equal + Copy, K: Equal>(earlier: [T], fresh: [T], subject: fn(T) -> K) -> List<T> {
  claim every item: T {
    if covers(fresh, item, subject) { result.count_of(item) == fresh.count_of(item) }
  }

  claim result.filter(it => not covers(fresh, it, subject))
    == earlier.filter(it => not covers(fresh, it, subject))
  claim every item in earlier { result.has(item) != is_outdated(item, fresh, subject) }
  spec has_all_already = every item: T {
    if covers(fresh, item, subject) { earlier.count_of(item) == fresh.count_of(item) }
  }

  claim if has_all_already { result == earlier }

  var kept = List<T>(), waiting = fresh.list()
  for at, item in earlier {
    invariant every it in waiting { covers(fresh, it, subject) }
    invariant every it: T {
      if covers(fresh, it, subject) {
        kept.count_of(it) + waiting.count_of(it) == fresh.count_of(it)
      }
    }

    invariant kept.filter(it => not covers(fresh, it, subject))
      == earlier[..at].filter(it => not covers(fresh, it, subject))
    invariant if has_all_already { kept == earlier[..at] }

    if not covers(fresh, item, subject) {
      kept.push(item)
      continue
    }

    // Its own copy comes first, so that if nothing is new, even the order stays.
    successor =
      waiting.find(item) else waiting.find_where(it => subject(it) == subject(item)) else continue
    kept.push(waiting.remove(successor))
  }

  prove if has_all_already and waiting.size > 0 { waiting.count_of(waiting[0]) == 0 }
  kept + waiting
}

// How many of the measurements are of something new, and how many replace others. One that the
// survey has already is neither, so any old ones that only it replaces are counted as removed.
pub data Tally { added: Int = 0, replacing: Int = 0, removed: Int = 0 }

pub data Changes { spots: Tally, walls: Tally }

pub fn Measurements.changes_to(self, survey: Survey) -> Changes {
  claim result.spots.added == @spots.count(it => not any had in survey.spots { had.at == it.at })
  claim result.spots.replacing == @spots.count(it => {
    not survey.spots.has(it) and any had in survey.spots { had.at == it.at }
  })

  claim result.walls.added
    == @walls.count(it => not any had in survey.walls { had.name == it.name })
  claim result.walls.replacing == @walls.count(it => {
    not survey.walls.has(it) and any had in survey.walls { had.name == it.name }
  })

  Changes {
    spots: tally(survey.spots, @spots, spot => spot.at),
    walls: tally(survey.walls, @walls, wall => wall.name),
  }
}

pub proof fn no_measurement_goes_without_a_word(measurements: Measurements, survey: Survey) {
  spec (after, changes) = (measurements.applied_to(survey), measurements.changes_to(survey))
  claim every spot in survey.spots {
    after.spots.has(spot) or changes.spots.replacing + changes.spots.removed > 0
  }

  claim every wall in survey.walls {
    after.walls.has(wall) or changes.walls.replacing + changes.walls.removed > 0
  }
}

fn tally<T: Equal + Copy, K: Equal>(earlier: [T], fresh: [T], subject: fn(T) -> K) -> Tally {
  claim every item in earlier {
    if is_outdated(item, fresh, subject) { result.replacing + result.removed > 0 }
  }

  unseen = fresh.filter(item => not earlier.has(item))
  replacing = unseen.count(item => covers(earlier, item, subject))
  removed =
    earlier.count(item => is_outdated(item, fresh, subject) and not covers(unseen, item, subject))

  Tally { added: unseen.size - replacing, replacing, removed }
}

fn is_outdated<T: Equal, K: Equal>(item: T, fresh: [T], subject: fn(T) -> K) -> Bool {
  covers(fresh, item, subject) and not fresh.has(item)
}

// Whether any of these is a measurement of the same thing as the item.
fn covers<T, K: Equal>(measurements: [T], item: T, subject: fn(T) -> K) -> Bool {
  measurements.any(it => subject(it) == subject(item))
}
