import random
import ./marshes { level_wall, marsh }
import ./outlook { Outlook }
import ./shapes { spot }
import ./sheet { Height }

fn spot_at_east(east: F64, height: Height) -> Spot { spot(east, 100.0, height) }

// It runs right across the sheet, and its middle corner is where a spot may be.
fn long_wall(name: Str, height: Height) -> Wall {
  level_wall(height, [(1.0, 100.0), (400.0, 100.0), (599.0, 100.0)], name: name)
}

fn spots_after(earlier: List<Spot>, spots: List<Spot>) -> List<Spot> {
  Measurements { spots, walls: [] }.applied_to(Survey { ..marsh([]), spots: earlier }).spots
}

test "a spot takes the turn of the one at its place, and one that's 0.1 m off is added" {
  earlier = [spot_at_east(10.0, 1), spot_at_east(20.0, 2), spot_at_east(30.0, 3)]
  expect spots_after(earlier, [spot_at_east(30.1, 5), spot_at_east(20.0, 4)])
    == [spot_at_east(10.0, 1), spot_at_east(20.0, 4), spot_at_east(30.0, 3), spot_at_east(30.1, 5)]
}

test "all of the old spots at a place go, and all of the new ones stay, even if they're alike" {
  (a, b, c, other) =
    (spot_at_east(10.0, 1), spot_at_east(10.0, 2), spot_at_east(10.0, 3), spot_at_east(20.0, 1))
  expect spots_after([a, other, b], [c]) == [c, other]
  expect spots_after([a, other, b], [b]) == [b, other]
  expect spots_after([a, other], [b, a]) == [a, other, b]
  expect spots_after([a, other], [c, c]) == [c, other, c]
  expect spots_after([a, other, b], [b, other, a]) == [a, other, b]
}

test "a wall replaces every wall of just its name, and a corner and a spot leave each other alone" {
  survey = Survey {
    ..marsh([long_wall("Quay", 190), long_wall("quay", 180), long_wall("Quay", 170)]),
    spots: [spot_at_east(1.0, 60)],
  }

  expect Measurements {
    spots: [spot_at_east(400.0, 50)],
    walls: [long_wall("Quay", 120)],
  }.applied_to(survey)
    == Survey {
      ..marsh([long_wall("Quay", 120), long_wall("quay", 180)]),
      spots: [spot_at_east(1.0, 60), spot_at_east(400.0, 50)],
    }
}

test "of two walls that tie, the same one is named as if it had always been that high" {
  survey = marsh([long_wall("Quay", 190), long_wall("Mole", 120)])
  remeasured = Measurements { spots: [], walls: [long_wall("Quay", 120)] }.applied_to(survey)
  expect Outlook.of(remeasured).fates
    == Outlook.of(marsh([long_wall("Quay", 120), long_wall("Mole", 120)])).fates
}

test "each measured spot is counted as new, as replacing or as neither" {
  (a, b, c, other) =
    (spot_at_east(10.0, 1), spot_at_east(10.0, 2), spot_at_east(10.0, 3), spot_at_east(20.0, 1))
  (earlier, spots, counts) = each<(List<Spot>, List<Spot>, Tally)>(
    ([other], [], Tally {}),
    ([other], [a, b], Tally { added: 2 }),
    ([a], [b, c, other], Tally { added: 1, replacing: 2 }),
    ([a, b], [c], Tally { replacing: 1 }),
    ([a], [a, b], Tally { replacing: 1 }),
    ([a, b, other], [b, a], Tally {}),
    ([a, b, c], [b, other], Tally { added: 1, removed: 2 }),
  )

  expect Measurements { spots, walls: [] }.changes_to(Survey { ..marsh([]), spots: earlier })
    == Changes { spots: counts, walls: Tally {} }
}

// There are few subjects and heights, so that they often meet. The highest spot is flagged.
type Choice = Int where 0 <= it <= 2
data Reading { subject: Choice, height: Choice }

fn measured(spots: [Reading], walls: [Reading]) -> Measurements {
  Measurements {
    spots: spots.map(
      it => spot_at_east([400.0, 400.1, 102.0][it.subject], [40, 150, 250][it.height])
    ),
    walls: walls.map(
      it => long_wall(["Quay", "quay", "Mole"][it.subject], [90, 120, 190][it.height])
    ),
  }
}

// The plain way: remove the old ones by hand, and then add all the new ones.
fn by_hand(survey: Survey, measurements: Measurements) -> Survey {
  var changed = survey
  for fresh in measurements.spots { changed.spots.retain(it => it.at != fresh.at) }
  for fresh in measurements.walls { changed.walls.retain(it => it.name != fresh.name) }
  changed.spots.extend(measurements.spots)
  changed.walls.extend(measurements.walls)
  changed
}

fn in_order(survey: Survey) -> Survey {
  Survey {
    ..survey,
    spots: survey.spots.sorted_by(it => (it.at.x, it.height)),
    walls: survey.walls.sorted_by(it => (it.name[..], it.lowest_crest())),
  }
}

test "measurements do what removing the old ones by hand would, and nothing the second time" (
  old_spots: List<Reading>,
  old_walls: List<Reading>,
  new_spots: List<Reading>,
  new_walls: List<Reading>,
) {
  (earlier, measurements) = (measured(old_spots, old_walls), measured(new_spots, new_walls))
  survey = Survey { ..marsh(earlier.walls), spots: earlier.spots }
  once = measurements.applied_to(survey)
  expect in_order(once) == in_order(by_hand(survey, measurements))
  expect measurements.applied_to(once) == once
}

// Of two walls that tie, either may be named, so this leaves out the spill point's wall.
test "the figures are those of a survey that only ever had the new measurements" {
  var rng = random.new(each(0..8))
  lists = [4, 3, 3, 2].map(size => {
    List.filled_by(size, _ => Reading { subject: rng.below(3), height: rng.below(3) })
  })

  (earlier, measurements) = (measured(lists[0], lists[1]), measured(lists[2], lists[3]))
  survey = Survey { ..marsh(earlier.walls), spots: earlier.spots }
  (ours, plain) =
    (Outlook.of(measurements.applied_to(survey)), Outlook.of(by_hand(survey, measurements)))
  expect ours.flood.ground == plain.flood.ground and ours.flag_count() == plain.flag_count()
  expect ours.fates.map(it => (it.level, it.spill.at, it.without_walls, it.warning))
    == plain.fates.map(it => (it.level, it.spill.at, it.without_walls, it.warning))
}
