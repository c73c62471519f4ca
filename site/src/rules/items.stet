// The things on the sheet that can be picked out, and finding the one under a pointer.
import ./nearest { Finder }
import ./survey { Survey }
import ./vector { Vector }
import ./walls { Wall }

// Each is known by its position in the survey's list, and a corner by its wall's and then its own.
pub type Item = line(Size) | spot(Size) | house(Size) | wall(Size) | corner(Size, Size)

// The wall that an item is, or is a corner of.
pub fn Item.wall_position(self) -> Size? {
  match self {
    :wall(wall) | :corner(wall, _) => wall
    else => none
  }
}

// Corners are left out, since they're reached by way of their wall.
pub fn all_in(survey: Survey) -> List<Item> {
  List.filled_by(survey.contours.lines.size, i => Item.line(i))
    + List.filled_by(survey.spots.size, i => Item.spot(i))
    + List.filled_by(survey.houses.size, i => Item.house(i))
    + List.filled_by(survey.walls.size, i => Item.wall(i))
}

// An item, and its nearest point to where someone is pointing.
pub data Hit { item: Item, at: Vector }

// The nearest item within `radius`. Houses, spots and corners are drawn over the lines, and are
// smaller targets, so they count as nearer than they are.
pub fn item_near(survey: Survey, place: Vector, radius: F64) -> Hit? {
  var best: Hit? = none, least = radius
  for hit in nearest_points(survey, place) {
    head_start = match hit.item {
      :line(_) | :wall(_) => 0.0
      :spot(_) | :corner(_, _) => 0.3
      :house(_) => 0.6
    }

    distance = hit.at.distance_to(place) - head_start * radius
    if distance <= least { (best, least) = (hit, distance) }
  }

  best
}

pub fn corner_near(walls: [Wall], place: Vector, radius: F64) -> Hit? {
  var best: Hit? = none, least = radius
  for i, wall in walls {
    for j, at in wall.in_meters() {
      if at.distance_to(place) < least {
        (best, least) = (Hit { item: :corner(i, j), at }, at.distance_to(place))
      }
    }
  }

  best
}

fn nearest_points(survey: Survey, place: Vector) -> List<Hit> {
  var hits = List<Hit>()
  for i, line in survey.contours.lines {
    hits.push(Hit {
      item: :line(i),
      at: Finder([line.in_meters()]).nearest_to(place) else continue,
    })
  }

  for i, wall in survey.walls {
    hits.push(Hit {
      item: :wall(i),
      at: Finder([wall.in_meters()]).nearest_to(place) else continue,
    })

    for j, at in wall.in_meters() { hits.push(Hit { item: :corner(i, j), at }) }
  }

  for i, spot in survey.spots { hits.push(Hit { item: :spot(i), at: spot.at.in_meters() }) }
  for i, house in survey.houses { hits.push(Hit { item: :house(i), at: house.at.in_meters() }) }
  hits
}
