// Changes to one item of a survey. One that would break a wall's rules fails, with its flaw.
import ./items { Item }
import ./sheet { Height, Point }
import ./spots { Place, Spot }
import ./survey { Survey }
import ./vector { Vector }
import ./walls { Corner, Wall }

pub fn without(survey: Survey, item: Item) -> Survey {
  var changed = survey
  match item {
    :spot(i) => changed.spots.remove(i)
    :house(i) => changed.houses.remove(i)
    :wall(i) => changed.walls.remove(i)
    :corner(i, j) => changed.walls[i] = survey.walls[i].spliced(j, j + 1, [])
    :line(i) => {
      lines = survey.contours.lines
      changed.contours = survey.contours.changed_to(lines[..i] + lines[i + 1..])
        else panic("taking a line away can't make others cross")
    }
  }

  changed
}

// A house stands on the ground, and has no height of its own. A wall's is given to all its corners.
pub fn with_height(survey: Survey, item: Item, height: Height) -> Survey {
  var changed = survey
  match item {
    :spot(i) => changed.spots[i].height = height
    :house(_) => {}
    :wall(i) => changed.walls[i] = survey.walls[i].leveled(height)
    :corner(i, j) => changed.walls[i].corners[j].height = height
    :line(i) => {
      var lines = survey.contours.lines
      lines[i].height = height
      changed.contours = survey.contours.changed_to(lines) else panic("no line has moved")
    }
  }

  changed
}

// A line is moved by bending it, and a wall by moving its corners, and not here.
pub fn with_place(survey: Survey, item: Item, point: Point) -> Survey {
  var changed = survey
  match item {
    :spot(i) => changed.spots[i].at = point.moved_inside()
    :house(i) => changed.houses[i].at = point.moved_inside()
    :line(_) | :wall(_) | :corner(_, _) => {}
  }

  changed
}

// Where a corner that's drawn or dragged ends up. Only a spot gives it a height.
pub data Landing { at: Place, height: Height? = none }

// It goes to the nearest spot or corner within `radius`, so that walls join. A spot wins a tie.
pub fn landing(place: Vector, radius: F64, spots: [Spot], corners: [Corner]) -> Landing {
  landings = spots.map(it => Landing { at: it.at, height: it.height })
    + corners.map(it => Landing { at: it.at })
  nearest = nearest_within(landings.map(it => it.at), place, radius)
    else return Landing { at: Point.near(place).moved_inside() }
  landings[nearest]
}

// The wall with one corner dragged. A closed wall's two ends go together. It's none if that's right
// on the next corner.
pub fn dragged(wall: Wall, corner: Size, to: Landing) -> Wall? {
  last = wall.corners.size - 1
  is_seam = (corner == 0 or corner == last) and wall.corners[0].at == wall.corners[last].at
  var corners = wall.corners
  for i, it in wall.corners {
    if i != corner and not (is_seam and (i == 0 or i == last)) { continue }
    corners[i] = Corner { at: to.at, height: to.height else it.height }
  }

  Wall.through(corners, wall.name) catch _ { return none }
}

// The first name such as "House 3" that isn't taken.
pub fn next_house_name(survey: Survey) -> Text {
  var number = 1
  while survey.houses.any(house => house.name == "House {number}") { number += 1 }
  "House {number}"
}

pub fn next_wall_name(survey: Survey) -> Text {
  var number = 1
  while survey.walls.any(wall => wall.name == "Wall {number}") { number += 1 }
  "Wall {number}"
}

// The position of the first of the nearest points, if that's within `radius`.
fn nearest_within(points: [Point], place: Vector, radius: F64) -> Size? {
  var nearest: Size? = none, least = radius
  for position, point in points {
    distance = point.in_meters().distance_to(place)
    if distance < least { (nearest, least) = (position, distance) }
  }

  nearest
}
