// Changes to one item of a survey. One that would break a wall's rules fails, with its flaw.
import ./items { Item }
import ./sheet { Height, Point }
import ./survey { Survey }
import ./vector { Vector }
import ./walls { Corner }

pub fn without(survey: Survey, item: Item) -> Survey {
  var changed = survey
  match item {
    :spot(i) => changed.spots.remove(i)
    :house(i) => changed.houses.remove(i)
    :wall(i) => changed.walls.remove(i)
    :corner(i, j) => changed.walls[i] = survey.walls[i].spliced(j, j + 1, [])
    :line(i) => {
      lines = survey.contours.lines
      changed.contours = survey.contours.changed_to(lines[..i] + lines[i + 1..])
        else panic("taking a line away can't make others cross")
    }
  }

  changed
}

// A house stands on the ground, and has no height of its own. A wall's is given to all its corners.
pub fn with_height(survey: Survey, item: Item, height: Height) -> Survey {
  var changed = survey
  match item {
    :spot(i) => changed.spots[i].height = height
    :house(_) => {}
    :wall(i) => changed.walls[i] = survey.walls[i].leveled(height)
    :corner(i, j) => changed.walls[i].corners[j].height = height
    :line(i) => {
      var lines = survey.contours.lines
      lines[i].height = height
      changed.contours = survey.contours.changed_to(lines) else panic("no line has moved")
    }
  }

  changed
}

// A line is moved by bending it, and a wall by its corners.
pub fn with_place(survey: Survey, item: Item, point: Point) -> Survey {
  var changed = survey
  match item {
    :spot(i) => changed.spots[i].at = point.moved_inside()
    :house(i) => changed.houses[i].at = point.moved_inside()
    :corner(i, j) => {
      moved = Corner { ..survey.walls[i].corners[j], at: point.moved_inside() }
      changed.walls[i] = survey.walls[i].spliced(j, j + 1, [moved])
    }
    :line(_) | :wall(_) => {}
  }

  changed
}

// The first name such as "House 3" that isn't taken.
pub fn next_house_name(survey: Survey) -> Text {
  var number = 1
  while survey.houses.any(house => house.name == "House {number}") { number += 1 }
  "House {number}"
}

pub fn next_wall_name(survey: Survey) -> Text {
  var number = 1
  while survey.walls.any(wall => wall.name == "Wall {number}") { number += 1 }
  "Wall {number}"
}

// The position of the first of the nearest points, if that's within `radius`.
pub fn nearest_within(points: [Point], place: Vector, radius: F64) -> Size? {
  var nearest: Size? = none, least = radius
  for position, point in points {
    distance = point.in_meters().distance_to(place)
    if distance < least { (nearest, least) = (position, distance) }
  }

  nearest
}
