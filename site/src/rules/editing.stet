// What a survey becomes when one of its items is added, changed or removed. Nothing here knows of
// the page. A change that would break a wall's rules fails, with its flaw.
import ./items { Item }
import ./picking { Landing }
import ./sheet { Height, Point }
import ./spots { Place, Spot }
import ./survey { House, Survey }
import ./vector { Vector }
import ./walls { Corner, Flaw, Wall }

pub fn with_new_spot(survey: Survey, spot: Spot) -> Survey {
  Survey { ..survey, spots: survey.spots + [spot] }
}

pub fn with_new_house(survey: Survey, at: Place) -> Survey {
  name = first_free_name("House", survey.houses.map(house => house.name))
  Survey { ..survey, houses: survey.houses + [House { name, at }] }
}

pub fn with_new_wall(survey: Survey, first: Corner, second: Corner) -> Survey fails Flaw {
  name = first_free_name("Wall", survey.walls.map(wall => wall.name))
  Survey { ..survey, walls: survey.walls + [Wall.through([first, second], name)] }
}

// The first name such as "House 3" that isn't taken.
fn first_free_name(noun: Str, taken: [Text]) -> Text {
  var number = 1
  while taken.has("{noun} {number}") { number += 1 }
  "{noun} {number}"
}

pub fn with_next_corner(survey: Survey, wall: Size, corner: Corner) -> Survey fails Flaw {
  end = survey.walls[wall].corners.size
  with_wall(survey, wall, survey.walls[wall].spliced(end, end, [corner]))
}

pub fn with_corner_before(survey: Survey, wall: Size, corner: Size) -> Survey fails Flaw {
  with_wall(survey, wall, survey.walls[wall].split_before(corner))
}

pub fn without(survey: Survey, item: Item) -> Survey fails Flaw {
  var changed = survey
  match item {
    :spot(i) => changed.spots.remove(i)
    :house(i) => changed.houses.remove(i)
    :wall(i) => changed.walls.remove(i)
    :corner(i, j) => changed.walls[i] = survey.walls[i].spliced(j, j + 1, [])
    :line(i) => {
      lines = survey.contours.lines
      changed.contours = survey.contours.changed_to(lines[..i] + lines[i + 1..])
        else panic("taking a line away can't make others cross")
    }
  }

  changed
}

// A wall's height is given to all its corners.
pub fn with_height(survey: Survey, item: Item, height: Height) -> Survey {
  var changed = survey
  match item {
    :spot(i) => changed.spots[i].height = height
    :house(_) => panic("a house stands on the ground, and has no height of its own")
    :wall(i) => changed.walls[i] = survey.walls[i].leveled(height)
    :corner(i, j) => changed.walls[i].corners[j].height = height
    :line(i) => {
      var lines = survey.contours.lines
      lines[i].height = height
      changed.contours = survey.contours.changed_to(lines) else panic("no line has moved")
    }
  }

  changed
}

pub fn with_name(survey: Survey, item: Item, name: Str) -> Survey {
  var changed = survey
  match item {
    :house(i) => changed.houses[i].name = name
    :wall(i) => changed.walls[i].name = name
    :line(_) | :spot(_) | :corner(_, _) => panic("only a house or a wall has a name")
  }

  changed
}

// A corner goes alone, even if it's an end of a closed wall.
pub fn with_place(survey: Survey, item: Item, at: Place) -> Survey fails Flaw {
  var changed = survey
  match item {
    :spot(i) => changed.spots[i].at = at
    :house(i) => changed.houses[i].at = at
    :corner(i, j) => {
      moved = Corner { ..survey.walls[i].corners[j], at }
      changed.walls[i] = survey.walls[i].spliced(j, j + 1, [moved])
    }
    :line(_) | :wall(_) => panic("a line is moved by bending it, and a wall by its corners")
  }

  changed
}

// A corner that's dragged lands on a spot or another wall's corner within `radius`, and a closed
// wall's two ends go together. Anything else just takes the place.
pub fn with_dragged(survey: Survey, item: Item, to: Vector, radius: F64) -> Survey fails Flaw {
  :corner(position, corner) =
    item else return with_place(survey, item, Point.near(to).moved_inside())
  others = (survey.walls[..position] + survey.walls[position + 1..]).flat_map(it => it.corners)
  Landing { at, height } = picking.landing(to, radius, survey.spots, others)

  wall = survey.walls[position]
  last = wall.corners.size - 1
  is_seam = (corner == 0 or corner == last) and wall.corners[0].at == wall.corners[last].at
  var corners = wall.corners
  for i, it in wall.corners {
    if i != corner and not (is_seam and (i == 0 or i == last)) { continue }
    corners[i] = Corner { at, height: height else it.height }
  }

  with_wall(survey, position, Wall.through(corners, wall.name))
}

fn with_wall(survey: Survey, position: Size, take wall: Wall) -> Survey {
  var changed = survey
  changed.walls[position] = wall
  changed
}
