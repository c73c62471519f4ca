// The things on the sheet that can be picked out.
import ./survey { Survey }

// Each is known by its position in the survey's list, and a corner by its wall's and then its own.
pub type Item = line(Size) | spot(Size) | house(Size) | wall(Size) | corner(Size, Size)

// The wall that an item is, or is a corner of.
pub fn Item.wall_position(self) -> Size? {
  match self {
    :wall(wall) | :corner(wall, _) => wall
    else => none
  }
}

// Corners are left out, since they're reached by way of their wall.
pub fn all_in(survey: Survey) -> List<Item> {
  List.filled_by(survey.contours.lines.size, i => Item.line(i))
    + List.filled_by(survey.spots.size, i => Item.spot(i))
    + List.filled_by(survey.houses.size, i => Item.house(i))
    + List.filled_by(survey.walls.size, i => Item.wall(i))
}
