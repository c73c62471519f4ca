// What the surveyor is attending to, and how much of that outlasts a change to the survey. Things
// are known by their positions in its lists, so each is let go when its position may have shifted.
import ./items { Item }
import ./survey { Survey }
import ./walls { Corner }

// The wall that's being drawn. One corner isn't a wall, so it waits here for the second, and from
// then on the wall is in the survey.
pub type Drawing = lone_corner(Corner) | wall(Size)

pub data Attention {
  selected: Item? = none,
  // The house that was last selected, whose way in is shown while other things are.
  chosen_house: Size? = none,
  drawing: Drawing? = none,
}

// What changed the survey. Undo and Redo count as edits, whatever they take back.
pub type Cause = own_edit | measurements | other_tab | other_survey

pub fn Attention.after(self, cause: Cause, before: Survey, after: Survey) -> Attention {
  // It's never left with something that has gone.
  claim if @is_all_in(before) { result.is_all_in(after) }

  keeps_selected = match cause {
    :own_edit | :other_tab =>
      has_same_counts(before, after) and not may_have_moved_along(before, after)
    :measurements => before == after
    :other_survey => false
  }

  keeps_house = cause != :other_survey and before.houses.size == after.houses.size
  keeps_drawing = match cause {
    :other_survey => false
    _ if @drawing is some(:lone_corner(_)) => true
    :own_edit => before.walls.size == after.walls.size
    :measurements => before.walls == after.walls
    :other_tab => false
  }

  Attention {
    selected: if keeps_selected { @selected } else { none },
    chosen_house: if keeps_house { @chosen_house } else { none },
    drawing: if keeps_drawing { @drawing } else { none },
  }
}

spec fn Attention.is_all_in(self, survey: Survey) -> Bool {
  has_selected = match @selected {
    some(:line(line)) => line < survey.contours.lines.size
    some(:spot(spot)) => spot < survey.spots.size
    some(:house(house)) => house < survey.houses.size
    some(:wall(wall)) => wall < survey.walls.size
    some(:corner(wall, corner)) =>
      wall < survey.walls.size and corner < survey.walls[wall].corners.size
    none => true
  }

  has_selected
    and (if @chosen_house is some(house) { house < survey.houses.size })
    and (if @drawing is some(:wall(wall)) { wall < survey.walls.size })
}

fn has_same_counts(before: Survey, after: Survey) -> Bool {
  before.contours.lines.size == after.contours.lines.size
    and before.spots.size == after.spots.size
    and before.houses.size == after.houses.size
    and before.walls.size == after.walls.size
    and every i, wall in before.walls { wall.corners.size == after.walls[i].corners.size }
}

// An edit changes one spot or wall. Undoing or redoing a CSV can drop some and add as many others,
// and neither the history nor another tab says what it did.
fn may_have_moved_along(before: Survey, after: Survey) -> Bool {
  differences(before.spots, after.spots) > 1 or differences(before.walls, after.walls) > 1
}

fn differences<T: Equal>(before: [T], after: [T]) -> Int {
  var count = 0
  for i in 0..min(before.size, after.size) {
    if before[i] != after[i] { count += 1 }
  }

  count
}
