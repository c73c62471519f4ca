// Drawing a wall, a corner at a time. From the second on, each is a step that can be undone.
import ./desk
import ./edits
import ./rules/editing
import ./rules/picking { Landing }
import ./rules/sheet
import ./rules/sites
import ./rules/vector { Vector }
import ./rules/walls { Corner }

const first_rise = 100

// Those of the wall that's being drawn.
pub live corners: List<Corner> = match desk.drawing {
  some(:lone_corner(corner)) => [corner]
  some(:wall(wall)) => desk.survey.walls[wall].corners
  none => []
}

pub live lone_corner: Corner? = if desk.drawing is some(:lone_corner(corner)) {
  corner
} else {
  none
}

pub live is_drawing = desk.drawing is not none

// A corner twice ends the wall, and so does coming back to its first.
pub fn add_corner(place: Vector, radius: F64) {
  drawn = copy @corners
  corner = corner_for(place, radius, drawn.last())
  drawing = desk.drawing else {
    desk.select(none)
    return desk.set_drawing(:lone_corner(corner))
  }

  if drawn.last()?.at == corner.at { return finish() }
  (wall, changed) = match drawing {
    :lone_corner(first) =>
      (desk.survey.walls.size, editing.with_new_wall(desk.survey, first, corner))
    :wall(wall) => (wall, editing.with_next_corner(desk.survey, wall, corner))
  } catch flaw {
    return edits.refuse(flaw)
  }

  if not desk.commit(changed) { return }
  desk.set_drawing(:wall(wall))
  desk.select(:corner(wall, drawn.size))
  if corner.at == drawn[0].at { finish() }
}

fn corner_for(place: Vector, radius: F64, previous: Corner?) -> Corner {
  all = desk.survey.walls.flat_map(wall => wall.corners) + @corners
  Landing { at, height } = picking.landing(place, radius, desk.survey.spots, all)
  ground = desk.outlook.flood.ground[sites.cell_for(at, desk.outlook.zones, desk.survey.walls)]
  Corner { at, height: height else previous?.height else min(ground + first_rise, sheet.highest) }
}

pub fn set_lone_height(typed: Str) {
  corner = @lone_corner else return
  desk.set_drawing(:lone_corner(Corner { ..corner, height: edits.height_from(typed) else return }))
}

pub fn set_lone_place(east: Str, north: Str) {
  corner = @lone_corner else return
  desk.set_drawing(:lone_corner(Corner { ..corner, at: edits.place_from(east, north) else return }))
}

// A lone corner isn't in the survey or its history, so Undo and Delete come here first. Returns
// false if there's none.
pub fn take_back_lone_corner() -> ignorable Bool {
  if @lone_corner is none { return false }
  stop()
  true
}

// Ends the wall, and readies its name to be typed over.
pub fn finish() {
  match desk.drawing else return {
    :lone_corner(_) => edits.refuse(:too_short)
    :wall(wall) => edits.begin_editing(:wall(wall))
  }

  stop()
}

pub fn stop() { desk.set_drawing(none) }
