// Drawing a wall, a corner at a time. From the second on, each is a step that can be undone.
import ./desk
import ./edits
import ./rules/editing { Landing }
import ./rules/sheet
import ./rules/sites
import ./rules/vector { Vector }
import ./rules/walls { Corner, Wall }

const first_rise = 100

// One corner isn't a wall, so it waits here for the second.
pub var first: Corner? = none

// Those of the wall that's being drawn.
pub live corners: List<Corner> = if desk.unfinished_wall is some(wall) {
  desk.survey.walls[wall].corners
} else if @first is some(corner) {
  [corner]
} else {
  []
}

pub live is_drawing = not @corners.is_empty()

// A corner twice ends the wall, and so does coming back to its first.
pub fn add_corner(place: Vector, radius: F64) {
  drawn = copy @corners
  corner = corner_for(place, radius, drawn.last())
  if drawn.is_empty() {
    desk.select(none)
    @first = corner
    return
  }

  if drawn.last()?.at == corner.at { return finish() }
  var changed = copy desk.survey
  position = desk.unfinished_wall else changed.walls.size
  if position < changed.walls.size {
    changed.walls[position] = Wall { ..changed.walls[position], corners: drawn + [corner] }
  } else {
    changed.walls.push(Wall { name: editing.next_wall_name(changed), corners: drawn + [corner] })
  }

  if not desk.commit(changed) { return }
  @first = none
  desk.leave_unfinished(position)
  desk.select(:corner(position, drawn.size))
  if corner.at == drawn[0].at { finish() }
}

fn corner_for(place: Vector, radius: F64, previous: Corner?) -> Corner {
  all = desk.survey.walls.flat_map(wall => wall.corners) + @corners
  Landing { at, height } = editing.landing(place, radius, desk.survey.spots, all)
  ground = desk.outlook.flood.ground[sites.cell_for(at, desk.outlook.zones, desk.survey.walls)]
  Corner { at, height: height else previous?.height else min(ground + first_rise, sheet.highest) }
}

pub fn set_first_height(typed: Str) {
  if edit @first is some(corner) { corner.height = edits.height_from(typed) else return }
}

pub fn set_first_place(east: Str, north: Str) {
  if edit @first is some(corner) { corner.at = edits.place_from(east, north) else return }
}

// Ends the wall, and readies its name to be typed over.
pub fn finish() {
  if desk.unfinished_wall is some(wall) {
    edits.begin_editing(:wall(wall))
  } else {
    edits.refuse(:too_short)
  }

  stop()
}

pub fn stop() {
  @first = none
  desk.leave_unfinished(none)
}
