// The page's side of adding, changing and removing things. It reads what's typed, has rules/editing
// work out the new survey, and makes that one step that can be undone, or says why it can't.
import browser
import widgets/toasts
import ./desk
import ./entries
import ./rules/editing
import ./rules/items { Item }
import ./rules/sheet { Height, Point }
import ./rules/sketch
import ./rules/spots { Place, Spot }
import ./rules/survey { Survey }
import ./rules/vector { Vector }
import ./rules/walls { Flaw }

// A new spot starts at the ground's height, until the measured one is typed.
pub fn add_spot(point: Point) {
  at = point.moved_inside()
  spot = Spot { at, height: desk.outlook.flood.ground[desk.outlook.zones.cell_for(at)] }
  if desk.commit(editing.with_new_spot(desk.survey, spot)) {
    begin_editing(:spot(desk.survey.spots.size - 1))
  }
}

pub fn add_house(point: Point) {
  if desk.commit(editing.with_new_house(desk.survey, point.moved_inside())) {
    begin_editing(:house(desk.survey.houses.size - 1))
  }
}

pub fn add_contour(stroke: [Vector]) {
  contours = sketch.add(desk.survey.contours, stroke) catch refusal {
    return toasts.show(refusal.advice, kind: :warning)
  }

  if desk.commit(Survey { ..desk.survey, contours }) {
    begin_editing(:line(contours.lines.size - 1))
  }
}

// Selects an item, and readies its main field to be typed over.
pub action begin_editing(item: Item) {
  restart if running

  desk.select(item)
  await next_draw()
  field = document.get_element_by_id("main-field")?.as<HTMLInputElement>() else return
  field.focus(prevent_scroll: true)
  field.select()
}

// These two say what's wrong with an entry that they can't read.
pub fn height_from(typed: Str) -> Height? {
  height = entries.read_height(typed)
  if height is none { toasts.show(entries.height_advice, kind: :warning) }
  height
}

pub fn place_from(east: Str, north: Str) -> Place? {
  place = entries.read_place(east, north)
  if place is none { toasts.show(entries.place_advice, kind: :warning) }
  place
}

pub fn set_height(item: Item, typed: Str) {
  height = height_from(typed) else return
  desk.commit(editing.with_height(desk.survey, item, height))
}

pub fn set_place(item: Item, east: Str, north: Str) {
  move(item, place_from(east, north) else return)
}

pub fn move(item: Item, to: Place) {
  desk.commit(editing.with_place(desk.survey, item, to) catch flaw { return refuse(flaw) })
}

// A blank name is turned down.
pub fn rename(item: Item, name: Str) {
  if not name.is_blank() {
    desk.commit(editing.with_name(desk.survey, item, name.trim()))
  }
}

// The new corner comes after this one, or before it if it's the last.
pub fn insert_corner(wall: Size, corner: Size) {
  position = min(corner + 1, desk.survey.walls[wall].corners.size - 1)
  changed = editing.with_corner_before(desk.survey, wall, position) catch flaw {
    return refuse(flaw)
  }

  if desk.commit(changed) { begin_editing(:corner(wall, position)) }
}

pub fn refuse(flaw: Flaw) { toasts.show(flaw.advice, kind: :warning) }

pub fn retitle(title: Str) {
  if not title.is_blank() { desk.commit(Survey { ..desk.survey, title: title.trim() }) }
}

pub fn remove_selected() {
  item = desk.selected else return
  desk.commit(editing.without(desk.survey, item) catch flaw { return refuse(flaw) })
  if item is :corner(wall, corner) { desk.select(:corner(wall, max(corner - 1, 0))) }
}
