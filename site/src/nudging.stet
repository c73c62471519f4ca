// Working on the map with the keyboard, while it has the focus.
import widgets/shortcuts { Command }
import ./desk
import ./edits
import ./hand
import ./rules/bend { Bend }
import ./rules/items
import ./rules/picking { Hit }
import ./rules/sheet { Point }
import ./rules/strand { Strand }
import ./rules/survey { Survey }
import ./rules/vector { Vector }
import ./sketching
import ./tools
import ./viewport
import ./walling

const step_meters = 4.0

// Some step of the cursor comes this close to any spot, and the next step is further than this.
const cursor_radius = 3.0
const points_per_slide = 6

pub type Nudge = next(Int) | slide(Int) | push(Vector) | add

pub const all: List<Command<Nudge>> = [
  Command { id: :next(1), label: "Select the next line, spot, house or wall", keys: "n" },
  Command { id: :next(-1), label: "Select the previous one", keys: "shift+n" },
  Command {
    id: :slide(1),
    label: "Slide the grip along a line, or select a wall's next corner",
    keys: "]",
  },
  Command { id: :slide(-1), label: "Go back along it", keys: "[" },
  Command {
    id: :push(Vector { x: -1.0 }),
    label: "Move a selected line or house left, or else the cursor",
    keys: "left",
  },
  Command { id: :push(Vector { x: 1.0 }), label: "Move it right", keys: "right" },
  Command { id: :push(Vector { y: -1.0 }), label: "Move it up", keys: "up" },
  Command { id: :push(Vector { y: 1.0 }), label: "Move it down", keys: "down" },
  Command {
    id: :add,
    label: "Add a spot, a house or a corner, with its tool. A corner twice ends its contour or wall",
    keys: "enter",
  },
]

var listener = shortcuts.Listener()
var last_cursor: Vector? = none

// This is the keyboard's pointer. It starts in the middle of the view, and again if it's left out.
pub live cursor = if @last_cursor is some(place) and viewport.shows(place) {
  place
} else {
  Point.near(viewport.corner + viewport.size / 2.0).in_meters()
}

// The arrows move a line or a house that's selected, and otherwise the cursor.
pub live has_cursor = desk.selected is not some(:line(_) | :house(_))

pub fn hear(event: KeyEvent) {
  if hand.is_dragging { return }
  match @listener.press(event, all) else return {
    :next(step) => select_next(step)
    :slide(step) => slide(step)
    :push(heading) => push(heading * step_meters)
    :add => add_at(@cursor)
  }
}

fn add_at(place: Vector) {
  if tools.current == :contour { return sketch_to(place) }
  tools.add_at(place, cursor_radius)

  // A wall's corner may have landed on something close by.
  if walling.corners.last() is some(corner) { go_to(corner.at.in_meters()) }
}

// The keys can't make a stroke, so they draw from point to point, and end by giving one twice.
fn sketch_to(place: Vector) {
  desk.select(none)
  if sketching.stroke.last() != place { return sketching.extend_to(place) }
  sketching.finish()
  hand.cancel()
}

// The cursor and the view keep up with whatever the keys are working on.
fn go_to(place: Vector) {
  on_sheet = Point.near(place).in_meters()
  @last_cursor = on_sheet
  hand.point_at(on_sheet)
  viewport.bring_into_view(on_sheet)
}

fn go_to_selection() {
  match desk.selected {
    some(:line(_)) => if grip() is some(hit) { go_to(hit.at) }
    some(:spot(spot)) => go_to(desk.survey.spots[spot].at.in_meters())
    some(:house(house)) => go_to(desk.survey.houses[house].at.in_meters())
    some(:wall(wall)) => go_to(desk.survey.walls[wall].corners[0].at.in_meters())
    some(:corner(wall, corner)) => go_to(desk.survey.walls[wall].corners[corner].at.in_meters())
    none => {}
  }
}

fn select_next(step: Int) {
  every_item = items.all_in(desk.survey)
  if every_item.is_empty() { return }
  current = every_item.find_where(item => {
    desk.selected == item or (item is :wall(wall) and desk.selected_wall == wall)
  })

  next = current.map(position => position + step) else min(step, 0)
  desk.select(every_item[next.floor_mod(every_item.size)])
  hand.aim_at(grip())
  go_to_selection()
}

// Where the selected line is held. Until it has been pointed at, that's its middle.
fn grip() -> Hit? {
  some(:line(line)) = desk.selected else return none
  if hand.target is some(hit) and hit.item == :line(line) { return hit }
  points = desk.survey.contours.lines[line].in_meters()
  Hit { item: :line(line), at: points[points.size / 2] }
}

fn slide(step: Int) {
  if desk.selected_wall is some(wall) { return select_next_corner(wall, step) }
  some(Hit { item: :line(line), at }) = grip() else return
  strand = Strand.of(desk.survey.contours.lines[line])
  position = (strand.nearest_to(at) + step * points_per_slide).floor_mod(strand.points.size)
  hand.aim_at(Hit { item: :line(line), at: strand.points[position] })
  go_to_selection()
}

fn select_next_corner(wall: Size, step: Int) {
  next = if desk.selected is some(:corner(_, corner)) { corner + step } else { min(step, 0) }
  desk.select(:corner(wall, next.floor_mod(desk.survey.walls[wall].corners.size)))
  go_to_selection()
}

fn push(offset: Vector) {
  if @has_cursor { return go_to(@cursor + offset) }
  if grip() is some(Hit { item: :line(line), at }) {
    pulled = Bend.grab(desk.survey.contours, line, at, F64(hand.reach)).pull(offset)
    desk.commit(Survey { ..desk.survey, contours: pulled.contours })
    hand.aim_at(Hit { item: :line(line), at: at + pulled.offset })
  } else if desk.selected is some(:house(house)) {
    place = desk.survey.houses[house].at.in_meters() + offset
    edits.move(:house(house), Point.near(place).moved_inside())
  }

  go_to_selection()
}
