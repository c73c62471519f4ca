// The tool that's in hand: what it picks, what it can move and what it adds. The pointer and the
// keys both come here.
import ./desk
import ./edits
import ./rules/items { Item }
import ./rules/picking { Hit, Scope }
import ./rules/sheet { Point }
import ./rules/vector { Vector }
import ./sketching
import ./walling

// A click with Draw wall selects nothing, so that a wall may begin or go on at another's corner.
pub table Tool | label: Str     | picks: Scope | click_selects: Bool | advice: Str {
  drag         | "Drag"         | :everything  | true                | ""
  contour      | "Draw contour" | :nothing     | false               | "Draw a loop, or a line from edge to edge, and type its height. A loop that's no higher than the line around it makes a hollow."
  wall         | "Draw wall"    | :corners     | false               | "Click each corner in turn, and the last one again to finish. A corner on a spot takes its height, and one on another wall's corner joins it. With this tool, corners can be dragged too."
  spot         | "Add spot"     | :spots       | true                | "Click where you measured, and type the height. With this tool, spots can be dragged too."
  house        | "Add house"    | :houses      | true                | "Click to put a house on the map, and type its name."
}

pub var current = Tool.drag

pub fn take_up(tool: Tool) {
  @current = tool
  sketching.stop()
  walling.stop()
  desk.select(none)
}

pub fn pick(place: Vector, radius: F64) -> Hit? {
  picking.hit_near(desk.survey, @current.picks, place, radius)
}

// A measurement shouldn't be moved by a slip, while reaching for the line beside it.
pub fn can_move(item: Item) -> Bool {
  match item {
    :line(_) | :house(_) => true
    :spot(_) => @current == :spot
    :corner(_, _) => @current == :wall
    :wall(_) => false
  }
}

pub fn click(place: Vector, radius: F64) {
  if @current.click_selects and pick(place, radius) is some(hit) { return desk.select(hit.item) }
  if not add_at(place, radius) { desk.select(none) }
}

// Returns false if the tool has nothing to add at a single place.
pub fn add_at(place: Vector, radius: F64) -> ignorable Bool {
  match @current {
    :drag | :contour => return false
    :wall => walling.add_corner(place, radius)
    :spot => edits.add_spot(Point.near(place))
    :house => edits.add_house(Point.near(place))
  }

  true
}
