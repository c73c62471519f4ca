// Which part of the sheet is in view.
import extra/gestures { Motion }
import extra/zoomable/zoom { Extent, Zoom }
import ./rules/sheet
import ./rules/vector { Vector }

pub const most_zoom = 6.0

// A place that's brought into view is kept this share of the view from its sides.
const margin = 0.1

const sheet_size = Vector { x: sheet.width_in_meters, y: sheet.depth_in_meters }

var zoom = Zoom()
var pointers = gestures.Pointers.new()
pub var shows_grid = false

pub live scale = @zoom.scale
pub live size = sheet_size / @zoom.scale
pub live corner = Vector { x: @zoom.x * sheet_size.x, y: @zoom.y * sheet_size.y } - @size / 2.0
pub live is_pinching = @pointers.count() > 1

pub fn set_shows_grid(is_shown: Bool) { @shows_grid = is_shown }

pub fn meters_per_pixel(event: PointerEvent) -> F64 { @size.x / max(event.width, 1.0) }

pub fn place_under(event: PointerEvent) -> Vector {
  @corner + Vector { x: event.x, y: event.y } * meters_per_pixel(event)
}

pub fn press(event: PointerEvent) { @pointers.press(event) }
pub fn lift(event: PointerEvent) { @pointers.lift(event) }
pub fn cancel(event: PointerEvent) { @pointers.cancel(event) }

pub fn move(event: PointerEvent, may_pan: Bool) {
  if @pointers.move(event) is some(motion) and may_pan { follow(motion, event.width, event.height) }
}

// While the whole sheet is in view, a plain turn of the wheel is left to scroll the page.
pub fn turn_wheel(event: PointerEvent) {
  motion = gestures.wheel(event)
  if motion.scale == 1.0 and @scale == 1.0 { return }
  event.prevent_default()
  follow(motion, event.width, event.height)
}

// Rounding can leave the view a hair short of the sheet's edge.
pub fn shows(place: Vector) -> Bool {
  nearest_in(@corner, @corner + @size, place).distance_to(place) < 0.01
}

// Pans just far enough to bring a place into view.
pub fn bring_into_view(place: Vector) {
  inset = @size * margin
  pan = (nearest_in(@corner + inset, @corner + @size - inset, place) - place) * @scale
  follow(Motion { x: 0.0, y: 0.0, dx: pan.x, dy: pan.y }, sheet_size.x, sheet_size.y)
}

fn nearest_in(top_left: Vector, bottom_right: Vector, place: Vector) -> Vector {
  Vector {
    x: place.x.clamp(top_left.x, bottom_right.x),
    y: place.y.clamp(top_left.y, bottom_right.y),
  }
}

pub fn show_whole_sheet() { @zoom = Zoom() }

pub fn zoom_by(factor: F64) {
  middle = sheet_size / 2.0
  follow(Motion { x: middle.x, y: middle.y, scale: factor }, sheet_size.x, sheet_size.y)
}

fn follow(motion: Motion, width: F64, height: F64) {
  @zoom.follow(motion, Extent(width, width), Extent(height, height), most_zoom)
}
