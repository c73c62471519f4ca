// What the pointer is doing on the map.
import ./desk
import ./rules/bend { Bend }
import ./rules/items { Hit }
import ./rules/sheet
import ./rules/survey { Survey }
import ./rules/vector { Vector }

// These are in pixels. A press is a click until it has moved further than `slop`.
const mouse_radius = 9.0
const finger_radius = 18.0
const slop = 3.0

type Work = bending(Bend) | nothing

// A press that hasn't been let go yet.
data Gesture {
  pointer: Int,
  revision: Int,
  start: Vector,
  hit: Hit?,
  work: Work,
  has_moved: Bool = false,
}

var gesture: Gesture? = none

// How far a bend spreads along its line, in meters.
pub var reach = 60

// What a press would take hold of, or during a drag, where that is now.
pub var target: Hit? = none

// Whether the lines can't go as far as they're being dragged.
pub var is_held_back = false

pub live is_dragging = @gesture?.has_moved else false

fn meters_per_pixel(event: PointerEvent) -> F64 { sheet.width_in_meters / max(event.width, 1.0) }

fn place_of(event: PointerEvent) -> Vector {
  Vector { x: event.x, y: event.y } * meters_per_pixel(event)
}

fn hit_by(event: PointerEvent) -> Hit? {
  radius = if event.touch { finger_radius } else { mouse_radius }
  items.item_near(desk.survey, place_of(event), radius * meters_per_pixel(event))
}

pub fn press(event: PointerEvent) {
  if event.button != 0 { return }

  // A second finger calls off what the first began.
  if @gesture is not none { return cancel() }
  hit = hit_by(event)
  desk.select(hit?.item)
  @target = hit
  @gesture = Gesture {
    pointer: event.id,
    revision: desk.revision,
    start: place_of(event),
    hit,
    work: work_on(hit),
  }
}

fn work_on(hit: Hit?) -> Work {
  match hit {
    some(Hit { item: :line(line), at }) =>
      :bending(Bend.grab(desk.survey.contours, line, at, F64(@reach)))
    else => :nothing
  }
}

pub fn move(event: PointerEvent) {
  held = @gesture else {
    @target = hit_by(event)
    return
  }

  if held.pointer != event.id { return }
  if held.revision != desk.revision { return cancel() }
  offset = place_of(event) - held.start
  if not held.has_moved and offset.length() < slop * meters_per_pixel(event) { return }
  if edit @gesture is some(it) { it.has_moved = true }
  if held.work is :bending(bend) and held.hit is some(hit) {
    pulled = bend.pull(offset)
    desk.preview(Survey { ..desk.survey, contours: pulled.contours })
    @is_held_back = pulled.offset != offset
    @target = Hit { ..hit, at: hit.at + pulled.offset }
  }
}

pub fn lift(event: PointerEvent) {
  held = @gesture else return
  if held.pointer != event.id { return }
  desk.commit(desk.survey)
  cancel()
}

// Puts back whatever is being dragged.
pub fn cancel() {
  desk.drop_preview()
  @gesture = none
  @target = none
  @is_held_back = false
}

pub fn leave() {
  if @gesture is none { @target = none }
}
