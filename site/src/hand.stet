// What the pointer is doing on the map. A press is a click, unless it moves and becomes a drag.
import browser
import ./desk
import ./rules/bend { Bend }
import ./rules/editing
import ./rules/picking { Hit }
import ./rules/survey { Survey }
import ./rules/vector { Vector }
import ./sketching
import ./tools
import ./viewport

// How near a thing has to be to count as pressed, in pixels.
const mouse_radius = 9.0
const finger_radius = 18.0

// A press is a click until it has moved by this share of its radius.
const slop = 0.3

// A pointer's place and radius on the sheet, in meters.
data Press { pointer: Int, at: Vector, radius: F64 }

type Work = bending(Bend, Hit) | carrying(Hit) | sketching | nothing

// A drag is only good for the revision of the survey that it began on.
data Drag { revision: Int, work: Work }

var pressed: Press? = none
var drag: Drag? = none

// How far a bend spreads along its line, in meters.
pub var reach = 60

// Where a mouse, a pen or the keyboard's cursor last was on the sheet.
pub var place: Vector? = none

// What a press would take hold of, or during a drag, where that is now.
pub var target: Hit? = none

// Whether the lines can't go as far as they're being dragged.
pub var is_held_back = false

pub live is_dragging = @drag is not none
pub live can_grab = @target is some(hit) and tools.can_move(hit.item)

// Whether the pointer holds nothing, so that moving it may pan the map.
pub live is_free = @pressed is none or @drag?.work is some(:nothing)

pub fn point_at(place: Vector) { @place = place }
pub fn aim_at(hit: Hit?) { @target = hit }
pub fn set_reach(meters: Int) { @reach = meters }

fn Press.of(event: PointerEvent) -> Press {
  Press {
    pointer: event.id,
    at: viewport.place_under(event),
    radius: viewport.meters_per_pixel(event)
      * if event.touch { finger_radius } else { mouse_radius },
  }
}

pub fn press(event: PointerEvent) {
  // A second finger calls off what the first began.
  if @pressed is not none { cancel() }
  if event.button != 0 or viewport.is_pinching { return }

  // A finger doesn't take the focus from a field, whose entry would be lost with the selection.
  if document.active_element?.as<HTMLElement>() is some(focused) { focused.blur() }
  @pressed = Press.of(event)
}

// The browser follows a tap with a mouse's press, which gives the map the focus. If a field has it
// by then, the tap has just readied that field.
pub fn leave_focus_in_field(event: PointerEvent) {
  is_in_field = document.active_element?.as<HTMLInputElement>() is not none
  if event.button == 0 and is_in_field { event.prevent_default() }
}

pub fn move(event: PointerEvent) {
  now = Press.of(event)
  @place = if event.touch { none } else { now.at }
  start = @pressed else {
    @target = if event.touch { none } else { tools.pick(now.at, now.radius) }
    return
  }

  if start.pointer != now.pointer { return }
  if @drag is none and now.at.distance_to(start.at) > slop * start.radius { take_hold(start) }
  under_way = @drag else return
  if under_way.revision != desk.revision { return cancel() }
  follow(under_way.work, start.at, now)
}

fn take_hold(press: Press) {
  sketching.stop()
  hit = tools.pick(press.at, press.radius)
  if hit is some(found) { desk.select(found.item) }
  @drag = Drag { revision: desk.revision, work: work_on(hit) }
}

fn work_on(found: Hit?) -> Work {
  if tools.current == :contour { return :sketching }
  hit = found else return :nothing
  match hit.item {
    :line(line) => :bending(Bend.grab(desk.survey.contours, line, hit.at, F64(@reach)), hit)
    else => if tools.can_move(hit.item) { :carrying(hit) } else { :nothing }
  }
}

fn follow(work: Work, from: Vector, now: Press) {
  to = now.at
  offset = to - from
  match work {
    :bending(bend, hit) => {
      pulled = bend.pull(offset)
      desk.preview(Survey { ..desk.survey, contours: pulled.contours })
      @is_held_back = pulled.offset != offset
      @target = Hit { ..hit, at: hit.at + pulled.offset }
    }
    // Each move starts from the settled survey, so a corner keeps nothing from a spot that it has
    // passed over. It stays where it last was while it's right on the next corner.
    :carrying(hit) => desk.preview(
      editing.with_dragged(desk.settled, hit.item, hit.at + offset, now.radius) catch _ { return }
    )
    :sketching => {
      if not sketching.is_drawing { sketching.extend_to(from) }
      sketching.extend_to(to)
    }
    :nothing => {}
  }
}

pub fn lift(event: PointerEvent) {
  start = @pressed else return
  if start.pointer != event.id { return }
  match @drag?.work {
    none => tools.click(start.at, start.radius)
    some(:sketching) => sketching.finish()
    else => desk.commit(desk.survey)
  }

  cancel()
  move(event)
}

// Puts back whatever is being dragged.
pub fn cancel() {
  desk.drop_preview()
  @pressed = none
  @drag = none
  sketching.stop()
  @target = none
  @is_held_back = false
}

pub fn leave() {
  @place = none
  if @pressed is none { @target = none }
}
