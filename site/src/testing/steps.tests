// Working the page with a mouse, a finger or the keys. Places on the map are east and north, in
// meters from its bottom left corner.
import test_tabs { BrowserTab, css }
import ../rules/shapes { down_from_top }

// Presses at the first place on the map, and moves through the others without letting go.
pub fn start_stroke(tab: BrowserTab, places: [(F64, F64)], is_finger: Bool = false) {
  (east, north) = places[0]
  if is_finger {
    tab.finger_down(css("#map"), east, down_from_top(north))
  } else {
    move_to(tab, east, north)
    tab.pointer_down()
  }

  for (next_east, next_north) in places[1..] {
    move_to(tab, next_east, next_north, is_finger: is_finger)
  }
}

pub fn move_to(tab: BrowserTab, east: F64, north: F64, is_finger: Bool = false) {
  (map, down) = (css("#map"), down_from_top(north))
  if is_finger { tab.finger_move(map, east, down) } else { tab.point_at(map, east, down) }
}

pub fn stroke(tab: BrowserTab, places: [(F64, F64)], is_finger: Bool = false) {
  start_stroke(tab, places, is_finger: is_finger)
  if is_finger { tab.finger_up() } else { tab.pointer_up() }
}

pub fn start_drag(tab: BrowserTab, east: F64, north: F64, to_east: F64, to_north: F64) {
  start_stroke(tab, [(east, north), (to_east, to_north)])
}

pub fn drag(tab: BrowserTab, east: F64, north: F64, to_east: F64, to_north: F64) {
  stroke(tab, [(east, north), (to_east, to_north)])
}

pub fn click_at(tab: BrowserTab, east: F64, north: F64) { drag(tab, east, north, east, north) }

pub fn tap_at(tab: BrowserTab, east: F64, north: F64) {
  stroke(tab, [(east, north)], is_finger: true)
}

pub fn press_at(tab: BrowserTab, east: F64, north: F64, is_finger: Bool) {
  if is_finger { tap_at(tab, east, north) } else { click_at(tab, east, north) }
}

pub fn enter(tab: BrowserTab, field: Str, text: Str) {
  tab.type(field, text)
  tab.press("enter")
}

// Unlike `tab.type`, this leaves the focus wherever the page has put it.
pub fn type_keys(tab: BrowserTab, text: Str) {
  for key in text.chars { tab.press("{key}") }
}

pub fn press_times(tab: BrowserTab, key: Str, times: Int) {
  for _ in 0..times { tab.press(key) }
}
