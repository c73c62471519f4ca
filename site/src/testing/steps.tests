// Working the page with a mouse, a finger or the keys.
import test_tabs { BrowserTab, css }

// Presses at the first place on the map, and moves through the others without letting go.
pub fn start_stroke(tab: BrowserTab, places: [(F64, F64)], is_finger: Bool = false) {
  (x, y) = places[0]
  if is_finger {
    tab.finger_down(css("#map"), x, y)
  } else {
    move_to(tab, x, y)
    tab.pointer_down()
  }

  for (next_x, next_y) in places[1..] { move_to(tab, next_x, next_y, is_finger: is_finger) }
}

pub fn move_to(tab: BrowserTab, x: F64, y: F64, is_finger: Bool = false) {
  if is_finger { tab.finger_move(css("#map"), x, y) } else { tab.point_at(css("#map"), x, y) }
}

pub fn stroke(tab: BrowserTab, places: [(F64, F64)], is_finger: Bool = false) {
  start_stroke(tab, places, is_finger: is_finger)
  if is_finger { tab.finger_up() } else { tab.pointer_up() }
}

pub fn start_drag(tab: BrowserTab, x: F64, y: F64, to_x: F64, to_y: F64) {
  start_stroke(tab, [(x, y), (to_x, to_y)])
}

pub fn drag(tab: BrowserTab, x: F64, y: F64, to_x: F64, to_y: F64) {
  stroke(tab, [(x, y), (to_x, to_y)])
}

pub fn click_at(tab: BrowserTab, x: F64, y: F64) { drag(tab, x, y, x, y) }

pub fn tap_at(tab: BrowserTab, x: F64, y: F64) { stroke(tab, [(x, y)], is_finger: true) }

pub fn press_at(tab: BrowserTab, x: F64, y: F64, is_finger: Bool) {
  if is_finger { tap_at(tab, x, y) } else { click_at(tab, x, y) }
}

pub fn enter(tab: BrowserTab, field: Str, text: Str) {
  tab.type(field, text)
  tab.press("enter")
}

// Unlike `tab.type`, this leaves the focus wherever the page has put it.
pub fn type_keys(tab: BrowserTab, text: Str) {
  for key in text.chars { tab.press("{key}") }
}

pub fn press_times(tab: BrowserTab, key: Str, times: Int) {
  for _ in 0..times { tab.press(key) }
}
