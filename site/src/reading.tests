// Helpers with which page tests read the map back.
import json
import test_tabs { BrowserTab, css, open_blank_tab, wait }
import ./map/outline { is_enclosed }
import ./rules/shapes { across, at, untangled }
import ./rules/spots { Spot }
import ./rules/survey { House, Survey }
import ./rules/vector { Vector }

pub fn lines_of(tab: BrowserTab, selector: Str) -> List<List<Vector>> {
  path = tab.attribute(css(selector), "d") else panic("it isn't a path")
  path.split('M').list().filter(line => not line.is_empty()).map(line => {
    line.split('L').list().map(pair => {
      (x, some(y)) = pair.cut(' ') else panic("a point has two numbers")
      Vector { x: number(x), y: number(y) }
    })
  })
}

fn number(text: Str) -> F64 { text.to_float() else panic("{text} isn't a number") }

pub fn covers(tab: BrowserTab, selector: Str, x: F64, y: F64) -> Bool {
  is_enclosed(Vector { x, y }, lines_of(tab, selector))
}

// Presses at one place on the map, and moves to another without letting go.
pub fn start_drag(tab: BrowserTab, x: F64, y: F64, to_x: F64, to_y: F64) {
  tab.point_at(css("#map"), x, y)
  tab.pointer_down()
  tab.point_at(css("#map"), to_x, to_y)
}

pub fn drag(tab: BrowserTab, x: F64, y: F64, to_x: F64, to_y: F64) {
  start_drag(tab, x, y, to_x, to_y)
  tab.pointer_up()
}

pub fn click_at(tab: BrowserTab, x: F64, y: F64) { drag(tab, x, y, x, y) }

pub fn tap_at(tab: BrowserTab, x: F64, y: F64) {
  tab.finger_down(css("#map"), x, y)
  tab.finger_up()
}

pub fn press_at(tab: BrowserTab, x: F64, y: F64, is_finger: Bool) {
  if is_finger { tap_at(tab, x, y) } else { click_at(tab, x, y) }
}

// Unlike `tab.type`, this leaves the focus wherever the page has put it.
pub fn type_keys(tab: BrowserTab, text: Str) {
  for key in text.chars { tab.press("{key}") }
}

pub fn flags(tab: BrowserTab) -> List<Text> { tab.texts(css(".spot.flagged")) }
pub fn house_rows(tab: BrowserTab) -> List<Text> { tab.texts(css(".houses tr:has(.row-link)")) }

// A coast that's simple enough to work out by hand. It rises evenly from 0 m at y = 380 to 1 m at
// y = 300. A bank above 1 m runs from there to y = 280, and the land falls away behind it.
pub fn bank() -> Survey {
  Survey {
    title: "Bank",
    contours: untangled([across(0, 380), across(100, 300), across(100, 280)]),
    spots: [Spot { at: at(202, 310), height: 130 }],
    houses: [House { name: "Farm", at: at(502, 254) }, House { name: "Beach", at: at(402, 342) }],
  }
}

pub fn open_with(survey: Survey, browser: Str = "tab") -> BrowserTab {
  tab = open_blank_tab(browser: browser)
  tab.store(:local, "survey", json.encode(survey))
  tab.visit("/")
  tab
}

pub fn open_file(tab: BrowserTab, text: Str) {
  tab.add_file("chosen.txt", "text/plain", text.bytes)
  tab.type(css("input[type=file]"), "chosen.txt")
  wait(100ms)
}

// Returns all that the page says about the file.
pub fn open_rows(tab: BrowserTab, rows: [Text]) -> List<Text> {
  earlier = tab.count(css(".toast"))
  open_file(tab, "east,north,height,wall\n{rows.join("\n")}")
  notices(tab)[..tab.count(css(".toast")) - earlier]
}

// They're listed newest first, each with a button.
pub fn notices(tab: BrowserTab) -> List<Text> {
  tab.texts(css(".toast")).map(text => text.replace(" ×", ""))
}

pub fn saved_survey(tab: BrowserTab) -> Survey {
  json.try_decode<Survey>(tab.stored(:local, "survey") else "") else panic("no survey is saved")
}
