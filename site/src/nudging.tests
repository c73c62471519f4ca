import test_tabs { BrowserTab, css }
import ./rules/banks { bank }
import ./rules/shapes { place }
import ./rules/spots { Spot }
import ./rules/survey { House }
import ./rules/walls { Wall }
import ./testing/filing { open_with }
import ./testing/reading { flags, saved_survey }
import ./testing/steps { click_at, drag, press_times, stroke }

with test_tabs

test "a flag can be cleared with the keyboard alone" {
  tab = open_with(bank())
  tab.press_in(css("#map"), "n")
  tab.press("n")
  expect tab.value("Contour height (m)") == "1.00"

  // The grip starts at 300 east, and each slide takes it 15 m.
  for _ in 0..6 { tab.press("[") }
  expect tab.attribute(css(".grip > g"), "transform") == "translate(210.0 300.0)"
  tab.press("down")
  tab.press("down")
  expect flags(tab) == ["1.30"]
  tab.press("down")
  expect flags(tab).is_empty()
}

test "the arrows bend a line where it was clicked" {
  tab = open_with(bank())
  click_at(tab, 202.0, 100.0)
  for _ in 0..3 { tab.press("down") }
  expect flags(tab).is_empty()
}

test "a house can be added and moved with the keyboard" {
  tab = open_with(bank())
  tab.press_in(css("#map"), "h")
  tab.press("enter")
  tab.press_in(css("#map"), "right")
  expect saved_survey(tab).houses[2].at == place(304.0, 200.0)
  tab.press("shift+n")
  expect tab.value("Name") == "Beach"
}

// Its sides are 32 m, and it starts from the middle of the sheet.
const square: List<(F64, F64)> = [
  (300.0, 200.0), (332.0, 200.0), (332.0, 168.0), (300.0, 168.0), (300.0, 200.0),
]

fn go_round_the_square(tab: BrowserTab) {
  tab.press("enter")
  for key in ["right", "down", "left", "up"] {
    press_times(tab, key, 8)
    tab.press("enter")
  }
}

test "a contour can be drawn with the keyboard" {
  tab = open_with(bank())
  tab.press_in(css("#map"), "c")
  go_round_the_square(tab)
  tab.press("enter")
  expect saved_survey(tab).contours.lines.size == 4 and tab.is_focused("Contour height (m)")
}

// The place is 22 m behind the bank, at 1 m − 50 cm × 22 / 47.
test "the arrows read the ground, and pan a map that's zoomed in" {
  tab = open_with(bank())
  for _ in 0..2 { tab.click("Zoom in") }
  expect tab.attribute(css("#map"), "viewBox") == "225 150 150 100"
  tab.focus(css("#map"))
  press_times(tab, "down", 14)
  expect tab.texts(css(".readout b")) == ["0.77 m", "1.14 m"]
  expect tab.attribute(css("#map"), "viewBox") == "225 166 150 100"
}

// A new tool won't compile until it has a case here.
test "every tool does by the keyboard what it does by the pointer" {
  set_time_limit(2m)
  tool = each(tools.Tool.all)
  (by_pointer, by_keys) = (open_with(bank()), open_with(bank(), browser: "other"))
  by_pointer.click(tool.label)
  by_keys.click(tool.label)
  by_keys.focus(css("#map"))
  match tool {
    :drag => {
      drag(by_pointer, 300.0, 100.0, 300.0, 96.0)
      for key in ["n", "n", "down"] { by_keys.press(key) }
    }
    :contour => {
      stroke(by_pointer, square)
      go_round_the_square(by_keys)
      by_keys.press("enter")
    }
    :wall => {
      for (east, north) in square { click_at(by_pointer, east, north) }
      go_round_the_square(by_keys)
    }
    :spot | :house => {
      click_at(by_pointer, 292.0, 196.0)
      for key in ["left", "left", "down", "enter"] { by_keys.press(key) }
    }
  }

  expect saved_survey(by_pointer) != bank()
  expect figures_of(saved_survey(by_keys)) == figures_of(saved_survey(by_pointer))
}

// A pointer is only as exact as a pixel, so a line is known by its height and how far it reaches.
fn figures_of(survey: Survey) -> (List<(Int, Int, Int)>, List<Spot>, List<House>, List<Wall>) {
  lines = survey.contours.lines.map(line => {
    (
      Int(line.height),
      to_meters(line.points.map(it => Int(it.x)).max()),
      to_meters(line.points.map(it => Int(it.y)).max()),
    )
  })

  (lines, survey.spots, survey.houses, survey.walls)
}

fn to_meters(tenths: Int?) -> Int { ((tenths else 0) + 5) / 10 }

test "Escape or Undo calls off a contour that the keys have begun, and nothing else" {
  tab = open_with(bank())
  tab.type("Name of this survey", "Mine")
  tab.press_in(css("#map"), "c")
  for key in ["enter", "right", "enter", "down"] { tab.press(key) }
  expect tab.attribute(css(".stroke"), "d") == "M300.0 200.0L304.0 200.0L304.0 204.0"
  tab.press(each("escape", "ctrl+z"))
  expect tab.count(css(".stroke")) == 0 and saved_survey(tab).title == "Mine"
}

test "zoomed in, the view goes to what the keys select" {
  tab = open_with(bank())
  for _ in 0..2 { tab.click("Zoom in") }
  tab.press_in(css("#map"), "shift+n")
  expect tab.value("Name") == "Beach"
  view = (tab.attribute(css("#map"), "viewBox") else "").words().list()
  expect view.map(it => (it.to_float() else 0.0).to_fixed(3)).join(" ")
    == "267.000 252.000 150.000 100.000"
}

test "the cursor stops at the sheet's edge" {
  tab = open_with(bank())
  tab.click("Zoom in")
  tab.focus(css("#map"))
  press_times(tab, "down", 52)
  expect tab.attribute(css(".cursor"), "transform") == "translate(300.0 400.0)"
}
