import test_tabs { BrowserTab, css }
import ./reading { bank, click_at, flags, open_with, saved_survey }
import ./rules/shapes { at }

with test_tabs

test "a flag can be cleared with the keyboard alone" {
  tab = open_with(bank())
  tab.press_in(css("#map"), "n")
  tab.press("n")
  expect tab.value("Contour height (m)") == "1.00"

  // The grip starts at x = 300, and each slide takes it 15 m.
  for _ in 0..6 { tab.press("[") }
  expect tab.attribute(css(".grip > g"), "transform") == "translate(210.0 300.0)"
  tab.press("down")
  tab.press("down")
  expect flags(tab) == ["1.30"]
  tab.press("down")
  expect flags(tab).is_empty()
}

test "the arrows bend a line where it was clicked" {
  tab = open_with(bank())
  click_at(tab, 202.0, 300.0)
  for _ in 0..3 { tab.press("down") }
  expect flags(tab).is_empty()
}

test "a house can be added and moved with the keyboard" {
  tab = open_with(bank())
  tab.press_in(css("#map"), "h")
  tab.press("enter")
  tab.press_in(css("#map"), "right")
  expect saved_survey(tab).houses[2].at == at(304, 200)
  tab.press("shift+n")
  expect tab.value("Name") == "Beach"
}

fn press_times(tab: BrowserTab, key: Str, times: Int) {
  for _ in 0..times { tab.press(key) }
}

// It's a square of 32 m, from the middle of the sheet.
fn draw_a_square(tab: BrowserTab) {
  tab.press("enter")
  for key in ["right", "down", "left", "up"] {
    press_times(tab, key, 8)
    tab.press("enter")
  }

  tab.press("enter")
}

test "a contour can be drawn with the keyboard" {
  tab = open_with(bank())
  tab.press_in(css("#map"), "c")
  draw_a_square(tab)
  expect saved_survey(tab).contours.lines.size == 4 and tab.is_focused("Contour height (m)")
}

// The place is 22 m behind the bank, at 1 m − 50 cm × 22 / 47.
test "the arrows read the ground, and pan a map that's zoomed in" {
  tab = open_with(bank())
  for _ in 0..2 { tab.click("Zoom in") }
  expect tab.attribute(css("#map"), "viewBox") == "225 150 150 100"
  tab.focus(css("#map"))
  press_times(tab, "down", 14)
  expect tab.texts(css(".readout b")) == ["0.77 m", "1.14 m"]
  expect tab.attribute(css("#map"), "viewBox") == "225 166 150 100"
}
