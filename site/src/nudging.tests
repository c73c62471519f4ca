import test_tabs { css }
import ./reading { bank, click_at, flags, open_with, saved_survey }
import ./rules/shapes { at }

with test_tabs

test "a flag can be cleared with the keyboard alone" {
  tab = open_with(bank())
  tab.press_in(css("#map"), "n")
  tab.press("n")
  expect tab.value("Contour height (m)") == "1.00"

  // The grip starts at x = 300, and each slide takes it 15 m.
  for _ in 0..6 { tab.press("[") }
  expect tab.attribute(css(".grip > g"), "transform") == "translate(210.0 300.0)"
  tab.press("down")
  tab.press("down")
  expect flags(tab) == ["1.30"]
  tab.press("down")
  expect flags(tab).is_empty()
}

test "the arrows bend a line where it was clicked" {
  tab = open_with(bank())
  click_at(tab, 202.0, 300.0)
  for _ in 0..3 { tab.press("down") }
  expect flags(tab).is_empty()
}

test "a house can be added and moved with the keyboard" {
  tab = open_with(bank())
  tab.press_in(css("#map"), "h")
  tab.press("enter")
  tab.press_in(css("#map"), "right")
  expect saved_survey(tab).houses[2].at == at(304, 200)
  tab.press("shift+n")
  expect tab.value("Name") == "Beach"
}
