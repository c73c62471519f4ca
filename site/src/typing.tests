// What's entered in a field is kept, and what's canceled is dropped.
import test_tabs { css, open_tab }
import ./reading { house_rows, saved_survey, tap_at, type_keys }
import ./rules/shapes { place }
import ./rules/spots { Spot }
import ./samples { Sample }

with test_tabs

test "the height and the name that are typed after a tap go to the new spot and house" {
  tab = open_tab("/")
  tab.click("Add spot")
  tap_at(tab, 358.0, 170.0)
  type_keys(tab, "1.10")
  tab.press("enter")
  spots = saved_survey(tab).spots
  expect spots.size == 19
  expect spots == Sample.saltby.survey().spots + [Spot { at: place(358.0, 230.0), height: 110 }]
  expect house_rows(tab).has("Mill Cottage 0.41 m 1.35 m Gap A")

  tab.click("Add house")
  tap_at(tab, 420.0, 100.0)
  type_keys(tab, "Barn")
  tab.press("backspace")
  tab.press("enter")
  houses = saved_survey(tab).houses
  expect houses.size == 8 and houses[7].name == "Bar"
}
