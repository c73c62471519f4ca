import test_tabs { BrowserTab, css }
import ./rules/banks { bank }
import ./rules/marshes { store_marsh }
import ./rules/shapes { along_north, place, untangled }
import ./testing/filing { open_with }
import ./testing/reading { flags, house_rows, lines_of, saved_survey }
import ./testing/steps { click_at, drag, enter, move_to, press_at, start_stroke }

with test_tabs

test "a new spot takes its typed height, and one on the bank makes a lower gap" {
  tab = open_with(bank())
  tab.click("Add spot")
  click_at(tab, 102.0, 110.0)
  expect tab.value("Spot height (m)") == "1.14" and tab.is_focused("Spot height (m)")
  enter(tab, "Spot height (m)", "0.99")
  expect flags(tab) == ["1.30", "0.99"]
  expect tab.has_text(css(".inspector"), "too low to be uphill of the 1 m line")
  expect house_rows(tab)[1] == "Farm 0.75 m 1.14 m Gap A"

  // A cell 4 m from the spot and 6 m from a line would be at 1.097 m, and is pulled 36/52 of the
  // way to the spot's height.
  enter(tab, "Spot height (m)", "1")
  expect flags(tab) == ["1.30"] and house_rows(tab)[1] == "Farm (reached) 0.75 m 1.03 m Gap A"
  expect tab.attribute(css(".gap"), "transform") == "translate(102.0 282.0)"
}

// The place is in front of the 1 m line, and the middle of its cell is behind it.
test "beside a line, the readout and a new spot give the ground on their own side of it" {
  tab = open_with(Survey {
    ..bank(),
    contours: untangled([along_north(20, 0), along_north(97, 100)]),
    spots: [],
  })

  tab.click("Add spot")
  move_to(tab, 102.0, 96.3)
  expect tab.texts(css(".readout b")) == ["0.96 m", "0.96 m"]
  click_at(tab, 102.0, 96.3)
  expect tab.value("Spot height (m)") == "0.96" and flags(tab).is_empty()
}

// The bank's 1.30 m spot is moved up onto it, and then a 1.10 m spot is put in the same cell.
test "a spot whose cell can't have its height says so" {
  tab = open_with(bank())
  click_at(tab, 202.0, 90.0)
  enter(tab, "North (m)", "110")
  expect tab.has_text(css(".inspector"), "helps to shape the ground")
  tab.click("Add spot")
  click_at(tab, 102.0, 110.0)
  tab.type("Spot height (m)", "1.1")
  enter(tab, "East (m)", "203")
  expect tab.has_text(css(".inspector"), "helps to shape the ground")
  tab.click("Spots all agree")
  tab.click("1.30 m")
  expect tab.has_text(css(".inspector"), "so the cell is at 1.10 m")
}

test "a height that's out of range or isn't a number changes nothing" {
  tab = open_with(bank())
  click_at(tab, 202.0, 90.0)
  expect tab.has_text(css(".inspector"), "too high to be downhill of the 1 m line")
  enter(tab, "Spot height (m)", each("51", "high", ""))
  expect tab.is_visible("Give a height from -5 to 50 m.") and tab.value("Spot height (m)") == "1.30"
  expect saved_survey(tab) == bank()
}

test "what's half typed goes to its own item when another is pressed" {
  tab = open_with(bank())
  click_at(tab, 202.0, 90.0)
  tab.type("Spot height (m)", "0.9")
  press_at(tab, 50.0, 20.0, each(false, true))
  expect saved_survey(tab).spots[0].height == 90 and tab.value("Contour height (m)") == "0.00"
}

test "a spot is dragged only with its own tool, and can be placed by its figures" {
  tab = open_with(bank())
  drag(tab, 202.0, 90.0, 202.0, 110.0)
  expect saved_survey(tab) == bank()
  tab.click("Add spot")
  drag(tab, 202.0, 90.0, 202.0, 110.0)
  expect flags(tab).is_empty() and saved_survey(tab).spots.size == 1
  tab.type("East (m)", "40")
  enter(tab, "North (m)", "30")
  expect saved_survey(tab).spots[0].at == place(40.0, 30.0)
}

test "a house is added, named, moved and removed" {
  tab = open_with(bank())
  tab.click("Add house")
  click_at(tab, 402.0, 38.0)
  expect house_rows(tab)[0] == "House 1 (reached) 0.23 m 0.23 m Doorstep"
  enter(tab, "Name", " Shed ")
  enter(tab, "Name", " ")
  expect tab.value("Name") == "Shed"
  drag(tab, 402.0, 38.0, 102.0, 146.0)
  expect house_rows(tab)[2] == "Shed 0.75 m 1.14 m Gap A"
  tab.press("delete")
  expect saved_survey(tab) == bank()
  tab.press("delete")
  expect saved_survey(tab) == bank()
}

test "a new house takes the first number that's free" {
  tab = open_with(store_marsh([]))
  tab.click("Add house")
  for east in [100.0, 200.0, 100.0] { click_at(tab, east, 200.0) }
  enter(tab, "Name", "Barn")
  for east in [300.0, 400.0] { click_at(tab, east, 200.0) }
  expect saved_survey(tab).houses.map(it => it.name)
    == ["Store", "Barn", "House 2", "House 1", "House 3"]
}

test "a line's height can be changed, and without the bank's back the land keeps rising" {
  tab = open_with(bank())
  click_at(tab, 50.0, 20.0)
  enter(tab, "Contour height (m)", "-1")
  expect house_rows(tab)[0] == "Beach (reached) −0.05 m −0.05 m Doorstep"

  // The farm is then 46 m beyond the last line, at 1 m + 50 cm × 46 / 71.
  click_at(tab, 50.0, 120.0)
  tab.click("Remove this contour")
  expect house_rows(tab)[1] == "Farm 1.32 m 1.32 m Doorstep" and tab.count(css(".gap")) == 0
}

test "keys that are typed in a field aren't taken for shortcuts" {
  tab = open_with(bank())
  click_at(tab, 502.0, 146.0)
  tab.type("Name", "shed")
  tab.press("backspace")
  tab.press("enter")
  expect saved_survey(tab).houses.map(it => it.name) == ["she", "Beach"]
}

fn draw(tab: BrowserTab, corners: [(F64, F64)]) {
  tab.click("Draw contour")
  start_stroke(tab, corners)
  expect lines_of(tab, ".stroke")[0].size == corners.size
  tab.pointer_up()
  expect tab.count(css(".stroke")) == 0
}

// The house is in the middle of a mound about 40 m across, so it's a fifth of a meter above its
// rim.
test "a ring that's drawn round a house lifts it" {
  tab = open_with(bank())
  draw(tab, [(382.0, 78.0), (422.0, 78.0), (422.0, 38.0), (382.0, 38.0), (382.0, 76.0)])
  expect tab.value("Contour height (m)") == "1.00" and tab.is_focused("Contour height (m)")
  enter(tab, "Contour height (m)", "2")
  expect house_rows(tab)[1] == "Beach 2.22 m 2.22 m Doorstep"
}

test "a drawn line that crosses another is refused, with the reason" {
  tab = open_with(bank())
  draw(tab, [(5.0, 60.0), (300.0, 110.0), (595.0, 60.0)])
  expect tab.is_visible("Contours can't cross or touch, so that line wasn't added.")
  expect saved_survey(tab) == bank()
}
