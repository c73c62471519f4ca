import test_tabs { css, open_tab }
import ./rules/banks { bank }
import ./rules/shapes { down_from_top }
import ./testing/filing { open_rows, open_sample, open_with }
import ./testing/reading { flags, saved_survey }
import ./testing/steps { drag, enter, move_to, start_stroke }

with test_tabs

test "zoomed in, the ground stays under the lines, and they can still be dragged" {
  tab = open_with(bank())
  tab.click("Zoom in")
  expect tab.attribute(css("#map"), "viewBox") == "150 100 300 200"
  (map, ground) = (tab.bounding_box(css("#map")), tab.bounding_box(css("#terrain")))
  expect (ground.width - map.width * 2.0).abs() < 1.0
  expect (ground.x - (map.x - map.width / 2.0)).abs() < 1.0
  expect (ground.y - (map.y - map.height / 2.0)).abs() < 1.0

  // Dragging bare ground pans the map, here as far as the sheet's bottom edge.
  drag(tab, 300.0, 160.0, 300.0, 290.0)
  expect tab.attribute(css("#map"), "viewBox") == "150 200 300 200" and saved_survey(tab) == bank()
  drag(tab, 202.0, 100.0, 202.0, 80.0)
  expect flags(tab).is_empty() and tab.attribute(css("#map"), "viewBox") == "150 200 300 200"
}

test "a CSV leaves the view and the tool alone, and another survey starts both afresh" {
  tab = open_tab("/")
  tab.click("Zoom in")
  tab.click("Add spot")
  (view, tool) = if each(true, false) {
    expect open_rows(tab, ["10,20,0.1"]) == ["Added 1 new spot."]
    ("150 100 300 200", "Add spot")
  } else {
    open_sample(tab, :gull_island)
    ("0 0 600 400", "Drag")
  }

  expect tab.attribute(css("#map"), "viewBox") == view
  expect tab.texts(css(".tools [aria-pressed=true]")) == [tool]
}

test "the zoom buttons go in, out, and back to the whole sheet" {
  tab = open_with(bank())
  for _ in 0..2 { tab.click("Zoom in") }
  tab.click("Zoom out")
  expect tab.attribute(css("#map"), "viewBox") == "150 100 300 200"
  tab.click("Zoom in")
  tab.click("Show all")
  expect tab.attribute(css("#map"), "viewBox") == "0 0 600 400"
}

test "a second finger turns a drag into a pinch, and the line goes back" {
  tab = open_with(bank())
  start_stroke(tab, [(202.0, 100.0), (202.0, 80.0)], is_finger: true)
  tab.finger_down(css("#map"), 300.0, down_from_top(200.0), finger: 2)
  tab.finger_move(css("#map"), 400.0, down_from_top(300.0), finger: 2)
  tab.finger_up(finger: 2)
  tab.finger_up()
  expect tab.attribute(css("#map"), "viewBox") != "0 0 600 400" and saved_survey(tab) == bank()
}

test "the readout gives the ground and the flood level under the pointer" {
  tab = open_with(bank())
  move_to(tab, 102.0, 146.0)
  expect tab.texts(css(".readout b")) == ["0.75 m", "1.14 m"]
  tab.hover("Raise the sea")
  expect tab.count(css(".readout")) == 0
}

test "the ground is painted from the grid, and again when a line's height changes" {
  tab = open_with(bank())
  before = tab.color_at(css("#terrain"), 400.0, 100.0)
  expect before.g > before.r
  drag(tab, 50.0, 120.0, 50.0, 120.0)
  enter(tab, "Contour height (m)", "4")
  after = tab.color_at(css("#terrain"), 400.0, 100.0)
  expect after.r > after.g
}

test "the scale bar is as long as it says" {
  tab = open_with(bank())
  tab.click("Zoom in")
  share = tab.bounding_box(css(".scale-bar")).width / tab.bounding_box(css("#map")).width
  expect tab.texts(css(".scale-bar")) == ["20 m"] and (share * 300.0).round() == 20.0
}
