import test_tabs { css, open_tab }
import ./rules/banks { bank }
import ./rules/marshes { level_wall, marsh, store_marsh }
import ./rules/shapes { spot }
import ./testing/filing { open_with, store_survey }
import ./testing/reading { flags, house_rows, lines_of, saved_survey }
import ./testing/steps { click_at, drag, enter, move_to, start_drag, start_stroke }

with test_tabs

test "Saltby's three flags can be cleared by dragging, which shows a lower gap in the dunes" {
  tab = open_tab("/")
  expect tab.has_text(css(".story"), "1.55 m")
  drag(tab, 162.0, 106.0, 208.0, 106.0)
  expect flags(tab) == ["2.35", "0.85"]
  expect tab.has_text(css(".story"), "reaches 1.3")
  drag(tab, 222.0, 284.0, 222.0, 262.0)
  drag(tab, 497.0, 192.0, 474.0, 184.0)
  expect flags(tab).is_empty()
}

test "the map follows a drag, which is saved as one step when it's let go" {
  tab = open_with(bank())
  expect lines_of(tab, ".leader")[0].map(it => (it.x, it.y)) == [(202.0, 310.0), (202.0, 300.0)]
  start_drag(tab, 202.0, 100.0, 202.0, 95.0)
  expect flags(tab) == ["1.30"]
  move_to(tab, 202.0, 80.0)
  expect flags(tab).is_empty() and saved_survey(tab) == bank()
  tab.pointer_up()
  lowest = lines_of(tab, ".selected .line")[0].map(it => it.y).max() else 0.0
  expect 319.5 < lowest < 320.5

  tab.click("Undo")
  expect flags(tab) == ["1.30"] and saved_survey(tab) == bank() and tab.is_disabled("Undo")
  tab.press("ctrl+shift+z")
  tab.reload()
  expect flags(tab).is_empty()
}

test "a line that's dragged at another pushes it, and stops when that has nowhere to go" {
  tab = open_with(bank())
  start_drag(tab, 100.0, 100.0, 100.0, 22.0)
  expect tab.count(css(".held-back")) == 0
  move_to(tab, 100.0, 1.0)
  expect tab.count(css(".held-back")) == 1
  tab.pointer_up()
  lowest = saved_survey(tab).contours.lines.map(line => line.points.map(it => it.y).max() else 0)
  expect 3780 < lowest[1] < lowest[0] and lowest[2] == 2800
}

test "Escape or Undo calls off a drag, and nothing comes of the rest of it" {
  tab = open_with(bank())
  start_drag(tab, 202.0, 100.0, 202.0, 80.0)
  tab.press(each("escape", "ctrl+z"))
  move_to(tab, 202.0, 70.0)
  tab.pointer_up()
  expect flags(tab) == ["1.30"] and tab.is_disabled("Undo") and saved_survey(tab) == bank()
}

test "an interrupted touch puts the line back" {
  tab = open_with(bank())
  start_stroke(tab, [(202.0, 100.0), (202.0, 80.0)], is_finger: true)
  expect flags(tab).is_empty()
  tab.cancel_touch()
  expect flags(tab) == ["1.30"] and tab.is_disabled("Undo")
}

test "a click selects a line without changing it" {
  tab = open_with(bank())
  click_at(tab, 100.0, 19.0)
  expect tab.count(css(".shore.selected")) == 1 and tab.is_disabled("Undo")
}

test "another tab's change ends a drag here, and isn't overwritten" {
  tab = open_with(bank())
  start_drag(tab, 202.0, 100.0, 202.0, 80.0)
  emptied = Survey { ..bank(), houses: [] }
  store_survey(tab, emptied)
  move_to(tab, 202.0, 70.0)
  tab.pointer_up()
  expect saved_survey(tab) == emptied and house_rows(tab).is_empty() and tab.is_disabled("Undo")
}

test "Undo can't erase another tab's work" {
  tab = open_with(bank())
  drag(tab, 202.0, 100.0, 202.0, 80.0)
  expect tab.is_enabled("Undo")
  store_survey(tab, Survey { ..bank(), title: "Theirs" })
  expect tab.value("Name of this survey") == "Theirs" and tab.is_disabled("Undo")
}

test "the slider sets how much of a line bends" {
  tab = open_with(bank())
  tab.type("Length of a bend", "120")
  drag(tab, 300.0, 100.0, 300.0, 60.0)
  bent = lines_of(tab, ".selected .line")[0].filter(point => point.y > 300.0)
  expect 180.0 < bent[0].x < 200.0 and 400.0 < bent[bent.size - 1].x < 420.0
}

test "a right click takes hold of nothing, and doesn't spoil the next drag" {
  tab = open_with(bank())
  move_to(tab, 202.0, 100.0)
  tab.right_click(css("#map"))
  move_to(tab, 202.0, 80.0)
  expect flags(tab) == ["1.30"]
  drag(tab, 202.0, 100.0, 202.0, 80.0)
  expect flags(tab).is_empty()
}

test "a tool that adds things picks just its own kind, and Drag picks a house before a spot" {
  tab = open_with(store_marsh([]))
  tab.click("Add spot")
  click_at(tab, 402.0, 110.0)
  enter(tab, "Spot height (m)", "0.50")
  measured = Survey { ..store_marsh([]), spots: [spot(402.0, 110.0, 50)] }
  expect saved_survey(tab) == measured
  expect house_rows(tab) == ["Store (reached) 0.50 m 0.50 m Doorstep"]

  for (tool, east, picked) in [
    ("Add house", 403.0, "Store"), ("Add spot", 403.0, "0.50"), ("Drag", 402.0, "Store"),
  ] {
    tab.click(tool)
    click_at(tab, east, 110.0)
    expect tab.texts(css("#map .selected")) == [picked] and saved_survey(tab) == measured
  }
}

test "where two walls join, Drag selects the later one's corner, and Draw wall moves the earlier's" {
  west = level_wall(190, [(100.0, 200.0), (200.0, 200.0)], name: "West")
  east = level_wall(190, [(200.0, 200.0), (300.0, 200.0)], name: "East")
  tab = open_with(marsh([west, east]))
  click_at(tab, 200.0, 200.0)
  expect tab.value("Wall name") == "East" and tab.value("Corner") == "0"
  tab.click("Draw wall")
  drag(tab, 200.0, 200.0, 200.0, 250.0)
  expect saved_survey(tab).walls
    == [level_wall(190, [(100.0, 200.0), (200.0, 250.0)], name: "West"), east]
}
