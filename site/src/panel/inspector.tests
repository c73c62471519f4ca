import test_tabs { BrowserTab, css }
import ../rules/marshes { level_wall, marsh, ring, sea_wall, store_marsh }
import ../rules/shapes { corner }
import ../testing/filing { open_with }
import ../testing/reading { house_rows, saved_survey }
import ../testing/steps { click_at, drag, enter }

with test_tabs

test "a corner's height and place are typed, and the figures follow" {
  tab = open_with(marsh([sea_wall()]))
  click_at(tab, 400.0, 100.0)
  expect tab.value("Crest (m)") == "1.60" and tab.value("Corner") == "2"
  enter(tab, "Crest (m)", "1.25")
  enter(tab, "East (m)", "390")
  enter(tab, "North (m)", "96")
  expect saved_survey(tab).walls[0].corners[2] == corner(390.0, 96.0, 125)
  expect house_rows(tab)[1] == "Store 0.64 m 1.25 m without walls 0.64 m Gap A on Sea Wall"
  expect tab.attribute(css(".gap"), "transform") == "translate(390.0 304.0)"
  for _ in 0..3 { tab.click("Undo") }
  expect saved_survey(tab) == marsh([sea_wall()])
}

test "a closed wall's two ends are typed separately, so that can open it" {
  places = [(380.0, 90.0), (420.0, 90.0), (420.0, 130.0), (380.0, 130.0), (380.0, 90.0)]
  tab = open_with(store_marsh([level_wall(200, places, name: "Ring")]))
  expect house_rows(tab) == ["Store 0.64 m 2.00 m without walls 0.64 m Gap A on Ring"]
  click_at(tab, 380.0, 110.0)
  tab.type("Corner", "1")
  expect tab.value("Corner") == "0"
  enter(tab, "East (m)", "400")
  expect saved_survey(tab).walls == [level_wall(200, [(400.0, 90.0)] + places[1..], name: "Ring")]
  expect house_rows(tab) == ["Store (reached) 0.64 m 0.64 m Doorstep"]
}

test "a wall is given one height, renamed and removed, and the Drag tool doesn't move it" {
  tab = open_with(marsh([ring(), sea_wall()]))
  drag(tab, 380.0, 100.0, 380.0, 80.0)
  drag(tab, 250.0, 100.0, 250.0, 80.0)
  expect tab.is_disabled("Undo") and tab.value("All corners (m)") == ""
  enter(tab, "All corners (m)", "1.75")
  enter(tab, "Wall name", " Mole ")
  enter(tab, "Wall name", " ")
  expect saved_survey(tab).walls[1].corners.map(it => it.height) == [175, 175, 175, 175, 175]
  expect house_rows(tab)[1] == "Store 0.64 m 1.75 m without walls 0.64 m Gap A on Mole"
  tab.type("Corner", "3")
  tab.click("Remove this wall")
  expect saved_survey(tab) == marsh([ring()]) and tab.count(css(".corner")) == 0
}

test "a corner is inserted on the crest, even from the last one, and removed" {
  tab = open_with(marsh([sea_wall()]))
  (east, position, inserted) =
    each((380.0, 2, corner(390.0, 100.0, 175)), (599.0, 4, corner(509.5, 100.0, 190)))
  click_at(tab, east, 100.0)
  tab.click("Insert a corner")
  expect saved_survey(tab).walls[0].corners[position] == inserted
  expect tab.value("Corner") == "{position}" and tab.is_focused("Crest (m)")
  tab.click("Remove this corner")
  expect saved_survey(tab) == marsh([sea_wall()]) and tab.value("Corner") == "{position - 1}"
}

test "a change that would break a wall's rules is refused, with the reason" {
  walls = [
    level_wall(190, [(100.0, 100.0), (200.0, 100.0), (100.0, 100.0)]),
    level_wall(190, [(300.0, 100.0), (300.1, 100.0)]),
  ]

  tab = open_with(marsh(walls))
  (east, step, reason) = each(
    (200.0, "Remove this corner", "share a place"),
    (200.0, "East (m)", "share a place"),
    (300.0, "Insert a corner", "share a place"),
    (300.0, "Remove this corner", "only one corner"),
  )
  click_at(tab, east, 100.0)
  if step == "East (m)" { enter(tab, step, "100") } else { tab.click(step) }
  expect tab.has_text(css(".toast"), reason) and tab.is_disabled("Undo")
}

test "the keys select a wall, and go from corner to corner" {
  tab = open_with(marsh([sea_wall(), ring()]))
  tab.press_in(css("#map"), "shift+n")
  expect tab.value("Wall name") == "Ring"
  for key in ["]", "]", "]", "["] { tab.press(key) }
  expect tab.value("East (m)") == "142.0"
  tab.press("shift+n")
  expect tab.value("Wall name") == "Sea Wall"
  tab.press("delete")
  expect saved_survey(tab) == marsh([ring()])
}
