import random
import test_tabs { BrowserTab, css, open_tab }
import ./rules/marshes { level_wall, marsh, ring, sea_wall, store_marsh }
import ./rules/shapes { corner, spot }
import ./rules/survey { Survey }
import ./rules/walls { Wall }
import ./samples { Sample }
import ./testing/filing { open_rows, open_with, store_survey }
import ./testing/reading { flags, house_rows, notices, saved_survey }
import ./testing/steps { click_at, drag, enter, move_to, press_at, start_drag, stroke }

with test_tabs

fn with_a_spot() -> Survey { Survey { ..marsh([]), spots: [spot(321.5, 198.5, 135)] } }

// The ground at north 22 is at 0.01 m, and the spot is too far off to change that.
test "a first corner is 1 m above the ground, one on a spot is that spot, and the rest follow" {
  tab = open_with(with_a_spot())
  tab.click("Draw wall")
  is_finger = each(true, false)
  for (east, north) in [
    (50.0, 22.0), (150.0, 100.0), (324.0, 197.0), (400.0, 150.0), (401.0, 150.0),
  ] {
    press_at(tab, east, north, is_finger)
  }

  expected = [
    corner(50.0, 22.0, 101), corner(150.0, 100.0, 101), corner(321.5, 198.5, 135),
    corner(400.0, 150.0, 135),
  ]
  expect saved_survey(tab)
    == Survey { ..with_a_spot(), walls: [Wall { name: "Wall 1", corners: expected }] }
  expect tab.value("Wall name") == "Wall 1" and not tab.is_visible("Finish wall")
  expect tab.is_focused("Wall name")
}

test "the keys put a corner on a spot, and each corner's figures can be typed as it's added" {
  tab = open_with(with_a_spot())
  tab.press_in(css("#map"), "w")
  tab.press("enter")
  tab.type("Crest (m)", "2.4")
  tab.type("East (m)", "280")
  for key in ["up", "enter", "down"] { tab.press_in(css("#map"), key) }
  for _ in 0..5 { tab.press("right") }
  tab.press("enter")
  tab.click("Finish wall")
  expect saved_survey(tab).walls[0].corners
    == [corner(280.0, 200.0, 240), corner(300.0, 204.0, 240), corner(321.5, 198.5, 135)]
}

test "a wall drawn across Saltby's lowest gap moves its houses' spill point, until it's undone" {
  tab = open_tab("/")
  before = house_rows(tab)
  tab.click("Draw wall")
  click_at(tab, 340.0, 160.0)
  tab.type("Crest (m)", "2")
  click_at(tab, 370.0, 260.0)
  expect saved_survey(tab).walls[0].corners
    == [corner(340.0, 160.0, 200), corner(370.0, 260.0, 200)]
  expect house_rows(tab)[2..5] == [
    "Pound Farm 0.58 m 1.68 m Gap A",
    "Mill Cottage 0.41 m 1.78 m without walls 1.55 m Gap B",
    "Reed House 0.45 m 1.78 m without walls 1.55 m Gap B",
  ]
  expect flags(tab).size == 3
  tab.click("Undo")
  expect house_rows(tab) == before and not tab.is_visible("Finish wall")
}

test "a wall closes exactly on its first corner, which ends it" {
  tab = open_with(marsh([]))
  tab.click("Draw wall")
  for (east, north) in [(60.0, 160.0), (140.0, 160.0), (100.0, 240.0), (62.0, 159.0)] {
    click_at(tab, east, north)
  }

  ring = saved_survey(tab).walls[0].corners
  expect ring.size == 4 and ring[3] == ring[0] and not tab.is_visible("Finish wall")
  expect tab.texts(css(".wall-name")) == ["on Wall 1"]
}

test "Undo takes back one corner at a time, and a lone first corner is called off" {
  tab = open_with(marsh([]))
  tab.click("Draw wall")
  for east in [100.0, 200.0, 300.0] { click_at(tab, east, 100.0) }
  tab.press("ctrl+z")
  click_at(tab, 400.0, 100.0)
  tab.press("escape")
  drawn = saved_survey(tab)
  expect drawn.walls[0].corners.map(it => it.at.x) == [1000, 2000, 4000]

  click_at(tab, 100.0, 300.0)
  expect tab.count(css(".corner")) == 4
  tab.press(each("escape", "ctrl+z", "delete"))
  expect saved_survey(tab) == drawn and tab.count(css(".corner")) == 3
}

test "a lone first corner refuses bad figures, and isn't a wall when it's finished" {
  tab = open_with(store_marsh([]))
  tab.click("Draw wall")
  click_at(tab, 102.0, 162.0)
  expect tab.value("Crest (m)") == "2.01" and tab.count(css(".corner")) == 1
  enter(tab, "Crest (m)", "51")
  enter(tab, "North (m)", "9")
  expect notices(tab) == [
    "Give a place from 0.1 to 599.9 m east, and from 10 to 399.9 m north.",
    "Give a height from -5 to 50 m.",
  ]
  expect tab.value("Crest (m)") == "2.01" and tab.value("North (m)") == "162.0"
  tab.click("Finish wall")
  expect notices(tab)[0] == "A wall can't have only one corner."
  expect tab.count(css(".corner")) == 0 and tab.is_disabled("Undo")
}

fn corner_counts(tab: BrowserTab) -> List<(Text, Int)> {
  saved_survey(tab).walls.map(wall => (wall.name, Int(wall.corners.size)))
}

test "a wall that's undone altogether is ended, and Redo doesn't take it up again" {
  tab = open_with(store_marsh([]))
  tab.click("Draw wall")
  for east in [100.0, 200.0, 300.0] { click_at(tab, east, 200.0) }
  tab.click("Undo")
  expect tab.is_visible("Finish wall")
  tab.click("Undo")
  expect corner_counts(tab).is_empty() and not tab.is_visible("Finish wall")
  tab.click("Redo")
  expect corner_counts(tab) == [("Wall 1", 2)] and not tab.is_visible("Finish wall")
  for east in [100.0, 200.0] { click_at(tab, east, 250.0) }
  expect corner_counts(tab) == [("Wall 1", 2), ("Wall 2", 2)]
}

test "a new wall takes the first number that's free" {
  tab = open_with(store_marsh([level_wall(190, [(10.0, 50.0), (90.0, 50.0)], name: "Wall 2")]))
  tab.click("Draw wall")
  for north in [200.0, 250.0] {
    for east in [100.0, 200.0, 200.0] { click_at(tab, east, north) }
  }

  expect corner_counts(tab) == [("Wall 2", 2), ("Wall 1", 2), ("Wall 3", 2)]
}

test "a lone first corner outlasts a CSV's walls and another tab's change" {
  tab = open_with(marsh([]))
  tab.click("Draw wall")
  click_at(tab, 100.0, 200.0)
  if each(true, false) {
    expect open_rows(tab, ["1,100,2,Sea Wall", "599,100,2,Sea Wall"]) == ["Added 1 new wall."]
  } else {
    store_survey(tab, marsh([level_wall(200, [(1.0, 100.0), (599.0, 100.0)], name: "Sea Wall")]))
  }

  click_at(tab, 200.0, 200.0)
  expect corner_counts(tab) == [("Sea Wall", 2), ("Wall 1", 2)]
}

test "another tab's change ends the wall, so that no corner goes on one of theirs" {
  tab = open_with(marsh([]))
  tab.click("Draw wall")
  for east in [100.0, 200.0] { click_at(tab, east, 150.0) }
  store_survey(tab, marsh([sea_wall()]))
  click_at(tab, 300.0, 150.0)
  expect saved_survey(tab) == marsh([sea_wall()]) and tab.count(css(".wall")) == 1
}

test "a wall that would be one too many is refused" {
  survey = marsh(List.filled(50, level_wall(100, [(10.0, 50.0), (20.0, 50.0)])))
  tab = open_with(survey)
  tab.click("Draw wall")
  for east in [100.0, 200.0] { click_at(tab, east, 150.0) }
  expect tab.has_text(css(".toast"), "at most 50 walls") and saved_survey(tab) == survey
}

test "the figures follow a corner's drag, which is one step" {
  tab = open_with(marsh([sea_wall()]))
  tab.click("Draw wall")
  start_drag(tab, 599.0, 100.0, 500.0, 100.0)
  expect house_rows(tab)[1] == "Store (reached) 0.64 m 0.64 m Doorstep"
  move_to(tab, 599.0, 80.0)
  expect house_rows(tab)[1] == "Store 0.64 m 1.60 m without walls 0.64 m Gap A on Sea Wall"
  expect saved_survey(tab) == marsh([sea_wall()])
  tab.pointer_up()
  expect saved_survey(tab).walls[0].corners[4] == corner(599.0, 80.0, 190)
  tab.click("Undo")
  expect saved_survey(tab) == marsh([sea_wall()]) and tab.is_disabled("Undo")
}

test "a corner takes a spot's place and height if it's left there, and not if it passes over" {
  tab = open_with(Survey { ..with_a_spot(), walls: [sea_wall()] })
  tab.click("Draw wall")
  (east, expected) = each((323.0, corner(321.5, 198.5, 135)), (360.0, corner(360.0, 200.0, 160)))
  start_drag(tab, 400.0, 100.0, 321.0, 199.0)
  move_to(tab, east, 200.0)
  tab.pointer_up()
  expect saved_survey(tab).walls[0].corners[2] == expected
}

test "a closed wall stays closed when its first corner is dragged" {
  tab = open_with(marsh([ring()]))
  tab.click("Draw wall")
  drag(tab, 102.0, 158.0, 110.0, 130.0)
  moved = saved_survey(tab).walls[0].corners
  expect moved[0] == corner(110.0, 130.0, 250) and moved[4] == moved[0]
}

test "a corner isn't dragged on to the next one" {
  tab = open_with(Survey {
    ..with_a_spot(),
    walls: [level_wall(190, [(100.0, 100.0), (321.5, 198.5)])],
  })

  tab.click("Draw wall")
  start_drag(tab, 100.0, 100.0, 200.0, 150.0)
  move_to(tab, 321.0, 199.0)
  tab.pointer_up()
  expect saved_survey(tab).walls[0].corners[0] == corner(200.0, 150.0, 190)
}

test "an opening is closed by clicking or tapping its two sides" {
  haven = Sample.herring_haven.survey()
  tab = open_with(haven)
  is_finger = each(true, false)
  tab.click("Draw wall")
  press_at(tab, 200.0, 96.0, is_finger)
  enter(tab, "Crest (m)", "2.40")
  for _ in 0..2 { press_at(tab, 404.0, 98.0, is_finger) }
  across = Wall { name: "Wall 1", corners: [corner(200.0, 96.0, 240), corner(404.0, 98.0, 240)] }
  expect saved_survey(tab) == Survey { ..haven, walls: haven.walls + [across] }
  expect house_rows(tab).any(row => row.starts_with("Chandlery 0.50 m 2.40 m"))
}

fn with_an_opening() -> Survey {
  marsh([
    level_wall(190, [(1.0, 100.0), (280.0, 100.0)], name: "West"),
    level_wall(170, [(320.0, 100.0), (599.0, 100.0)], name: "East"),
  ])
}

test "a corner that's dropped on another wall's takes its place, and keeps its own height" {
  tab = open_with(with_an_opening())
  expect house_rows(tab)[1] == "Store (reached) 0.64 m 0.64 m Doorstep"
  tab.click("Draw wall")
  drag(tab, 280.0, 100.0, 318.0, 100.0)
  var joined = with_an_opening()
  joined.walls[0].corners[1] = corner(320.0, 100.0, 190)
  expect saved_survey(tab) == joined
  expect house_rows(tab)[1] == "Store 0.64 m 1.70 m without walls 0.64 m Gap A on East"
}

test "where a spot and another wall's corner share a place, a dropped corner takes the spot's height" {
  spots = [spot(320.0, 100.0, 65)]
  tab = open_with(Survey { ..with_an_opening(), spots })
  tab.click("Draw wall")
  drag(tab, 280.0, 100.0, 318.0, 100.0)
  expect saved_survey(tab).walls[0].corners[1] == corner(320.0, 100.0, 65)
}

test "a corner that's dragged a little way isn't drawn back to its own place" {
  tab = open_with(with_an_opening())
  tab.click("Draw wall")
  drag(tab, 280.0, 100.0, 284.0, 100.0)
  expect saved_survey(tab).walls[0].corners[1] == corner(284.0, 100.0, 190)
}

type Way = as_first | as_later | by_dragging | by_keys

// Each aims at the middle of the sheet, and leaves a corner of the last wall there.
fn put_a_corner(tab: BrowserTab, way: Way, is_finger: Bool) {
  tab.click("Draw wall")
  match way {
    :as_first => for east in [300.0, 100.0] { press_at(tab, east, 200.0, is_finger) }
    :as_later => for east in [100.0, 300.0] { press_at(tab, east, 200.0, is_finger) }
    :by_dragging => stroke(tab, [(100.0, 300.0), (300.0, 200.0)], is_finger: is_finger)
    :by_keys => for key in ["enter", "left", "left", "enter"] { tab.press_in(css("#map"), key) }
  }
}

test "however a corner is put on any corner of another wall, it joins that and leaves it alone" {
  set_time_limit(3m)
  (way, is_finger) = (each(Way.all), each(false, true))
  var rng = random.new(Int(way))
  for position in 0..3 {
    target = corner(298.5 + F64(rng.below(10)) / 10.0, 200.5 + F64(rng.below(10)) / 10.0, 70)
    var theirs: List<Corner> = [corner(400.0, 100.0, 70), corner(400.0, 300.0, 70)]
    theirs.insert(position, target)
    other = Wall { name: "Other", corners: theirs }
    tab = open_with(marsh([other, level_wall(190, [(50.0, 300.0), (100.0, 300.0)])]))
    put_a_corner(tab, way, is_finger)
    walls = saved_survey(tab).walls
    expect walls[0] == other and walls.size == if way == :by_dragging { 2 } else { 3 }
    expect walls[walls.size - 1].corners.any(it => it.at == target.at and it.height > 70)
    tab.close()
  }
}

// A selection or an unfinished wall is known by its position, which any of these may spoil.
test "no mix of drawing, dragging, removing and undoing makes the page panic" {
  set_time_limit(3m)
  tab = open_with(marsh([sea_wall(), ring()]))
  var rng = random.new(1)
  keys = ["w", "w", "enter", "right", "n", "]", "delete", "ctrl+z", "ctrl+shift+z", "escape"]
  places = [(400.0, 100.0), (380.0, 100.0), (102.0, 158.0), (200.0, 200.0), (599.0, 5.0)]
  tab.click("Draw wall")
  for _ in 0..80 {
    (from, to) = (places[rng.below(places.size)], places[rng.below(places.size)])
    match rng.below(5) {
      0 | 1 => click_at(tab, from.0, from.1)
      2 => drag(tab, from.0, from.1, to.0, to.1)
      else => tab.press_in(css("#map"), keys[rng.below(keys.size)])
    }

    expect tab.count(css(".wall")) == saved_survey(tab).walls.size
  }
}
