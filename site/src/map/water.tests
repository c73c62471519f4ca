import test_tabs { BrowserTab, css, wait }
import ../rules/marshes { level_wall, marsh, ring, sea_wall }
import ../rules/walls { Wall }
import ../testing/filing { open_with }
import ../testing/reading { covers, lines_of }

with test_tabs

fn marsh_at(level: Int, walls: List<Wall>) -> BrowserTab {
  tab = open_with(marsh(walls))
  tab.set_frame_rate(5)
  set_sea(tab, level)
  tab
}

fn set_sea(tab: BrowserTab, level: Int) {
  tab.type("Sea level", "{level}")
  wait(4s)
}

fn is_wet(tab: BrowserTab, east: F64, north: F64) -> Bool { covers(tab, ".water", east, north) }

test "no water is drawn behind a wall until the sea tops it" {
  tab = marsh_at(159, [sea_wall()])
  expect tab.texts(css(".tally strong")) == ["1 of 3 houses"]
  expect lines_of(tab, ".water").all(shore => shore.all(point => point.y >= 300.0))
  expect is_wet(tab, 400.0, 99.8) and not is_wet(tab, 400.0, 100.2)
  expect covers(tab, ".cut-off", 400.0, 100.2) and not covers(tab, ".cut-off", 400.0, 99.8)

  set_sea(tab, 160)
  expect tab.texts(css(".tally strong")) == ["3 of 3 houses"]
  expect is_wet(tab, 400.0, 100.2) and is_wet(tab, 102.0, 198.0)
}

test "the water comes right up to the first wall that holds, wherever that is between two cells" {
  walls = [(98.4, 100), (99.0, 160), (101.5, 190)].map(((north, height)) => {
    level_wall(height, [(1.0, north), (599.0, north)])
  })

  tab = marsh_at(90, walls)
  for (level, north) in [(90, 98.4), (150, 99.0), (180, 101.5)] {
    set_sea(tab, level)
    expect is_wet(tab, 300.0, north - 0.2) and not is_wet(tab, 300.0, north + 0.2)
  }
}

test "the water doesn't cut a wall's corners, and follows one through the middles of cells" {
  yard = level_wall(250, [
    (302.5, 102.5), (341.5, 102.5), (341.5, 141.5), (302.5, 141.5), (302.5, 102.5),
  ])
  tab = marsh_at(200, [yard, ring()])
  expect not is_wet(tab, 302.7, 102.7) and not is_wet(tab, 341.3, 141.3)
  expect is_wet(tab, 302.3, 102.3) and is_wet(tab, 341.7, 141.3)
  expect not is_wet(tab, 120.0, 176.3) and is_wet(tab, 120.0, 175.7)
}

test "a wall shows its lowest crest, and is in the key" {
  tab = open_with(marsh([sea_wall(), ring()]))
  expect tab.texts(css(".wall text")) == ["Sea Wall · 1.60 m", "Ring · 2.30 m"]
  expect (tab.attribute(css(".wall g", text: "Sea Wall · 1.60 m"), "transform")
    else "").starts_with("translate(395.0 300.0)")
  expect tab.has_text(css(".key"), "Wall, with its lowest crest")
}

test "the way in is drawn round the end of a wall, and not through it" {
  tab = open_with(marsh([level_wall(190, [(1.0, 100.0), (500.0, 100.0)])]))
  tab.click("Store")
  way = lines_of(tab, ".route")[0]
  expect way[0].y > 300.0 and way[way.size - 1].y == 290.0
  for i in 1..way.size {
    (from, to) = (way[i - 1], way[i])
    if (from.y > 300.0) == (to.y > 300.0) { continue }
    expect from.toward(to, (300.0 - from.y) / (to.y - from.y)).x > 500.0
  }
}
