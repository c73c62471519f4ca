import test_tabs { BrowserTab, becomes_true, css, open_tab, wait }
import ../map/outline { is_enclosed }
import ../rules/banks { bank }
import ../rules/cuts { cut }
import ../rules/marshes { level_wall, marsh, ring, sea_wall }
import ../rules/shapes { along_north, place, spot, untangled }
import ../rules/survey { House, Survey }
import ../rules/vector { Vector }
import ../samples { Sample }
import ../testing/filing { open_with }
import ../testing/reading { covers, house_rows, lines_of }
import ../testing/steps { click_at, enter, move_to, start_drag }

with test_tabs

fn has_sea_in_section(tab: BrowserTab, across: F64, down: F64) -> Bool {
  is_enclosed(Vector { x: across, y: down }, lines_of(tab, ".section .sea"))
}

test "the houses are listed in the order that they flood, and the list only grows" {
  tab = open_tab("/")
  expect tab.texts(css(".houses .row-link")) == [
    "Ferry Hut", "The Forge", "Mill Cottage", "Reed House", "Pound Farm", "Quarry Yard", "Chapel",
  ]
  for (level, count) in [(0, 0), (100, 1), (160, 4), (200, 5), (300, 6), (500, 7)] {
    tab.type("Sea level", "{level}")
    expect tab.texts(css(".tally strong")) == ["{count} of 7 houses"]
    expect tab.count(css(".houses .wet")) == count
  }

  expect not tab.overflows_horizontally(css(".houses"))
}

test "choosing a house shows its way in, and the water can be watched arriving" {
  tab = open_tab("/")
  tab.set_frame_rate(5)
  tab.click("Pound Farm")
  expect tab.has_text(css(".story"), "Pound Farm stands at")
    and tab.has_text(css(".story"), "gap B")
  end = lines_of(tab, ".route")[0].last() else panic("the route has an end")
  expect (end.x, end.y) == (534.0, 170.0)

  tab.click("Watch the water arrive")
  expect tab.count(css(".section .wet")) == 0
  expect becomes_true(10s, () => tab.is_visible("Raise the sea"))
  expect tab.has_text(css(".story"), "reaches {tab.texts(css(".level strong"))[0]}")
  expect tab.count(css(".section .wet")) == 1 and tab.texts(css(".gap.topped")) == ["A", "B"]
}

// The bank's crest is 10 m from its lines, so it's at 1 m + 50 cm × 10 / 35. The farm is 26 m
// behind it, at 1 m − 50 cm × 26 / 51. The beach house is 38 m up a slope that rises 1 m in 80.
test "the table, the story and the section agree with figures worked out by hand" {
  tab = open_with(bank())
  expect house_rows(tab) == ["Beach (reached) 0.48 m 0.48 m Doorstep", "Farm 0.75 m 1.14 m Gap A"]
  expect tab.has_text(
    css(".story"),
    "Farm stands at 0.75 m, but stays dry until the sea reaches 1.14 m",
  )
  expect tab.has_text(css(".gap"), "A")
  expect (tab.attribute(css(".gap"), "transform") else "").ends_with(" 290.0)")

  // The section's scale puts the gap's level at y = 26, and the sea is drawn just short of that.
  expect tab.attribute(css(".threshold"), "d") == "M0 26H380"
  expect 26.0 < lines_of(tab, ".section .sea")[0][0].y < 29.0
  expect lines_of(tab, ".section .land")[0].map(it => it.y).min() == 26.0
  expect has_sea_in_section(tab, 5.0, 32.0) and not has_sea_in_section(tab, 370.0, 32.0)

  tab.click("Beach")
  expect tab.has_text(css(".story"), "Beach stands at 0.48 m. No higher ground shelters it")
  expect tab.count(css(".saddle")) == 0
}

test "the water can be watched arriving again, even while it's still on its way" {
  tab = open_with(bank())
  tab.set_frame_rate(5)
  for _ in 0..2 {
    tab.click("Watch the water arrive")
    expect tab.texts(css(".house.wet")) == ["Beach"]
    wait(1500ms)
  }

  expect becomes_true(30s, () => tab.is_visible("Raise the sea"))
  expect tab.value("Sea level") == "114" and tab.texts(css(".house.wet")) == ["Farm", "Beach"]
}

// The gap is at (102, 118), which is 400 m west of the farm and 28 m south.
test "the story gives the distance to the gap, and the section marks it on the crest" {
  tab = open_with(Survey { ..bank(), spots: [spot(102.0, 110.0, 100)] })
  expect tab.has_text(css(".story"), "spills over gap A, 401 m away.")
  crest = lines_of(tab, ".section .land")[0].last_where(it => it.y == 26.0) else panic("no crest")
  expect tab.attribute(css(".saddle"), "transform") == "translate({crest.x.to_fixed(1)} 26.0)"
}

test "removing a house doesn't hand its story to the next one" {
  tab = open_tab("/")
  tab.click("Reed House")
  tab.click("Remove this house")
  expect tab.has_text(css(".story"), "Mill Cottage stands at")
}

// The strip between north 99 and 101 has no cell's middle in it.
test "a house between lines that are too close for the grid says so" {
  contours = untangled([along_north(20, 0), along_north(99, 100), along_north(101, 200)])
  houses = [
    House { name: "Ledge", at: place(102.0, 100.0) },
    House { name: "Foot", at: place(102.0, 98.0) },
  ]
  tab = open_with(Survey { title: "Cliff", contours, houses })
  tab.click("Ledge")
  expect tab.has_text(css(".story"), "closer together than a cell")
  tab.click("Foot")
  expect not tab.has_text(css(".story"), "closer together than a cell")
}

test "a house behind a cut that's too narrow for the grid is warned, in its story" {
  tab = open_with(cut())
  expect tab.has_text(
    css(".story"),
    "Yard stands at 0.62 m, but stays dry until the sea reaches 3.01 m and spills over gap A",
  )
  expect tab.has_text(
    css(".story"),
    "It may flood at 1.00 m, since the contours show a way in that's too narrow for the grid.",
  )

  tab.click("Beach")
  expect tab.has_text(css(".story"), "Beach stands at 0.43 m")
  expect not tab.has_text(css(".story"), "may flood")
}

test "the table gives a warning in words, beside the flood level, and it fits a phone" {
  houses = [House { ..cut().houses[0], name: "Quarry Yard" }, cut().houses[1]]
  tab = open_with(Survey { ..cut(), houses })
  expect house_rows(tab) == [
    "Beach (reached) 0.43 m 0.43 m Doorstep",
    "Quarry Yard 0.62 m 3.01 m may flood at 1.00 m Gap A",
  ]

  tab.resize(360, 740)
  expect tab.is_visible(css(".houses .may-flood"))
  expect not tab.overflows_horizontally(css("html"))
  expect not tab.overflows_horizontally(css(".houses"))
}

test "a warning follows a drag, an edit and Undo" {
  tab = open_with(cut())
  warnings = css(".houses .may-flood")

  // The yard is dragged on to the beach, and that's called off.
  start_drag(tab, 300.0, 250.0, 200.0, 50.0)
  expect tab.count(warnings) == 0
  tab.press("escape")
  tab.pointer_up()
  expect tab.texts(warnings) == ["may flood at 1.00 m"]

  click_at(tab, 100.0, 88.0)
  enter(tab, "Contour height (m)", "0.8")
  expect tab.texts(warnings) == ["may flood at 0.80 m"]
  tab.click("Undo")
  expect tab.texts(warnings) == ["may flood at 1.00 m"]
}

test "a dry house counts as one that may be reached from its warning's level, and is drawn dry" {
  tab = open_with(cut())
  tab.set_frame_rate(5)
  for (level, tally, wet) in [
    (99, "At 0.99 m, the water has reached 1 of 2 houses.", 1),
    (100, "At 1.00 m, the water has reached 1 of 2 houses. 1 more may be reached.", 1),
    (300, "At 3.00 m, the water has reached 1 of 2 houses. 1 more may be reached.", 1),
    (301, "At 3.01 m, the water has reached 2 of 2 houses.", 2),
  ] {
    tab.type("Sea level", "{level}")
    wait(5s)
    expect tab.texts(css(".tally")) == [tally]
    expect tab.count(css(".house.wet")) == wet and tab.count(css(".houses .wet")) == wet
    expect covers(tab, ".water", 300.0, 250.0) == (wet == 2)
  }
}

test "the table and the story name a house's wall, and give its level without walls" {
  tab = open_with(marsh([sea_wall(), ring()]))
  expect house_rows(tab) == [
    "Slip (reached) 0.21 m 0.21 m Doorstep",
    "Store 0.64 m 1.60 m without walls 0.64 m Gap A on Sea Wall",
    "Quay 1.27 m 2.30 m without walls 1.27 m Gap B on Ring",
  ]
  expect tab.texts(css(".story p")) == [
    "Store stands at 0.64 m, but stays dry until the sea reaches 1.60 m and spills over gap A, on Sea Wall at 400.0 m east and 100.0 m north, 10 m away. Without walls it would flood at 0.64 m.",
  ]
  pins = ["A", "B"].map(letter => tab.attribute(css(".gap", text: letter), "transform") else "")
  expect pins == ["translate(400.0 300.0)", "translate(142.0 202.0)"]
}

test "a house behind a wall and a narrow cut has all three levels, which fit a phone" {
  wall = level_wall(350, [(1.0, 80.0), (599.0, 80.0)], name: "Harbormaster's Breakwater")
  houses = [House { name: "Quarry Yard", at: place(300.0, 100.0) }]
  tab = open_with(Survey { ..cut(), houses, walls: [wall] })
  expect house_rows(tab) == [
    "Quarry Yard 3.01 m 3.50 m without walls 3.01 m may flood at 1.00 m Gap A on Harbormaster's Breakwater",
  ]
  expect tab.has_text(css(".story"), "too narrow for the grid. That takes no account of walls.")

  tab.resize(360, 740)
  expect not tab.overflows_horizontally(css("html"))
  expect not tab.overflows_horizontally(css(".houses"))
}

// A space between two words of a note is under 4 pixels.
test "a house's level without walls and its wall's name are too far apart to read as one note" {
  tab = open_with(Sample.herring_haven.survey())
  for width in [1400, 390, 360] {
    tab.resize(width, 900)
    levels = tab.bounding_boxes(css(".houses .aside:not(.wall-name)"))
    names = tab.bounding_boxes(css(".houses .wall-name"))
    expect levels.size == 5 and names.size == 5
    for i, level in levels { expect names[i].x - (level.x + level.width) >= 18.0 }
    expect not tab.overflows_horizontally(css(".houses"))
  }
}

test "beside a wall the readout is for its own side, and a house on the wall says so" {
  houses = [
    House { name: "Out", at: place(302.0, 100.5) },
    House { name: "On", at: place(302.0, 101.0) },
  ]
  tab = open_with(Survey { ..marsh([level_wall(190, [(1.0, 101.0), (599.0, 101.0)])]), houses })
  for (name, is_told) in [("On", true), ("Out", false)] {
    tab.click(name)
    expect tab.has_text(css(".story"), "No cell close by is on its side of every wall") == is_told
    expect tab.has_text(css(".inspector"), "without meeting a wall") == is_told
  }

  move_to(tab, 102.0, 100.4)
  expect tab.texts(css(".readout b")) == ["0.56 m", "0.56 m"]
  move_to(tab, 102.0, 102.0)
  expect tab.texts(css(".readout b")) == ["0.59 m", "1.90 m"]
}

test "the sea can be raised over a wall that's higher than all the ground" {
  tab = open_with(marsh([level_wall(650, [(1.0, 100.0), (599.0, 100.0)])]))
  for (level, count) in [(649, 1), (650, 3)] {
    tab.type("Sea level", "{level}")
    expect tab.texts(css(".tally strong")) == ["{count} of 3 houses"]
  }
}

// The section's scale runs from the house's 2.30 m at y = 26 to the sea bed's −1.35 m at y = 104.
test "the section draws each wall that the water crosses, and the sea stops at one that holds" {
  aside = level_wall(300, [(500.0, 300.0), (550.0, 300.0)])
  tab = open_with(marsh([aside, sea_wall(), ring()]))
  tab.click("Quay")
  expect tab.count(css(".rampart")) == 2
  outer = lines_of(tab, ".rampart[data-tip='Sea Wall, 1.60 m']")[0][0]
  inner = lines_of(tab, ".rampart[data-tip='Ring, 2.30 m']")[0][0]
  expect outer.x < inner.x and inner.y == 26.0 and outer.y == 41.0
  expect tab.attribute(css(".saddle"), "transform") == "translate({inner.x.to_fixed(1)} 26.0)"

  tab.set_frame_rate(5)
  for (level, holding) in [(159, outer), (229, inner)] {
    tab.type("Sea level", "{level}")
    wait(5s)
    expect has_sea_in_section(tab, holding.x - 0.2, holding.y + 1.0)
    expect not has_sea_in_section(tab, holding.x + 0.2, holding.y + 1.0)
  }

  tab.click("Slip")
  expect tab.count(css(".rampart")) == 0
}

test "the section reaches out to a wall that's under the sea" {
  survey = Survey {
    ..marsh([level_wall(-20, [(1.0, 12.0), (599.0, 12.0)])]),
    contours: untangled([along_north(100, 0), along_north(300, 200)]),
  }

  tab = open_with(survey)
  tab.click("Quay")
  expect tab.attribute(css(".rampart"), "data-tip") == "Level, −0.20 m"
}
