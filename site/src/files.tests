import json
import test_tabs { BrowserTab, css, open_blank_tab, open_tab, wait }
import ./reading { bank, flags, house_rows, open_with, saved_survey }
import ./rules/shapes { across, at, box, line }
import ./rules/spots { Spot }

with test_tabs

fn open_file(tab: BrowserTab, text: Str) {
  tab.add_file("chosen.txt", "text/plain", text.bytes)
  tab.type(css("input[type=file]"), "chosen.txt")
  wait(100ms)
}

test "a saved survey opens in another browser" {
  tab = open_with(bank())
  tab.type("Name of this survey", "Long Bank")
  tab.click("Save")
  tab.click("The survey, to open later")
  file = tab.downloads()[0]
  expect file.name == "Long Bank.json"

  other = open_tab("/", browser: "other")
  open_file(other, file.text())
  expect saved_survey(other) == Survey { ..bank(), title: "Long Bank" }
  expect house_rows(other) == house_rows(tab)
}

test "the report has each house's figures and spill point" {
  tab = open_with(Survey { ..bank(), spots: [Spot { at: at(102, 290), height: 100 }] })
  tab.click("Save")
  tab.click("The houses' levels, as CSV")
  expect tab.downloads()[0].text().lines()[1..] == [
    "Beach,402.0,58.0,0.48,0.48,,402.0,58.0",
    "Farm,502.0,146.0,0.75,1.03,A,102.0,118.0",
  ]
}

test "spots from a CSV are added and checked, and only once" {
  tab = open_with(bank())
  for _ in 0..2 {
    open_file(tab, "east,north,height\n50,60,0.5\n400,110,-0.2\n")
  }

  expect flags(tab) == ["1.30", "−0.20"] and saved_survey(tab).spots.size == 3
}

test "a file with crossing lines, or too many spots, is refused and changes nothing" {
  tab = open_with(bank())
  crossing = json.encode([across(0, 100), box(100, 10, 10, 200, 200)])
  open_file(tab, "\{\"title\":\"X\",\"contours\":\{\"lines\":{crossing}}}")
  expect tab.has_text(css(".toast"), "cross")
  open_file(tab, "east,north,height\n" + List.filled_by(500, i => "{i + 1},50,1\n").join(""))
  expect tab.has_text(css(".toast"), "500 spots") and saved_survey(tab) == bank()
}

test "a blank sheet says what to do, and Undo brings the old survey back" {
  tab = open_with(bank())
  tab.click("New")
  tab.click("A blank sheet, with only a shoreline")
  expect tab.is_visible("Start your survey") and tab.has_text(css(".houses"), "no houses yet")
  tab.click("Undo")
  expect saved_survey(tab) == bank()
}

test "if what's saved can't be read, the page says so and starts from the sample" {
  tab = open_blank_tab()
  tab.store(:local, "survey", "\{\"title\":")
  tab.visit("/")
  expect tab.has_text(css(".toast"), "couldn't be read") and house_rows(tab).size == 7
}

test "work goes on while the browser's storage is full" {
  tab = open_with(bank())
  tab.set_storage_full(true)
  open_file(tab, "east,north,height\n400,110,-0.2\n")
  expect flags(tab) == ["1.30", "−0.20"] and tab.has_text(css("body"), "saved")
}

// The bank and a flat ring, as the page wrote them while it still let such a ring through.
fn bank_with_a_flat_ring() -> Text {
  ring = json.encode(line(100, [(10, 10), (20, 10), (30, 10), (10, 10)]))
  documents.write_survey(bank()).replace(`"lines":[`, `"lines":[` + ring + ",")
}

test "a file with a ring that doubles back on itself is refused" {
  tab = open_with(Survey { ..bank(), title: "Mine" })
  open_file(tab, bank_with_a_flat_ring())
  expect tab.has_text(css(".toast"), "cross or touch") and saved_survey(tab).title == "Mine"
}

test "a survey that the browser kept with such a ring loses just that ring" {
  tab = open_blank_tab()
  tab.store(:local, "survey", bank_with_a_flat_ring())
  tab.visit("/")
  expect tab.count(css(".contour")) == 3 and tab.count(css(".toast")) == 0
  tab.type("Name of this survey", "Long Bank")
  tab.press("enter")
  expect saved_survey(tab) == Survey { ..bank(), title: "Long Bank" }
}
