// Saving and opening whole surveys, the browser's own copy, and the report.
import json
import test_tabs { css, open_blank_tab, open_tab }
import ./rules/banks { bank }
import ./rules/contours { Contour }
import ./rules/cuts { cut }
import ./rules/marshes { marsh, ring, sea_wall }
import ./rules/shapes { along_north, place, rectangle, spot, untangled }
import ./rules/survey { House }
import ./testing/filing { download_report, download_survey, open_file, open_sample, open_with }
import ./testing/reading { flags, house_rows, saved_survey }
import ./testing/steps { enter }

with test_tabs

test "a saved survey opens in another browser" {
  tab = open_with(bank())
  tab.type("Name of this survey", "Long Bank")
  file = download_survey(tab)
  expect file.name == "Long Bank.json"

  other = open_tab("/", browser: "other")
  open_file(other, file.text())
  expect saved_survey(other) == Survey { ..bank(), title: "Long Bank" }
  expect house_rows(other) == house_rows(tab)
}

test "the report has each house's figures and spill point" {
  tab = open_with(Survey { ..bank(), spots: [spot(102.0, 110.0, 100)] })
  expect download_report(tab)[1..] == [
    "Beach,402.0,58.0,0.48,0.48,,402.0,58.0,,,",
    "Farm,502.0,146.0,0.75,1.03,A,102.0,118.0,,,",
  ]
}

test "the report has each warning, and is blank there for a house with none" {
  tab = open_with(cut())
  rows = download_report(tab).map(row => row.split(',').list())
  expect rows.map(row => "{row[0]}: {row[4]}, {row[8..].join(",")}") == [
    "house: floods at, may flood at,wall,without walls",
    "Beach: 0.43, ,,",
    "Yard: 3.01, 1.00,,",
  ]
}

test "the report's last two columns name each house's wall, and give its level without walls" {
  tab = open_with(marsh([sea_wall(), ring()]))
  expect download_report(tab)[1..] == [
    "Slip,202.0,50.0,0.21,0.21,,202.0,50.0,,,",
    "Store,402.0,110.0,0.64,1.60,A,400.0,100.0,,Sea Wall,0.64",
    "Quay,102.0,198.0,1.27,2.30,B,142.0,198.0,,Ring,1.27",
  ]
}

test "walls and their figures are the same in another tab, after a reload, and from a file" {
  tab = open_with(Survey { ..marsh([sea_wall(), ring()]), title: "Old" })
  rows = house_rows(tab)
  tab.type("Name of this survey", "Marsh")
  file = download_survey(tab)
  elsewhere = open_tab("/", browser: "other")
  open_file(elsewhere, file.text())
  expect saved_survey(elsewhere) == marsh([sea_wall(), ring()]) and house_rows(elsewhere) == rows
  tab.reload()
  expect house_rows(tab) == rows and house_rows(open_tab("/", browser: "tab")) == rows
}

test "a survey that the browser kept before there were walls opens with its old figures" {
  tab = open_blank_tab()
  old_text = json.encode(bank()).replace(`,"walls":[]`, "")
  expect not old_text.contains("walls")
  tab.store(:local, "survey", old_text)
  tab.visit("/")
  expect house_rows(tab) == ["Beach (reached) 0.48 m 0.48 m Doorstep", "Farm 0.75 m 1.14 m Gap A"]
}

// Three hollows, each inside a 2 m bank that's a cell wide. A spot on each bank, at the 2 m of the
// lines or a centimeter more, is its lowest place. The first two tie, and the third is first to go.
fn three_hollows() -> Survey {
  rims = [100, 300, 500].flat_map(west => {
    [rectangle(200, west, 240, west + 60, 300), rectangle(200, west + 4, 244, west + 56, 296)]
  })

  Survey {
    title: "Hollows",
    contours: untangled([along_north(20, 0)] + rims),
    spots: [
      spot(102.0, 270.0, 201),
      spot(330.0, 242.0, 201),
      spot(558.0, 278.0, 200),
    ],
    houses: [
      House { name: "Middle", at: place(330.0, 270.0) },
      House { name: "West, \"Old\"", at: place(130.0, 270.0) },
      House { name: "East", at: place(530.0, 270.0) },
      House { name: "West 2", at: place(110.0, 270.0) },
    ],
  }
}

// A house is 26 m from its rim, at 2 m − 50 cm × 26 / 51, or 6 m from it, at 2 m − 50 cm × 6 / 31.
test "the report, the table and the map agree on which gap is whose, even when two tie" {
  tab = open_with(three_hollows())
  expect download_report(tab) == [
    "house,east,north,ground,floods at,gap,spill east,spill north,may flood at,wall,without walls",
    "East,530.0,270.0,1.75,2.00,A,558.0,278.0,,,",
    "Middle,330.0,270.0,1.75,2.01,C,330.0,242.0,,,",
    `"West, ""Old""",130.0,270.0,1.75,2.01,B,102.0,270.0,,,`,
    "West 2,110.0,270.0,1.90,2.01,B,102.0,270.0,,,",
  ]
  expect tab.texts(css(".houses .gap-name")) == ["Gap A", "Gap C", "Gap B", "Gap B"]
  pins =
    ["A", "B", "C"].map(letter => tab.attribute(css(".gap", text: letter), "transform") else "")
  expect pins == ["translate(558.0 122.0)", "translate(102.0 130.0)", "translate(330.0 158.0)"]
}

test "a blank sheet says what to do, and Undo brings the old survey back" {
  tab = open_with(bank())
  open_sample(tab, :blank)
  tab.click("Replace it")
  expect tab.is_visible("Start your survey") and tab.has_text(css(".houses"), "no houses yet")
  tab.click("Undo")
  expect saved_survey(tab) == bank()
}

test "if what's saved can't be read, the page says so and starts from the sample" {
  tab = open_blank_tab()
  tab.store(:local, "survey", "\{\"title\":")
  tab.visit("/")
  expect tab.has_text(css(".toast"), "couldn't be read") and house_rows(tab).size == 7
}

test "work goes on while the browser's storage is full" {
  tab = open_with(bank())
  tab.set_storage_full(true)
  open_file(tab, "east,north,height\n400,110,-0.2\n")
  expect flags(tab) == ["1.30", "−0.20"] and tab.has_text(css("body"), "saved")
}

test "a survey's file with crossing lines is refused, and changes nothing" {
  tab = open_with(bank())
  crossing = json.encode([along_north(300, 0), rectangle(100, 10, 200, 200, 390)])
  open_file(tab, "\{\"title\":\"X\",\"contours\":\{\"lines\":{crossing}}}")
  expect tab.has_text(css(".toast"), "cross") and saved_survey(tab) == bank()
}

// The bank and a flat ring, as the page wrote them while it still let such a ring through.
fn bank_with_a_flat_ring() -> Text {
  points = [10.0, 20.0, 30.0, 10.0].map(east => place(east, 390.0))
  ring = json.encode(Contour { height: 100, points })
  survey_file.write(bank()).replace(`"lines":[`, `"lines":[` + ring + ",")
}

test "a file with a ring that doubles back on itself is refused" {
  tab = open_with(Survey { ..bank(), title: "Mine" })
  open_file(tab, bank_with_a_flat_ring())
  expect tab.has_text(css(".toast"), "cross or touch") and saved_survey(tab).title == "Mine"
}

test "a survey that the browser kept with such a ring loses just that ring" {
  tab = open_blank_tab()
  tab.store(:local, "survey", bank_with_a_flat_ring())
  tab.visit("/")
  expect tab.count(css(".contour")) == 3 and tab.count(css(".toast")) == 0
  enter(tab, "Name of this survey", "Long Bank")
  expect saved_survey(tab) == Survey { ..bank(), title: "Long Bank" }
}
