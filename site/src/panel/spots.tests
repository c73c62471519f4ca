import test_tabs { css }
import ../rules/banks { bank }
import ../rules/shapes { along_north, place, spot, untangled }
import ../rules/survey { House, Survey }
import ../testing/filing { open_with }
import ../testing/reading { house_rows }
import ../testing/steps { drag }

with test_tabs

test "flagged spots are listed first, and the list follows a drag" {
  others = [
    spot(50.0, 60.0, 50),
    spot(400.0, 110.0, -20),
  ]
  tab = open_with(Survey { ..bank(), spots: others + bank().spots })
  tab.click("Spots 2 flagged")
  rows = css(".spots tr:has(.row-link)")
  expect tab.texts(rows) == [
    "−0.20 m 400.0 110.0 Too low here",
    "1.30 m 202.0 90.0 Too high here",
    "0.50 m 50.0 60.0 Agrees",
  ]

  drag(tab, 202.0, 100.0, 202.0, 80.0)
  expect tab.texts(rows)[2] == "1.30 m 202.0 90.0 Agrees"
  tab.click("−0.20 m")
  expect tab.texts(css(".spot.selected")) == ["−0.20"]
  tab.click("Remove this spot")
  expect tab.is_visible("Spots all agree") and tab.is_visible("The contours agree with every spot")
}

test "a spot says that a lower one shares its cell, and removing it changes nothing" {
  tab = open_with(Survey {
    title: "Quay",
    contours: untangled([along_north(20, 0), along_north(300, 200)]),
    spots: [
      spot(103.0, 197.0, 180),
      spot(102.0, 198.0, 40),
    ],
    houses: [House { name: "Quay", at: place(102.0, 198.0) }],
  })

  rows: List<Text> = ["Quay (reached) 0.40 m 0.52 m Gap A"]
  expect house_rows(tab) == rows
  tab.click("Spots all agree")
  tab.click("0.40 m")
  expect tab.has_text(css(".inspector"), "helps to shape the ground")
  tab.click("1.80 m")
  expect tab.texts(css(".inspector p")) == [
    "It agrees with the contours, but a lower spot shares its cell. Only that one counts, so the cell is at 0.40 m.",
  ]

  tab.click("Remove this spot")
  tab.click("Houses")
  expect house_rows(tab) == rows
}

// The strip between north 99 and 101 has no cell's middle in it.
test "a spot between lines that are too close for the grid blames a line, and not a lower spot" {
  contours = untangled([along_north(99, 100), along_north(101, 200)])
  spots = [
    spot(102.0, 100.0, 150),
    spot(102.0, 98.0, 40),
  ]
  tab = open_with(Survey { title: "Cliff", contours, spots })
  tab.click("Spots all agree")
  tab.click("1.50 m")
  expect tab.texts(css(".inspector p"))
    == ["It agrees with the contours, but its cell is at 0.40 m, since a line shares that cell."]
}
