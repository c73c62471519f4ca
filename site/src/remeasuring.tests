// What a CSV adds to the survey and replaces in it. asking.tests has the question that may come
// first, refusals.tests the files that aren't taken in, and documents.tests how rows are read.
import test_tabs { BrowserTab, css, open_tab }
import ./rules/banks { bank }
import ./rules/marshes { level_wall, marsh, store_marsh }
import ./rules/shapes { corner, place, spot }
import ./rules/survey { House, Survey }
import ./rules/walls { Wall }
import ./samples { Sample }
import ./testing/filing { open_file, open_rows, open_sample, open_with }
import ./testing/reading { flags, house_rows, notices, saved_survey }
import ./testing/steps { click_at }

with test_tabs

// This is for a file that the page asks about first.
fn open_and_agree(tab: BrowserTab, rows: [Text]) -> List<Text> {
  expect open_rows(tab, rows).is_empty()
  earlier = notices(tab).size
  tab.click("Replace them")
  notices(tab)[..notices(tab).size - earlier]
}

fn row_of(tab: BrowserTab, house: Str) -> Text? {
  house_rows(tab).first_where(row => row.starts_with(house))
}

const nothing_new = "That file has no new measurements."

test "a CSV's spots are checked like any others, and opening it again changes nothing" {
  tab = open_with(bank())
  for _ in 0..2 {
    open_file(tab, "east,north,height\n50,60,0.5\n400,110,-0.2\n")
  }

  expect flags(tab) == ["1.30", "−0.20"] and saved_survey(tab).spots.size == 3
}

const south_wall = """
  east,north,height,wall
  190,88,2.20,South
  238,94,1.75,South
  290,102,1.60,South
  330,110,1.80,South
  380,104,2.20,South
  """

test "a wall from a CSV shelters Gull Island's middle, and is replaced only once it differs" {
  tab = open_with(Sample.gull_island.survey())
  open_file(tab, south_wall)
  expect tab.is_visible("Added 1 new wall.")
  walled = saved_survey(tab)
  expect walled.walls.size == 1 and Survey { ..walled, walls: [] } == Sample.gull_island.survey()
  expect house_rows(tab)[1..3] == [
    "Net Loft 0.48 m 1.60 m without walls 1.47 m Gap A on South",
    "Croft 0.58 m 1.60 m without walls 1.47 m Gap A on South",
  ]
  expect tab.has_text(css(".story"), "on South at 290.0 m east and 102.0 m north")

  open_file(tab, south_wall)
  expect saved_survey(tab) == walled and tab.is_visible("That file has no new measurements.")
  open_file(tab, south_wall.replace("1.60", "1.50"))
  tab.click("Replace them")
  expect saved_survey(tab).walls.map(wall => wall.lowest_crest()) == [150]
  expect tab.is_visible("Replaced 1 wall.")
}

pub fn slumped_quay(name: Str) -> List<Text> {
  [
    "30,132,2.40", "92,76,2.40", "200,96,2.40", "202,154,2.35", "280,174,0.90", "400,156,2.35",
    "404,98,2.40", "508,76,2.40", "572,136,2.40",
  ].map(row => "{row},{name}")
}

pub const behind_the_old_quay: List<Text> = [
  "Chandlery 0.50 m 1.30 m without walls 0.50 m Gap A on Town Quay",
  "Custom House 0.59 m 1.30 m without walls 0.59 m Gap A on Town Quay",
  "The Anchor 0.59 m 1.30 m without walls 0.59 m Gap A on Town Quay",
  "Sail Loft 0.57 m 1.30 m without walls 0.57 m Gap A on Town Quay",
  "Smokehouse 0.97 m 1.30 m without walls 0.97 m Gap A on Town Quay",
]

test "a quay that has slumped replaces the old one, once, and one Undo brings that back" {
  haven = Sample.herring_haven.survey()
  tab = open_tab("/")
  open_sample(tab, :herring_haven)
  expect open_rows(tab, slumped_quay("Town Quay")) == ["Replaced 1 wall."]
  corners = [
    corner(30.0, 132.0, 240), corner(92.0, 76.0, 240), corner(200.0, 96.0, 240),
    corner(202.0, 154.0, 235), corner(280.0, 174.0, 90), corner(400.0, 156.0, 235),
    corner(404.0, 98.0, 240), corner(508.0, 76.0, 240), corner(572.0, 136.0, 240),
  ]
  slumped = Survey { ..haven, walls: [Wall { name: "Town Quay", corners }, haven.walls[1]] }
  expect saved_survey(tab) == slumped
  expect house_rows(tab)[1..6] == [
    "Chandlery (reached) 0.50 m 0.90 m without walls 0.50 m Gap A on Town Quay",
    "Custom House (reached) 0.59 m 0.90 m without walls 0.59 m Gap A on Town Quay",
    "The Anchor (reached) 0.59 m 0.90 m without walls 0.59 m Gap A on Town Quay",
    "Sail Loft (reached) 0.57 m 0.90 m without walls 0.57 m Gap A on Town Quay",
    "Smokehouse (reached) 0.97 m 0.97 m Doorstep",
  ]
  expect tab.has_text(css(".story"), "on Town Quay at 280.0 m east and 174.0 m north")

  expect open_rows(tab, slumped_quay("Town Quay")) == [nothing_new]
  expect saved_survey(tab) == slumped
  tab.click("Undo")
  expect saved_survey(tab) == haven and house_rows(tab)[1..6] == behind_the_old_quay
}

test "a wall whose name has other capitals is a new one" {
  tab = open_with(Sample.herring_haven.survey())
  expect open_rows(tab, slumped_quay("town quay")) == ["Added 1 new wall."]
  expect saved_survey(tab).walls.map(wall => wall.name) == ["Town Quay", "Mole", "town quay"]
  expect house_rows(tab)[1..6] == behind_the_old_quay
}

test "spots that are measured again lose their old heights and flags" {
  tab = open_tab("/")
  expect open_rows(tab, ["186,106,2.10,", "350,202,1.90,", "90.1,54,0.50,", "142,106,1.80,"])
    == ["Replaced 2 spots. Added 1 new spot."]
  var expected = Sample.saltby.survey()
  expected.spots[0] = spot(186.0, 106.0, 210)
  expected.spots[4] = spot(350.0, 202.0, 190)
  expected.spots.push(spot(90.1, 54.0, 50))
  expect saved_survey(tab) == expected and expected.spots.size == 19
  expect flags(tab) == ["2.35", "0.85"]
  expect row_of(tab, "Mill Cottage") == "Mill Cottage 0.41 m 1.73 m Gap B"
  expect row_of(tab, "Reed House") == "Reed House 0.45 m 1.73 m Gap B"
}

test "two rows at one place both take the old spot's, and opening them again changes nothing" {
  tab = open_tab("/")
  for notice in ["Replaced 2 spots.", nothing_new] {
    expect open_rows(tab, ["350,202,1.90,", "350,202,1.70,"]) == [notice]
    spots = saved_survey(tab).spots
    expect spots.size == 19
      and spots.filter(it => it.at == place(350.0, 202.0))
        == [spot(350.0, 202.0, 190), spot(350.0, 202.0, 170)]
    expect row_of(tab, "Mill Cottage") == "Mill Cottage 0.41 m 1.65 m Gap A"
  }

  tab.click("Undo")
  expect saved_survey(tab) == Sample.saltby.survey()
}

test "a spot that's 0.1 m from an old one is new, and one that rounds to its place isn't" {
  tab = open_tab("/")
  expect open_rows(tab, ["350.1,202,1.90,"]) == ["Added 1 new spot."]
  expect saved_survey(tab).spots == Sample.saltby.survey().spots + [spot(350.1, 202.0, 190)]
  expect row_of(tab, "Mill Cottage") == "Mill Cottage 0.41 m 1.55 m Gap A"
  expect open_and_agree(tab, ["350.04,201.96,1.90,"]) == ["Replaced 1 spot."]
}

test "the spots under a new wall's corners stay" {
  island = Sample.gull_island.survey()
  tab = open_with(island)
  expect open_rows(tab, ["238,94,2.20,South", "290,102,2.20,South"]) == ["Added 1 new wall."]
  south = Wall { name: "South", corners: [corner(238.0, 94.0, 220), corner(290.0, 102.0, 220)] }
  expect saved_survey(tab) == Survey { ..island, walls: [south] } and island.spots.size == 10
  expect island.spots.has(spot(238.0, 94.0, 175)) and island.spots.has(spot(290.0, 102.0, 160))
}

fn two_sea_walls() -> Survey {
  shore = [(1.0, 100.0), (599.0, 100.0)]
  store_marsh([190, 170].map(height => level_wall(height, shore, name: "Sea Wall")))
}

const dipping_wall: List<Text> = [
  "1,100,1.50,Sea Wall",
  "400,100,1.20,Sea Wall",
  "599,100,1.50,Sea Wall",
]

test "one wall replaces two of its name" {
  tab = open_with(two_sea_walls())
  expect house_rows(tab) == ["Store 0.64 m 1.90 m without walls 0.64 m Gap A on Sea Wall"]
  expect open_and_agree(tab, dipping_wall) == ["Replaced 1 wall."]
  expect saved_survey(tab).walls.size == 1
  expect house_rows(tab) == ["Store 0.64 m 1.20 m without walls 0.64 m Gap A on Sea Wall"]
  expect tab.has_text(css(".story"), "on Sea Wall at 400.0 m east and 100.0 m north")
}

// The page used to add a wall beside its namesake, so there are surveys like this.
test "if the survey has the new wall as well as the old one, the notice says that the old went" {
  tab = open_with(two_sea_walls())
  expect open_and_agree(tab, ["1,100,1.70,Sea Wall", "599,100,1.70,Sea Wall"])
    == ["Removed 1 outdated wall."]
  expect saved_survey(tab).walls == two_sea_walls().walls[1..]
}

fn full_survey() -> Survey {
  walls = List.filled_by(50, wall => Wall {
    name: "Wall {wall}",
    corners: List.filled_by(20, i => corner(F64(10 + i), F64(320 + wall), 250)),
  })

  Survey { ..marsh(walls), spots: List.filled_by(500, i => spot(F64(i + 1), 350.0, 210)) }
}

test "a full survey can be measured again, but can't grow" {
  set_time_limit(2m)
  tab = open_with(full_survey())
  rows = ["7,350,2.20,"] + List.filled_by(20, i => "{100 + i},310,2.60,Wall 3")
  for (extra, limit) in [
    ("120,310,2.60,Wall 3", "1000 corners in its walls"),
    ("7,351,2.20,", "500 spots"),
  ] {
    expect open_rows(tab, rows + [extra]) == ["A survey can have at most {limit}."]
    expect saved_survey(tab) == full_survey() and tab.is_disabled("Undo")
  }

  expect open_and_agree(tab, rows) == ["Replaced 1 spot and 1 wall."]
  var expected = full_survey()
  expected.spots[6].height = 220
  expected.walls[3].corners = List.filled_by(20, i => corner(F64(100 + i), 310.0, 260))
  expect saved_survey(tab) == expected
}

test "a file that replaces the wall that's being drawn ends it, and one of only spots doesn't" {
  tab = open_with(marsh([]))
  tab.click("Draw wall")
  click_at(tab, 50.0, 200.0)
  click_at(tab, 100.0, 200.0)
  expect open_rows(tab, ["300,60,0.30,"]) == ["Added 1 new spot."] and tab.is_visible("Finish wall")
  expect open_and_agree(tab, ["1,100,1.50,Wall 1", "599,100,1.50,Wall 1"]) == ["Replaced 1 wall."]
  expect not tab.is_visible("Finish wall")
  click_at(tab, 150.0, 200.0)
  expect saved_survey(tab).walls[0].corners == [corner(1.0, 100.0, 150), corner(599.0, 100.0, 150)]
}

// Two spots give way to one and another is new, so the list is as long as it was.
test "the selection doesn't jump to another spot when a file, or undoing it, moves them along" {
  spots = [spot(100.0, 200.0, 120), spot(100.0, 200.0, 130), spot(300.0, 200.0, 140)]
  tab = open_with(Survey { ..marsh([]), houses: [], spots })
  click_at(tab, 300.0, 200.0)
  expect open_rows(tab, ["300,200,1.40,"]) == [nothing_new] and tab.value("East (m)") == "300.0"
  expect open_and_agree(tab, ["100,200,1.25,", "500,200,1.50,"])
    == ["Replaced 1 spot. Added 1 new spot."]
  expect not tab.is_visible("East (m)")

  click_at(tab, 300.0, 200.0)
  expect tab.is_visible("East (m)")
  tab.click("Undo")
  expect saved_survey(tab).spots == spots and not tab.is_visible("East (m)")
}
