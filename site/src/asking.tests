// The question that comes before a file or a sample erases any work.
import random
import test_tabs { BrowserTab, css, open_tab, wait }
import ./documents/survey_file
import ./entries
import ./rules/banks { bank }
import ./rules/marshes { level_wall, marsh }
import ./rules/measuring { Measurements }
import ./rules/shapes { corner, spot }
import ./rules/sheet { Height, Point }
import ./rules/spots { Spot }
import ./rules/survey { Survey }
import ./rules/walls { Wall }
import ./samples { Sample }
import ./testing/filing {
  download_survey, open_file, open_rows, open_sample, open_with, store_survey,
}
import ./testing/reading { notices, saved_survey }
import ./testing/steps { click_at, enter }

with test_tabs

fn is_asking(tab: BrowserTab) -> Bool { tab.count(css("dialog")) > 0 }

test "the page asks before it replaces a survey that has changed since it was in a file" {
  tab = open_tab("/")
  open_file(tab, survey_file.write(bank()))
  open_sample(tab, :saltby)
  expect saved_survey(tab).title == "Saltby"

  tab.type("Name of this survey", "Mine")
  open_sample(tab, :saltby)
  expect tab.is_visible("Replace Mine?")
  tab.click("Cancel")
  expect saved_survey(tab).title == "Mine"

  download_survey(tab)
  open_sample(tab, :saltby)
  expect saved_survey(tab).title == "Saltby"
}

// Tabs share one survey, and Undo lasts only as long as a tab does.
test "a look at another survey, in a tab that's then closed, doesn't erase this one" {
  tab = open_with(bank())
  other = open_tab("/")
  if each(true, false) {
    open_sample(other, :gull_island)
  } else {
    open_file(other, survey_file.write(marsh([])))
  }

  other.close()
  expect saved_survey(tab) == bank()
}

fn island_with_a_drawn_wall() -> BrowserTab {
  tab = open_with(Sample.gull_island.survey())
  tab.click("Draw wall")
  for (east, north) in [(200.0, 90.0), (240.0, 95.0), (290.0, 100.0), (330.0, 110.0)] {
    click_at(tab, east, north)
  }

  tab.click("Finish wall")
  expect saved_survey(tab).walls.map(wall => (wall.name, wall.corners.size)) == [("Wall 1", 4)]
  tab
}

fn rows_of(name: Str) -> List<Text> { ["20,300,1,{name}", "60,300,1,{name}"] }

test "a CSV asks before it replaces a drawn wall, and Cancel changes nothing" {
  tab = island_with_a_drawn_wall()
  drawn = saved_survey(tab)
  expect open_rows(tab, rows_of("Wall 1")).is_empty()
  expect tab.has_text(css("dialog"), "That file would erase the wall Wall 1.")
  tab.click("Cancel")
  expect saved_survey(tab) == drawn and notices(tab).is_empty()

  // The last step is still the fourth corner.
  tab.click("Undo")
  expect saved_survey(tab).walls[0].corners.size == 3
  tab.click("Redo")

  _ = open_rows(tab, rows_of("Wall 1"))
  tab.click("Replace them")
  expect saved_survey(tab).walls[0].corners == [corner(20.0, 300.0, 100), corner(60.0, 300.0, 100)]
  expect notices(tab) == ["Replaced 1 wall."]
  tab.click("Undo")
  expect saved_survey(tab) == drawn
}

test "it doesn't ask if the survey has just been saved, or if nothing would go" {
  tab = island_with_a_drawn_wall()
  (name, notice) = each(("Wall 1", "Replaced 1 wall."), ("Wall 2", "Added 1 new wall."))
  if name == "Wall 1" { download_survey(tab) }

  expect open_rows(tab, rows_of(name)) == [notice] and not is_asking(tab)
}

test "the question names each wall that would go, and counts the spots" {
  walls = ["West", "Gate", "Mole", "East"].map(name => Wall {
    name,
    corners: [corner(20.0, 300.0, 100), corner(60.0, 300.0, if name == "Mole" { 100 } else { 90 })],
  })

  spots = [120, 120, 130].map(height => spot(100.0, 200.0, height))
  tab = open_with(Survey { ..marsh(walls), spots })
  _ = open_rows(tab, walls.flat_map(wall => rows_of(wall.name)) + ["100,200,1.30,"])
  expect tab.has_text(css("dialog"), "would erase 2 spots and the walls West, Gate and East.")
}

test "Cancel leaves even a contour that the keys have begun" {
  tab = island_with_a_drawn_wall()
  tab.press_in(css("#map"), "c")
  for key in ["enter", "right", "enter"] { tab.press(key) }
  _ = open_rows(tab, rows_of("Wall 1"))
  tab.click("Cancel")
  expect tab.count(css(".stroke")) == 1
}

type Source = csv | survey_file | sample

test "a yes doesn't erase what another tab did while the question was open" {
  set_time_limit(2m)
  tab = island_with_a_drawn_wall()
  other = open_tab("/")
  (yes, refusal) = match each(Source.all) {
    :csv => {
      _ = open_rows(tab, rows_of("Wall 1"))
      ("Replace them", "That file wasn't taken in")
    }
    :survey_file => {
      open_file(tab, survey_file.write(bank()))
      ("Replace it", "Bank wasn't opened")
    }
    :sample => {
      open_sample(tab, :saltby)
      ("Replace it", "Saltby wasn't opened")
    }
  }

  var expected = saved_survey(tab)
  expect expected.walls[0].corners.size == 4
  expected.walls[0].corners[0].height = 250
  click_at(other, 200.0, 90.0)
  enter(other, "Crest (m)", "2.50")
  tab.click(yes)
  expect saved_survey(tab) == expected
  expect notices(tab) == ["{refusal}, since the survey changed while the question was open."]
}

// There are few places, names and heights, so that they often meet.
fn some_measurements(edit rng: random.Rng) -> Measurements {
  var spots = List<Spot>(), walls = List<Wall>()
  for east in [100.0, 100.0, 200.0, 300.0] {
    if rng.below(2) == 0 { spots.push(spot(east, 200.0, 120 + rng.below(2))) }
  }

  for name in ["Quay", "Mole"] {
    wall = level_wall(190 + rng.below(2), [(10.0, 50.0), (90.0, 50.0)], name: name)
    if rng.below(2) == 0 { walls.push(wall) }
  }

  Measurements { spots, walls }
}

fn rows_for(measurements: Measurements) -> List<Text> {
  measurements.spots.map(it => row_for(it.at, it.height, "")) + measurements.walls.flat_map(
    wall => wall.corners.map(it => row_for(it.at, it.height, wall.name))
  )
}

fn row_for(at: Point, height: Height, wall: Str) -> Text {
  "{entries.east(at)},{entries.north(at)},{entries.height(height)},{wall}"
}

test "whatever a CSV erases was asked about first, and it asks about nothing else" {
  set_time_limit(3m)
  tab = open_with(marsh([]))
  var rng = random.new(1), questions = 0
  for _ in 0..30 {
    mine = some_measurements(edit rng)
    before = Survey { ..marsh(mine.walls), spots: mine.spots }
    store_survey(tab, before)
    _ = open_rows(tab, rows_for(some_measurements(edit rng)))
    question = tab.texts(css("dialog")).join("")
    if is_asking(tab) {
      expect saved_survey(tab) == before
      tab.click("Replace them")
      questions += 1
    }

    after = saved_survey(tab)
    spots = before.spots.count(it => not after.spots.has(it))
    walls = before.walls.filter(it => not after.walls.has(it)).map(it => it.name)
    expect question.is_empty() == (spots == 0 and walls.is_empty())
    expect ["Quay", "Mole"].filter(name => question.contains(name)).map(it => Text(it)) == walls
    expect question.contains(if spots > 0 { " {spots} spot" } else { "spot" }) == (spots > 0)
    wait(6s)
  }

  expect 10 <= questions <= 20
}
