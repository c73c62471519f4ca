// The question that comes before a file or a sample erases any work.
import test_tabs { BrowserTab, css, open_tab }
import ./documents
import ./reading { bank, click_at, notices, open_file, open_rows, open_with, saved_survey }
import ./rules/shapes { corner }
import ./samples { Sample }

with test_tabs

fn is_asking(tab: BrowserTab) -> Bool { tab.count(css("dialog")) > 0 }

fn island_with_a_drawn_wall() -> BrowserTab {
  tab = open_with(Sample.gull_island.survey())
  tab.click("Draw wall")
  for (x, y) in [(200.0, 310.0), (240.0, 305.0), (290.0, 300.0), (330.0, 290.0)] {
    click_at(tab, x, y)
  }

  tab.click("Finish wall")
  expect saved_survey(tab).walls.map(wall => (wall.name, wall.corners.size)) == [("Wall 1", 4)]
  tab
}

fn rows_of(name: Str) -> List<Text> { ["20,300,1,{name}", "60,300,1,{name}"] }

test "a CSV asks before it replaces a drawn wall, and Cancel changes nothing" {
  tab = island_with_a_drawn_wall()
  drawn = saved_survey(tab)
  expect open_rows(tab, rows_of("Wall 1")).is_empty()
  expect tab.has_text(css("dialog"), "That file would erase the wall Wall 1.")
  tab.click("Cancel")
  expect saved_survey(tab) == drawn and notices(tab).is_empty()

  // The last step is still the fourth corner.
  tab.click("Undo")
  expect saved_survey(tab).walls[0].corners.size == 3
  tab.click("Redo")

  _ = open_rows(tab, rows_of("Wall 1"))
  tab.click("Replace them")
  expect saved_survey(tab).walls[0].corners == [corner(20.0, 300.0, 100), corner(60.0, 300.0, 100)]
  expect notices(tab) == ["Replaced 1 wall."]
  tab.click("Undo")
  expect saved_survey(tab) == drawn
}

test "it doesn't ask if the survey has just been saved, or if nothing would go" {
  tab = island_with_a_drawn_wall()
  (name, notice) = each(("Wall 1", "Replaced 1 wall."), ("Wall 2", "Added 1 new wall."))
  if name == "Wall 1" {
    tab.click("Save")
    tab.click("The survey, to open later")
  }

  expect open_rows(tab, rows_of(name)) == [notice] and not is_asking(tab)
}

type Source = csv | survey_file | sample

test "a yes doesn't erase what another tab did while the question was open" {
  tab = island_with_a_drawn_wall()
  other = open_tab("/")
  (yes, refusal) = match each(Source.all) {
    :csv => {
      _ = open_rows(tab, rows_of("Wall 1"))
      ("Replace them", "That file wasn't taken in")
    }
    :survey_file => {
      open_file(tab, documents.write_survey(bank()))
      ("Replace it", "Bank wasn't opened")
    }
    :sample => {
      tab.click("New")
      tab.click(Sample.saltby.label)
      ("Replace it", "Saltby wasn't opened")
    }
  }

  var expected = saved_survey(tab)
  expect expected.walls[0].corners.size == 4
  expected.walls[0].corners[0].height = 250
  click_at(other, 200.0, 310.0)
  other.type("Crest (m)", "2.50")
  other.press("enter")
  tab.click(yes)
  expect saved_survey(tab) == expected
  expect notices(tab) == ["{refusal}, since the survey changed while the question was open."]
}
