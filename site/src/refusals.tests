// A CSV that's refused says why, and changes nothing.
import test_tabs { css, open_tab }
import ./remeasuring { behind_the_old_quay, slumped_quay }
import ./rules/banks { bank }
import ./rules/shapes { spot }
import ./rules/survey { Survey }
import ./samples { Sample }
import ./testing/filing { open_file, open_rows, open_with }
import ./testing/reading { house_rows, notices, saved_survey }

with test_tabs

test "a CSV with a row that's too long changes nothing, and says why" {
  tab = open_with(bank())
  open_file(tab, "east,north,height\n50,60,0.5\n10,20,1,25\n")
  expect tab.has_text(css(".toast"), "spot 2 in that file is wrong. It has more fields")
  expect saved_survey(tab) == bank()
}

test "a CSV with one bad wall neither replaces nor adds its good one" {
  tab = open_with(Sample.herring_haven.survey())
  good = slumped_quay(each("Town Quay", "New Quay"))
  expect open_rows(tab, good + ["100,200,2.00,Stub"]) == [
    "Nothing was added, since the wall Stub in that file is wrong. A wall can't have only one corner.",
  ]
  expect saved_survey(tab) == Sample.herring_haven.survey() and tab.is_disabled("Undo")
}

test "rows that are pasted twice are refused, and don't build a wall across the harbor" {
  tab = open_with(Sample.herring_haven.survey())
  expect open_rows(tab, slumped_quay("Town Quay") + slumped_quay("Town Quay")) == [
    "Nothing was added, since the wall Town Quay in that file is wrong. It comes back to (30, 132), and only a wall's last corner may repeat a place. Look for rows that are there twice, and give separate walls separate names.",
  ]
  expect saved_survey(tab) == Sample.herring_haven.survey() and tab.count(css("dialog")) == 0
  expect house_rows(tab)[1..6] == behind_the_old_quay

  ring = ["100,200", "140,200", "140,240", "100,200"].map(row => "{row},2,Ring")
  expect open_rows(tab, ring) == ["Added 1 new wall."]
}

test "a CSV that would put a survey over a limit changes nothing" {
  corners = List.filled_by(992, i => "{i % 500 + 1},{50 + i / 500},1,Long")
  (survey, rows, limit) = each<(Survey, List<Text>, Text)>(
    (Sample.gull_island.survey(), slumped_quay("Quay") + corners, "1000 corners in its walls"),
    (bank(), List.filled_by(500, i => "{i + 1},50,1"), "500 spots"),
  )

  tab = open_with(survey)
  expect open_rows(tab, rows) == ["A survey can have at most {limit}."]
  expect saved_survey(tab) == survey
}

fn padded_to(size: Int) -> Text { "east,north,height\n10,20,0.1".pad_end(size, fill: '\n') }

test "each of these files gets its own notice, and leaves the survey as it was" {
  tab = open_with(Sample.saltby.survey())
  texts: List<(Text, Text)> = [
    ("east,north,level", "A list of spots needs columns named east, north and height."),
    (
      "east,north,height,Height,wall,wall",
      "A list of spots can have only one east, north and height column.",
    ),
    (
      "east,north,height,wall\n100,200,2,Stub\n10,20,1,\n700,20,99,",
      "Nothing was added, since spot 2 in that file is wrong. Give a place from 0.1 to 599.9 m east, and from 10 to 399.9 m north.",
    ),
    ("east,north,height,wall", "That file has no new measurements."),
    (padded_to(1_000_001), "That file is too large to be a survey."),
  ]

  for (text, notice) in texts {
    open_file(tab, text)
    expect notices(tab)[0] == notice
  }

  open_file(tab, [0xff, 0xfe, 0x65, 0x00])
  expect notices(tab)[0] == "That file isn't UTF-8 text."
  expect saved_survey(tab) == Sample.saltby.survey() and tab.is_disabled("Undo")
}

test "a file of just 1,000,000 bytes is taken in" {
  set_time_limit(2m)
  tab = open_tab("/")
  open_file(tab, padded_to(1_000_000))
  expect saved_survey(tab).spots == Sample.saltby.survey().spots + [spot(10.0, 20.0, 10)]
}
