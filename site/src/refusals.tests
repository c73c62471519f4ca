// A CSV that's refused says why, and changes nothing.
import test_tabs { css }
import ./remeasuring { behind_the_old_quay, slumped_quay }
import ./rules/banks { bank }
import ./rules/survey { Survey }
import ./samples { Sample }
import ./testing/filing { open_file, open_rows, open_with }
import ./testing/reading { house_rows, saved_survey }

with test_tabs

test "a CSV with a row that's too long changes nothing, and says why" {
  tab = open_with(bank())
  open_file(tab, "east,north,height\n50,60,0.5\n10,20,1,25\n")
  expect tab.has_text(css(".toast"), "spot 2 in that file is wrong. It has more fields")
  expect saved_survey(tab) == bank()
}

test "a CSV with one bad wall neither replaces nor adds its good one" {
  tab = open_with(Sample.herring_haven.survey())
  good = slumped_quay(each("Town Quay", "New Quay"))
  expect open_rows(tab, good + ["100,200,2.00,Stub"]) == [
    "Nothing was added, since the wall Stub in that file is wrong. A wall can't have only one corner.",
  ]
  expect saved_survey(tab) == Sample.herring_haven.survey() and tab.is_disabled("Undo")
}

test "rows that are pasted twice are refused, and don't build a wall across the harbor" {
  tab = open_with(Sample.herring_haven.survey())
  expect open_rows(tab, slumped_quay("Town Quay") + slumped_quay("Town Quay")) == [
    "Nothing was added, since the wall Town Quay in that file is wrong. It comes back to (30, 132), and only a wall's last corner may repeat a place. Look for rows that are there twice, and give separate walls separate names.",
  ]
  expect saved_survey(tab) == Sample.herring_haven.survey() and tab.count(css("dialog")) == 0
  expect house_rows(tab)[1..6] == behind_the_old_quay

  ring = ["100,200", "140,200", "140,240", "100,200"].map(row => "{row},2,Ring")
  expect open_rows(tab, ring) == ["Added 1 new wall."]
}

test "a CSV that would put a survey over a limit changes nothing" {
  corners = List.filled_by(992, i => "{i % 500 + 1},{50 + i / 500},1,Long")
  (survey, rows, limit) = each<(Survey, List<Text>, Text)>(
    (Sample.gull_island.survey(), slumped_quay("Quay") + corners, "1000 corners in its walls"),
    (bank(), List.filled_by(500, i => "{i + 1},50,1"), "500 spots"),
  )

  tab = open_with(survey)
  expect open_rows(tab, rows) == ["A survey can have at most {limit}."]
  expect saved_survey(tab) == survey
}
