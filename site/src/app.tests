import test_tabs { css, open_tab }
import ./rules/banks { bank }
import ./samples { Sample }
import ./testing/filing { open_file, open_with }
import ./testing/reading { lines_of, notices }

with test_tabs

test "the page opens on a village, with three spots flagged" {
  tab = open_tab("/")
  expect tab.count(css(".contour")) == 14 and tab.count(css(".house")) == 7
  expect tab.texts(css(".spot.flagged")) == ["1.20", "2.35", "0.85"]
}

test "the README's first run gives Mill Cottage's level and spill point" {
  tab = open_tab("/")
  marsh_csv = """
    east,north,height,wall
    186,106,2.10,
    340,160,2.00,Marsh Bank
    354,204,1.60,Marsh Bank
    370,260,2.00,Marsh Bank
    """
  open_file(tab, marsh_csv)
  expect notices(tab) == ["Replaced 1 spot. Added 1 new wall."]
  tab.click("Mill Cottage")
  expect tab.texts(css(".story p")) == [
    "Mill Cottage stands at 0.41 m, but stays dry until the sea reaches 1.60 m and spills over gap A, on Marsh Bank at 354.0 m east and 204.0 m north, 260 m away. Without walls it would flood at 1.55 m.",
  ]
}

test "the help opens by its button or its key, and keys pressed in it leave the map alone" {
  tab = open_tab("/")
  tab.click("Mill Cottage")
  if each(true, false) { tab.click("How it works") } else { tab.press("?") }
  expect tab.is_visible("Lines and spots") and tab.is_visible("Walls")
  expect tab.is_visible("Measuring again")
  tab.press("delete")
  tab.press("escape")
  expect not tab.is_visible("Lines and spots") and tab.count(css(".house")) == 7
}

test "the page fits a phone, a tablet and a small laptop" {
  tab = open_tab("/")
  for (width, height) in [(360, 740), (800, 1100), (1024, 640)] {
    tab.resize(width, height)
    expect not tab.overflows_horizontally(css("html"))
      and not tab.overflows_horizontally(css(".houses"))
  }
}

test "so does the harbor, with a wall's fields open" {
  tab = open_with(Sample.herring_haven.survey())
  tab.press_in(css("#map"), "shift+n")
  tab.press("]")
  for (width, height) in [(360, 740), (800, 1100), (1024, 640)] {
    tab.resize(width, height)
    expect ["html", ".tools", ".inspector", ".houses"].all(
      it => not tab.overflows_horizontally(css(it))
    )
  }
}

test "no run of random steps makes the page panic" {
  set_time_limit(2m)
  tab = open_tab("/")
  tab.set_frame_rate(4)
  tab.run_random_steps(60)
}

test "each line is labeled with its height, and only the back of the bank has ticks" {
  tab = open_with(bank())
  expect tab.texts(css(".contour text")) == ["0 m", "0 m", "1 m", "1 m", "1 m", "1 m"]
  expect lines_of(tab, ".ticks").all(tick => tick[0].y == 280.0 and tick[1].y < 280.0)
}
