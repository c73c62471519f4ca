import test_tabs { css, open_tab }
import ./rules/banks { bank }
import ./samples { Sample }
import ./testing/filing { open_with }
import ./testing/reading { lines_of }

with test_tabs

test "the page opens on a village, with three spots flagged" {
  tab = open_tab("/")
  expect tab.count(css(".contour")) == 14 and tab.count(css(".house")) == 7
  expect tab.texts(css(".spot.flagged")) == ["1.20", "2.35", "0.85"]
}

test "the help opens by its button or its key, and keys pressed in it leave the map alone" {
  tab = open_tab("/")
  tab.click("Mill Cottage")
  if each(true, false) { tab.click("How it works") } else { tab.press("?") }
  expect tab.is_visible("Lines and spots") and tab.is_visible("Walls")
  expect tab.is_visible("Measuring again")
  tab.press("delete")
  tab.press("escape")
  expect not tab.is_visible("Lines and spots") and tab.count(css(".house")) == 7
}

test "the page fits a phone, a tablet and a small laptop" {
  tab = open_tab("/")
  for (width, height) in [(360, 740), (800, 1100), (1024, 640)] {
    tab.resize(width, height)
    expect not tab.overflows_horizontally(css("html"))
      and not tab.overflows_horizontally(css(".houses"))
  }
}

test "so does the harbor, with a wall's fields open" {
  tab = open_with(Sample.herring_haven.survey())
  tab.press_in(css("#map"), "shift+n")
  tab.press("]")
  for (width, height) in [(360, 740), (800, 1100), (1024, 640)] {
    tab.resize(width, height)
    expect ["html", ".tools", ".inspector", ".houses"].all(
      it => not tab.overflows_horizontally(css(it))
    )
  }
}

test "no run of random steps makes the page panic" {
  set_time_limit(2m)
  tab = open_tab("/")
  tab.set_frame_rate(4)
  tab.run_random_steps(60)
}

test "each line is labeled with its height, and only the back of the bank has ticks" {
  tab = open_with(bank())
  expect tab.texts(css(".contour text")) == ["0 m", "0 m", "1 m", "1 m", "1 m", "1 m"]
  expect lines_of(tab, ".ticks").all(tick => tick[0].y == 280.0 and tick[1].y < 280.0)
}
