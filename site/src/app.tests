import test_tabs { css, open_tab }

with test_tabs

test "the page opens on a village, with three spots flagged" {
  tab = open_tab("/")
  expect tab.count(css(".contour")) == 14 and tab.count(css(".house")) == 7
  expect tab.texts(css(".spot.flagged")) == ["1.20", "2.35", "0.85"]
}
