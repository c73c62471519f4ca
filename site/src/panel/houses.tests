import test_tabs { css, open_tab, wait }
import ../reading { lines_of }

with test_tabs

test "the houses are listed in the order that they flood, and the list only grows" {
  tab = open_tab("/")
  expect tab.texts(css(".houses .row-link")) == [
    "Ferry Hut", "The Forge", "Mill Cottage", "Reed House", "Pound Farm", "Quarry Yard", "Chapel",
  ]
  for (level, count) in [(0, 0), (100, 1), (160, 4), (200, 5), (300, 6), (500, 7)] {
    tab.type("Sea level", "{level}")
    expect tab.texts(css(".tally strong")) == ["{count} of 7 houses"]
    expect tab.count(css(".houses .wet")) == count
  }

  expect not tab.overflows_horizontally(css(".houses"))
}

test "choosing a house shows its way in, and the water can be watched arriving" {
  tab = open_tab("/")
  tab.set_frame_rate(5)
  tab.click("Pound Farm")
  expect tab.has_text(css(".story"), "Pound Farm stands at")
    and tab.has_text(css(".story"), "gap B")
  end = lines_of(tab, ".route")[0].last() else panic("the route has an end")
  expect (end.x, end.y) == (534.0, 170.0)

  tab.click("Watch the water arrive")
  expect tab.count(css(".section .wet")) == 0
  wait(3s)
  expect tab.count(css(".section .wet")) == 1 and tab.texts(css(".gap.topped")) == ["A", "B"]
}
