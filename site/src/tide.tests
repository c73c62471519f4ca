import test_tabs { becomes_true, css, open_tab, wait }
import ./rules/banks { bank }
import ./testing/filing { open_with }
import ./testing/reading { covers }

with test_tabs

// Saltby's marsh is below 0 m in the middle. The saddle that guards it is at 1.55 m.
test "the marsh is hatched and dry until the sea tops its saddle" {
  tab = open_tab("/")
  tab.set_frame_rate(5)
  tab.type("Sea level", "154")
  wait(3s)
  expect covers(tab, ".water", 300.0, 20.0) and not covers(tab, ".cut-off", 300.0, 20.0)
  expect covers(tab, ".cut-off", 172.0, 194.0) and not covers(tab, ".water", 172.0, 194.0)
  expect tab.texts(css(".house.wet")) == ["Ferry Hut", "The Forge"]

  tab.type("Sea level", "155")
  expect not covers(tab, ".water", 92.0, 196.0)
  wait(3s)
  expect covers(tab, ".water", 92.0, 196.0) and not covers(tab, ".cut-off", 172.0, 194.0)
  expect tab.texts(css(".house.wet")) == ["Ferry Hut", "Mill Cottage", "Reed House", "The Forge"]
  expect not covers(tab, ".water", 274.0, 107.0)

  tab.type("Sea level", "0")
  expect tab.count(css(".house.wet")) == 0 and tab.texts(css(".level strong")) == ["0.00 m"]
}

test "the sea rises until the last house is reached, and can be held or started over" {
  tab = open_tab("/")
  tab.set_frame_rate(5)
  tab.click("Raise the sea")
  wait(1s)
  tab.click("Hold the sea")
  held = tab.value("Sea level")
  wait(1s)
  expect held != "110" and tab.value("Sea level") == held

  tab.type("Sea level", "300")
  tab.click("Raise the sea")
  expect becomes_true(20s, () => tab.is_visible("Raise the sea"))
  expect tab.texts(css(".level strong")) == ["3.33 m"]
  tab.click("Raise the sea")
  expect tab.value("Sea level") == "0"
}

test "moving the slider takes over from a rising tide" {
  tab = open_tab("/")
  tab.click("Raise the sea")
  tab.type("Sea level", "50")
  wait(500ms)
  expect tab.value("Sea level") == "50" and tab.is_visible("Raise the sea")
}

test "each house stands on the scale at the level that floods it" {
  tab = open_with(bank())
  scale = tab.bounding_box(css(".house-ticks"))
  levels = tab.bounding_boxes(css(".house-ticks span")).map(tick => {
    ((tick.x + tick.width / 2.0 - scale.x) * 300.0 / scale.width).round()
  })

  expect levels == [114.0, 48.0] and tab.texts(css(".scale span")) == ["0 m", "1 m", "2 m", "3 m"]
}
