import test_tabs { css }
import ../reading { bank, drag, open_with }
import ../rules/shapes { at }
import ../rules/spots { Spot }
import ../rules/survey { Survey }

with test_tabs

test "flagged spots are listed first, and the list follows a drag" {
  others = [Spot { at: at(50, 340), height: 50 }, Spot { at: at(400, 290), height: -20 }]
  tab = open_with(Survey { ..bank(), spots: others + bank().spots })
  tab.click("Spots 2 flagged")
  rows = css(".spots tr:has(.row-link)")
  expect tab.texts(rows) == [
    "−0.20 m 400.0 110.0 Too low here",
    "1.30 m 202.0 90.0 Too high here",
    "0.50 m 50.0 60.0 Agrees",
  ]

  drag(tab, 202.0, 300.0, 202.0, 320.0)
  expect tab.texts(rows)[2] == "1.30 m 202.0 90.0 Agrees"
  tab.click("−0.20 m")
  expect tab.texts(css(".spot.selected")) == ["−0.20"]
  tab.click("Remove this spot")
  expect tab.is_visible("Spots all agree") and tab.is_visible("The contours agree with every spot")
}
