import test_tabs { css, open_tab }
import ./rules/shapes { spot }
import ./samples { Sample }
import ./testing/filing { open_sample, store_survey }
import ./testing/steps { click_at, enter }

with test_tabs

test "a spot stays selected through Undo and another tab's edit, until something is removed" {
  tab = open_tab("/")
  click_at(tab, 350.0, 202.0)
  enter(tab, "Spot height (m)", "1.70")
  expect tab.texts(css(".spot.selected")) == ["1.70"]
  tab.click("Undo")
  expect tab.texts(css(".spot.selected")) == ["1.56"] and tab.value("Spot height (m)") == "1.56"

  var theirs = Sample.saltby.survey()
  theirs.spots[4] = spot(350.0, 202.0, 180)
  store_survey(tab, theirs)
  expect tab.texts(css(".spot.selected")) == ["1.80"] and tab.value("Spot height (m)") == "1.80"
  theirs.houses.remove(0)
  store_survey(tab, theirs)
  expect tab.count(css("#map .selected")) == 0 and not tab.is_visible("Spot height (m)")
}

test "opening even the same survey forgets the house that was chosen" {
  tab = open_tab("/")
  tab.click("Chapel")
  expect tab.has_text(css(".story"), "Chapel stands at")
  open_sample(tab, :saltby)
  expect tab.has_text(css(".story"), "Mill Cottage stands at") and tab.is_disabled("Undo")
}
