// What's entered in a field is kept, and what's canceled is dropped.
import test_tabs { BrowserTab, css, open_tab, role, wait }
import ./rules/banks { bank }
import ./rules/marshes { level_wall }
import ./rules/shapes { place, spot }
import ./rules/survey { Survey }
import ./samples { Sample }
import ./testing/filing { open_with, store_survey }
import ./testing/reading { house_rows, saved_survey }
import ./testing/steps { click_at, press_at, stroke, tap_at, type_keys }
import ./tools { Tool }

with test_tabs

test "the height and the name that are typed after a tap go to the new spot and house" {
  tab = open_tab("/")
  tab.click("Add spot")
  tap_at(tab, 358.0, 230.0)
  type_keys(tab, "1.10")
  tab.press("enter")
  spots = saved_survey(tab).spots
  expect spots.size == 19
  expect spots == Sample.saltby.survey().spots + [spot(358.0, 230.0, 110)]
  expect house_rows(tab).has("Mill Cottage 0.41 m 1.35 m Gap A")

  tab.click("Add house")
  tap_at(tab, 420.0, 300.0)
  type_keys(tab, "Barn")
  tab.press("backspace")
  tab.press("enter")
  houses = saved_survey(tab).houses
  expect houses.size == 8 and houses[7].name == "Bar"
}

type Gesture = press(F64, F64) | stroke(List<(F64, F64)>) | button(Text)

// Each of these ends with a field that's ready to be typed over. A new tool won't compile until it
// has a case here.
fn ways_to_a_field(tool: Tool) -> List<List<Gesture>> {
  wall: List<Gesture> = [:press(100.0, 200.0), :press(200.0, 200.0), :press(200.0, 300.0)]
  match tool {
    :drag => [[:press(300.0, 350.0), :button("Insert a corner")]]
    :contour => [[:stroke([(300.0, 200.0), (340.0, 200.0), (340.0, 160.0), (300.0, 200.0)])]]
    :wall => [wall + [wall[2]], wall + [wall[0]], wall + [:button("Finish wall")]]
    :spot | :house => [[:press(100.0, 200.0)], [:press(100.0, 200.0), :press(200.0, 200.0)]]
  }
}

fn make(tab: BrowserTab, gesture: Gesture, is_finger: Bool) {
  match gesture {
    :press(east, north) => press_at(tab, east, north, is_finger)
    :button(label) => if is_finger { tab.tap(label) } else { tab.click(label) }
    :stroke(places) => stroke(tab, places, is_finger: is_finger)
  }
}

fn walled_bank() -> Survey {
  Survey { ..bank(), walls: [level_wall(190, [(300.0, 350.0), (400.0, 350.0)])] }
}

test "every field that's readied takes the next keys, whether by a mouse or by a finger" {
  set_time_limit(3m)
  tool = each(Tool.all)
  is_finger = each(false, true)
  tab = open_with(walled_bank())
  for gestures in ways_to_a_field(tool) {
    store_survey(tab, walled_bank())
    make(tab, :button(tool.label), is_finger)
    for gesture in gestures { make(tab, gesture, is_finger) }
    untyped = saved_survey(tab)
    type_keys(tab, "3.21")
    tab.press("enter")
    expect tab.value(css("#main-field")) == "3.21" and saved_survey(tab) != untyped
  }
}

test "a click or a tap that readies no field leaves the keys to the map" {
  tab = open_with(bank())
  tab.focus("Name of this survey")
  make(tab, :press(502.0, 146.0), each(false, true))
  tab.press("right")
  expect saved_survey(tab).houses[0].at == place(506.0, 146.0)
}

test "Escape drops a crest that's typed while a wall is drawn, and the survey's name" {
  tab = open_tab("/")
  tab.click("Draw wall")
  for east in [200.0, 240.0] { click_at(tab, east, 230.0) }
  tab.type("Crest (m)", "7")
  tab.press("escape")
  expect not tab.is_visible("Finish wall")
  tab.click("Chapel")
  expect saved_survey(tab).walls[0].corners.map(it => it.height) == [141, 141]

  tab.type("Name of this survey", "Oops")
  tab.press("escape")
  tab.click("Chapel")
  expect saved_survey(tab).title == "Saltby" and tab.value("Name of this survey") == "Saltby"
}

type Scene = line | spot | house | wall | corner | first_corner | unfinished_wall | keyed_contour

fn set_up(tab: BrowserTab, scene: Scene) {
  tab.click(if scene is :first_corner | :unfinished_wall { "Draw wall" } else { "Drag" })
  match scene {
    :line => click_at(tab, 50.0, 20.0)
    :spot => click_at(tab, 202.0, 90.0)
    :house => click_at(tab, 502.0, 146.0)
    :wall => click_at(tab, 350.0, 350.0)
    :corner => click_at(tab, 300.0, 350.0)
    :first_corner => click_at(tab, 100.0, 200.0)
    :unfinished_wall => for east in [100.0, 200.0] { click_at(tab, east, 200.0) }
    :keyed_contour => for key in ["c", "enter"] { tab.press_in(css("#map"), key) }
  }
}

// The test finds the fields on the page, so it covers one that's added later.
const text_field = "input:not([type=range], [type=checkbox], [type=file])"

// Gives the focus to the text field that has this position on the page, and returns its target.
fn go_to_field(tab: BrowserTab, position: Int) -> Text {
  if position == 0 { tab.focus("Name of this survey") } else { tab.focus(css(".inspector")) }
  focused = css("{text_field}:focus")
  for _ in 0..position {
    tab.press("tab")
    while tab.count(focused) == 0 { tab.press("tab") }
  }

  focused
}

test "in every field, whatever is going on, Escape drops what's typed" {
  set_time_limit(3m)
  scene = each(Scene.all)
  tab = open_with(walled_bank())
  set_up(tab, scene)
  fields = tab.count(css(text_field))
  expect fields > 1 or scene == :keyed_contour
  for position in 0..fields {
    store_survey(tab, walled_bank())
    set_up(tab, scene)
    before = saved_survey(tab)
    field = go_to_field(tab, position)
    shown = tab.value(field)
    tab.type(field, "33")
    tab.press("escape")
    expect tab.count(field) == 0 or tab.value(field) == shown
    tab.click("Farm")
    expect saved_survey(tab) == before and tab.count(css(".toast")) == 0
  }
}

test "Escape drops what's typed even while a tooltip is showing" {
  tab = open_tab("/")
  tab.type("Name of this survey", "Oops")
  tab.hover("How it works")
  wait(1s)
  expect tab.count(role(:tooltip)) == 1
  tab.press("escape")
  tab.click("Chapel")
  expect tab.value("Name of this survey") == "Saltby" and tab.is_disabled("Undo")
}

test "after Escape, a field follows the survey again, and takes a new entry" {
  tab = open_with(bank())
  tab.type("Name of this survey", "Oops")
  store_survey(tab, Survey { ..bank(), title: "Theirs" })
  tab.press("escape")
  expect tab.value("Name of this survey") == "Theirs"
  store_survey(tab, bank())
  expect tab.value("Name of this survey") == "Bank"
  type_keys(tab, "s")
  tab.press("enter")
  expect saved_survey(tab).title == "Banks"
}
