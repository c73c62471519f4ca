// Reading back what the page shows, and what it has kept.
import json
import test_tabs { BrowserTab, css }
import ../map/outline { is_enclosed }
import ../rules/shapes { down_from_top }
import ../rules/survey { Survey }
import ../rules/vector { Vector }

// These points are as they're drawn, so their y counts down from the top.
pub fn lines_of(tab: BrowserTab, selector: Str) -> List<List<Vector>> {
  path = tab.attribute(css(selector), "d") else panic("it isn't a path")
  path.split('M').list().filter(line => not line.is_empty()).map(line => {
    line.split('L').list().map(pair => {
      (x, some(y)) = pair.cut(' ') else panic("a point has two numbers")
      Vector { x: number(x), y: number(y) }
    })
  })
}

fn number(text: Str) -> F64 { text.to_float() else panic("{text} isn't a number") }

// Whether a shape on the map covers a place.
pub fn covers(tab: BrowserTab, selector: Str, east: F64, north: F64) -> Bool {
  is_enclosed(Vector { x: east, y: down_from_top(north) }, lines_of(tab, selector))
}

pub fn flags(tab: BrowserTab) -> List<Text> { tab.texts(css(".spot.flagged")) }
pub fn house_rows(tab: BrowserTab) -> List<Text> { tab.texts(css(".houses tr:has(.row-link)")) }

// They're listed newest first, each with a button.
pub fn notices(tab: BrowserTab) -> List<Text> {
  tab.texts(css(".toast")).map(text => text.replace(" ×", ""))
}

pub fn saved_survey(tab: BrowserTab) -> Survey {
  json.try_decode<Survey>(tab.stored(:local, "survey") else "") else panic("no survey is saved")
}
