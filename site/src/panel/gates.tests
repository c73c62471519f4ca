// A gate that's surveyed as a wall of its own, which the grid may be too coarse to see.
import test_tabs { BrowserTab, css }
import ../reading { house_rows, open_with }
import ../rules/marshes { level_wall, marsh }
import ../rules/shapes { place }
import ../rules/sheet { Height }
import ../rules/survey { House, Survey }
import ../rules/walls { Wall }
import ../samples { Sample }

with test_tabs

fn wall(name: Str, height: Height, places: [(F64, F64)]) -> Wall {
  Wall { ..level_wall(height, places), name }
}

fn gated(from: (F64, F64), to: (F64, F64)) -> Survey {
  walls = [
    wall("West", 190, [(1.0, from.1), from]),
    wall("Gate", 70, [from, to]),
    wall("East", 190, [to, (599.0, to.1)]),
  ]

  Survey { ..marsh(walls), houses: [House { name: "Store", at: place(402.0, 110.0) }] }
}

fn cautions(tab: BrowserTab) -> List<Text> { tab.texts(css(".listings .short-walls")) }

const advice = "Houses may flood sooner than shown, since the grid can miss so short a wall. Survey a gate as low corners of the wall that it's in."

test "a gate that's under 6 m long gets a caution, whether or not the grid sees it" {
  (from, to, figures, is_short) = each(
    (298.0, 302.0, "1.90 m without walls 0.64 m", true),
    (297.0, 302.9, "0.70 m without walls 0.64 m", true),
    (297.0, 303.0, "0.70 m without walls 0.64 m", false),
  )

  tab = open_with(gated((from, 100.0), (to, 100.0)))
  expect house_rows(tab)[0].contains("0.64 m {figures}")
  expect cautions(tab) == if is_short { ["Gate is under 6 m long. {advice}"] } else { [] }
}

test "no sample has that caution" {
  expect cautions(open_with(each(Sample.all).survey())).is_empty()
}
