// A gate that's surveyed as a wall of its own, which the grid may be too coarse to see.
import random
import test_tabs { BrowserTab, css }
import ../rules/marshes { level_wall, marsh, store_marsh }
import ../rules/survey { Survey }
import ../samples { Sample }
import ../testing/filing { open_with, store_survey }
import ../testing/reading { house_rows }

with test_tabs

fn gated(from: (F64, F64), to: (F64, F64)) -> Survey {
  store_marsh([
    level_wall(190, [(1.0, from.1), from], name: "West"),
    level_wall(70, [from, to], name: "Gate"),
    level_wall(190, [to, (599.0, to.1)], name: "East"),
  ])
}

fn cautions(tab: BrowserTab) -> List<Text> { tab.texts(css(".listings .short-walls")) }

const advice = "Houses may flood sooner than shown, since the grid can miss so short a wall. Survey a gate as low corners of the wall that it's in."

test "a gate that's under 6 m long gets a caution, whether or not the grid sees it" {
  (from, to, figures, is_short) = each(
    (298.0, 302.0, "1.90 m without walls 0.64 m", true),
    (297.0, 302.9, "0.70 m without walls 0.64 m", true),
    (297.0, 303.0, "0.70 m without walls 0.64 m", false),
  )

  tab = open_with(gated((from, 100.0), (to, 100.0)))
  expect house_rows(tab)[0].contains("0.64 m {figures}")
  expect cautions(tab) == if is_short { ["Gate is under 6 m long. {advice}"] } else { [] }
}

test "the caution names every short wall, and follows the survey" {
  var survey = gated((298.0, 100.0), (302.0, 100.0))
  survey.walls.push(
    level_wall(50, [(100.0, 200.0), (102.0, 200.0), (102.0, 202.0)], name: "Sluice")
  )
  tab = open_with(survey)
  expect cautions(tab) == ["Gate and Sluice are each under 6 m long. {advice}"]
  tab.press_in(css("#map"), "shift+n")
  tab.press("delete")
  expect cautions(tab) == ["Gate is under 6 m long. {advice}"]
}

test "no sample has that caution" {
  expect cautions(open_with(each(Sample.all).survey())).is_empty()
}

test "wherever a low gate is, and however long or slanted, it's never missed without a word" {
  set_time_limit(2m)
  tab = open_with(marsh([]))
  var rng = random.new(1), missed = 0
  for _ in 0..60 {
    // These are in tenths of a meter.
    (east, north) = (2960 + rng.below(40), 980 + rng.below(40))
    (across, up) = (1 + rng.below(70), rng.below(101) - 50)
    survey = gated(
      (F64(east) / 10.0, F64(north) / 10.0),
      (F64(east + across) / 10.0, F64(north + up) / 10.0),
    )

    store_survey(tab, survey)
    is_seen = house_rows(tab)[0].contains("0.64 m 0.70 m")
    has_caution = cautions(tab).any(it => it.starts_with("Gate is"))
    expect is_seen or has_caution
    expect has_caution == (across * across + up * up < 60 * 60)
    if not is_seen { missed += 1 }
  }

  // Otherwise these gates wouldn't show that the caution is needed.
  expect missed > 0
}
