// The sea's level, and the water's creep across the map when that rises.
import ./desk
import ./rules/flood { Flood }
import ./rules/grid
import ./rules/sheet { Height }
import ./rules/survey { Survey }
import ./rules/waterline { Waterline }

const centimeters_a_second = 32.0
const least_cells_a_second = 900.0
const replay_lead = 25

// A rising tide waits while the water has more cells than this still to cover.
const longest_lag = 200

var chosen_level: Height = 110
pub var is_rising = false

// Where a rising tide is to stop, if that isn't at the last house.
var stop: Height? = none

// While the water is creeping, the map shows only the cells up to this turn. The figures never lag.
var front: Int? = none

pub live top = top_of_scale(desk.survey)
pub live level: Height = min(@chosen_level, @top)
pub live water = Waterline { level: @level, front: @front }
pub live reached = desk.outlook.houses_reached(@level)
pub live in_doubt = desk.outlook.count_in_doubt(@level)
live last_turn = last_turn_at(desk.outlook.flood, @level)
live last_house = desk.outlook.fates.map(fate => fate.level).filter(it => it > 0).max()
live last_stop = min(@stop else @last_house else @top, @top)

// A whole number of meters that's enough to cover all the ground, and to top every wall.
fn top_of_scale(survey: Survey) -> Height {
  heights = survey.contours.lines.map(it => it.height)
    + survey.spots.map(it => it.height)
    + survey.walls.flat_map(wall => wall.corners.map(it => it.height))
  (((heights.max() else 0) + 50).ceil_div(100) * 100).clamp(300, sheet.highest)
}

fn last_turn_at(flood: Flood, level: Height) -> Int {
  flood.arrivals.filter(it => it.level <= level).map(it => it.turn).max() else 0
}

pub fn set_level(height: Int) {
  @is_rising = false
  move_to(height)
}

fn move_to(height: Int) {
  if height > @level and not Window.matches_media("(prefers-reduced-motion: reduce)") {
    @front = @front else @last_turn
  }

  @chosen_level = height.clamp(0, @top)
}

// Drops the sea to a little short of a level, and lets it rise to there.
pub fn replay_up_to(height: Height) {
  move_to(height - replay_lead)
  @front = none
  @stop = height
  @is_rising = true
}

// With no house left to reach, the tide starts again from the bottom.
pub fn start_or_stop() {
  @stop = none
  if not @is_rising and @level >= @last_stop { move_to(0) }
  @is_rising = not @is_rising
}

// A hidden tab gets no frames, so a long gap counts as a short one.
fn seconds_between(before: F64, now: F64) -> F64 { min(now - before, 250.0) / 1000.0 }

task rise {
  run while @is_rising

  var last_frame = await Window.next_frame(), owed = 0.0
  while @level < @last_stop or @front is not none {
    now = await Window.next_frame()
    if @level < @last_stop and @last_turn - (@front else @last_turn) < longest_lag {
      owed += seconds_between(last_frame, now) * centimeters_a_second
      move_to(min(@level + owed.to_int_clamped(0, 100), @last_stop))
      owed -= owed.floor()
    }

    last_frame = now
  }

  @is_rising = false
}

task creep {
  run while @front is not none

  var last_frame = await Window.next_frame()
  while @front is some(turn) and turn < @last_turn {
    now = await Window.next_frame()
    speed = max(least_cells_a_second, F64(@last_turn - turn) * if @is_rising { 0.3 } else { 2.0 })
    @front = turn + (speed * seconds_between(last_frame, now)).to_int_clamped(1, grid.cell_count)
    last_frame = now
  }

  @front = none
}
