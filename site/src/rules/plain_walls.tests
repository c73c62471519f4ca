// Checks made-up walls against a plain model, which shares none of the code that finds crossings.
import ./barriers { Barriers }
import ./flood { Flood }
import ./grid { Ground, cell_count }
import ./sheet { Height, Point }
import ./walls { Corner, Wall }

// The walls are in a yard of 28 m, on whole meters, so they often run through the middles of cells.
type Meter = Int where 0 <= it <= 28
type Rise = Int where 0 <= it <= 40
data Post { x: Meter, y: Meter, rise: Rise }
data Plan { posts: [Post; 4], is_closed: Bool }

fn built(plans: [Plan]) -> List<Wall> {
  plans.filter_map(plan => {
    var corners = List<Corner>()
    for i in 0..if plan.is_closed { 5 } else { 4 } {
      post = plan.posts[i % 4]
      at = Point { x: 1000 + post.x * 10, y: 1000 + post.y * 10 }
      if corners.last()?.at != at { corners.push(Corner { at, height: post.rise * 5 - 20 }) }
    }

    if corners.size < 2 { none } else { Wall { name: "", corners } }
  })
}

// The places that a piece from p to q shares with the line from a to b, as fractions of the piece.
fn shared(p: Point, q: Point, a: Point, b: Point) -> List<(Int, Int)> {
  (dx, dy, ex, ey, fx, fy) = (q.x - p.x, q.y - p.y, b.x - a.x, b.y - a.y, a.x - p.x, a.y - p.y)
  (turn, on_piece, on_line) = (dx * ey - dy * ex, fx * ey - fy * ex, fx * dy - fy * dx)
  if turn != 0 {
    (sign, whole) = (if turn > 0 { 1 } else { -1 }, turn.abs())
    is_on_both = 0 <= on_piece * sign <= whole and 0 <= on_line * sign <= whole
    return if is_on_both { [(on_piece * sign, whole)] } else { [] }
  }

  if on_line != 0 { return [] }
  length = (dx + dy).abs()
  steps = List.filled_by(length + 1, step => step).filter(step => {
    a.x <= p.x + dx * step / length <= b.x and a.y <= p.y + dy * step / length <= b.y
  })

  if steps.is_empty() { [] } else { [(steps[0], length), (steps[steps.size - 1], length)] }
}

fn holds_until(walls: [Wall], a: Point, b: Point) -> Int {
  var level = sheet.lowest
  for wall in walls {
    for i in 1..wall.corners.size {
      (p, q) = (wall.corners[i - 1], wall.corners[i])
      for (steps, whole) in shared(p.at, q.at, a, b) {
        var crest = p.height + ((q.height - p.height) * steps).floor_div(whole)
        for corner in wall.corners {
          x = (p.at.x - corner.at.x) * whole + (q.at.x - p.at.x) * steps
          y = (p.at.y - corner.at.y) * whole + (q.at.y - p.at.y) * steps
          if x * x + y * y <= 3600 * whole * whole { crest = min(crest, corner.height) }
        }

        level = max(level, crest)
      }
    }
  }

  level
}

// The model has just the 11 by 11 cells that hold the yard. All round those, the ground is at 0 m.
const side = 11

fn middle(i: Int) -> Point { Point { x: 940 + i % side * 40, y: 940 + i / side * 40 } }
fn is_outermost(i: Int) -> Bool { i % side is 0 | 10 or i / side is 0 | 10 }

// Lowers each cell's level to what a neighbor offers, until nothing changes.
fn plain_levels(ground: Ground, walls: [Wall]) -> List<Int> {
  var ways = List<(Int, Int, Int)>()
  for i in 0..side * side {
    for j in [i + 1, i + side] {
      if j >= side * side or (is_outermost(i) and is_outermost(j)) { continue }
      wall = holds_until(walls, middle(i), middle(j))
      ways.extend([(i, j, wall), (j, i, wall)])
    }
  }

  var levels = List.filled_by(side * side, i => if is_outermost(i) { 0 } else { 9999 })
  loop {
    before = copy levels
    for (from, to, wall) in ways {
      offer = max(max(levels[from], wall), ground[grid.cell_at(middle(to))])
      levels[to] = min(levels[to], offer)
    }

    if levels == before { return levels }
  }
}

fn uneven_yard(bumps: [Rise; 7]) -> Ground {
  var ground: Ground = List.filled(cell_count, 0)
  for i in 0..side * side {
    if not is_outermost(i) { ground[grid.cell_at(middle(i))] = bumps[i % 7] / 4 * 10 - 20 }
  }

  ground
}

test "each cell floods when the plain model says, over a spill point that's just that high" (
  plans: [Plan; 3],
  bumps: [Rise; 7],
) {
  set_time_limit(2m)
  (walls, ground) = (built(plans), uneven_yard(bumps))
  flood = Flood.over(ground, Barriers.of(walls))
  for i, level in plain_levels(ground, walls) {
    spill = flood.spill_for(grid.cell_at(middle(i)))
    expect flood.arrivals[grid.cell_at(middle(i))].level == level and spill.level == level
    if spill.wall is some(wall) {
      heights = walls[wall].corners.map(corner => corner.height)
      expect (heights.min() else 0) <= level <= (heights.max() else 0)
    } else {
      expect ground[grid.cell_at(spill.at)] == level
    }
  }
}

test "adding or raising a wall floods no cell sooner" (
  plans: [Plan; 3],
  bumps: [Rise; 7],
  lift: Rise,
) {
  set_time_limit(2m)
  (walls, ground) = (built(plans), uneven_yard(bumps))
  var more = copy walls
  if edit more.first() is some(wall) { wall.corners[lift % wall.corners.size].height += lift }
  before = Flood.over(ground, Barriers.of(walls[..min(walls.size, 2)]))
  after = Flood.over(ground, Barriers.of(more))
  expect every cell, arrival in before.arrivals { arrival.level <= after.arrivals[cell].level }
}
