// Checks made-up maps against a plain model, which knows each line as a rectangle. The claims
// define a line's sides by the code that finds them, and this shares none of that code.
import ./contours { Contour, Contours }
import ./grid
import ./outlook { Outlook }
import ./shapes { across, box, from_top, line, untangled }
import ./sheet { Height }
import ./spots { Spot }
import ./survey { House, Survey }

type Tenth = Int where 0 <= it <= 9
type Step = Int where 0 <= it <= 2
type Form = ring | across | headland | left_corner | right_corner | right_spit

data Plan {
  form: Form,
  x: Tenth,
  y: Tenth,
  wide: Tenth,
  long: Tenth,
  step: Step,
  is_reversed: Bool,
}

// What's beyond a line, in meters. Its sides are at odd numbers, so no cell's middle is on one.
data Patch { left: Int, top: Int, right: Int, bottom: Int, height: Height }

fn Patch.holds(self, x: Int, y: Int) -> Bool { @left <= x <= @right and @top <= y <= @bottom }

fn Patch.surrounds(self, other: Patch) -> Bool {
  self != other and @holds(other.left, other.top) and @holds(other.right, other.bottom)
}

// Each plan is drawn a little inside the ones before it, so that many of them nest.
fn drawn(plan: Plan, inset: Int) -> (Patch, Contour) {
  (l, t) = (21 + plan.x * 20 + inset, 21 + plan.y * 10 + inset)
  (r, b) = (579 - plan.wide * 20 - inset, 379 - plan.long * 10 - inset)
  corners: List<(Int, Int)> = match plan.form {
    :ring => [(l, t), (r, t), (r, b), (l, b), (l, t)]
    :across => [(0, b), (l, b), (600, b)]
    :headland => [(l, 0), (l, b), (r, b), (r, 0)]
    :left_corner => [(0, t), (l, t), (l, 0)]
    :right_corner => [(r, 0), (r, t), (600, t)]
    :right_spit => [(600, t), (r, t), (r, b), (600, b)]
  }

  (xs, ys) = (corners.map(it => it.0).sorted(), corners.map(it => it.1).sorted())
  (last, height) = (corners.size - 1, plan.step * 100)
  top = if plan.form == :across { 0 } else { ys[0] }
  (
    Patch { left: xs[0], top, right: xs[last], bottom: ys[last], height },
    line(height, if plan.is_reversed { corners.reversed() } else { corners }),
  )
}

fn smallest(patches: [Patch]) -> Patch? {
  patches.min_by(it => (it.right - it.left) * (it.bottom - it.top))
}

fn outside_of(patch: Patch, all: [Patch]) -> Patch? {
  smallest(all.filter(it => it.surrounds(patch)))
}

fn is_hill(patch: Patch, all: [Patch]) -> Bool {
  outside = outside_of(patch, all) else return true
  if patch.height == outside.height {
    not is_hill(outside, all)
  } else {
    patch.height > outside.height
  }
}

// The least and the most that the ground can be at a place.
fn range_at(x: Int, y: Int, all: [Patch]) -> (Int, Int) {
  here = smallest(all.filter(it => it.holds(x, y)))
  var low = sheet.lowest, high = sheet.highest
  for patch in all {
    if here != patch and here != outside_of(patch, all) { continue }
    if is_hill(patch, all) == (here == patch) {
      low = max(low, patch.height)
    } else {
      high = min(high, patch.height)
    }
  }

  (low, high)
}

test "flags and ground agree with the plain model, in any order of lines" (
  plans: [Plan; 9],
  turn: Tenth,
) {
  set_time_limit(2m)
  var patches = List<Patch>(), lines = List<Contour>()
  for i, plan in plans {
    (patch, contour) = drawn(plan, i * 8)
    if Contours.of(lines + [contour]) is none { continue }
    patches.push(patch)
    lines.insert(turn % (lines.size + 1), contour)
  }

  outlook = Outlook.of(Survey { title: "", contours: untangled(lines) })
  for cell in turn..grid.cell_count - 3 * grid.columns by 61 {
    (x, y) = (cell % 150 * 4 + 2, cell / 150 * 4 + 2)
    (low, high) = range_at(x, y, patches)
    expect low <= outlook.flood.ground[cell] <= high
    for height in [-1, 0, 1, 99, 100, 101, 199, 200, 201] {
      is_flagged = not Spot { at: from_top(x, y), height }.conflicts(outlook.zones).is_empty()
      expect is_flagged == (height < low or height > high)
    }
  }
}

// A bank in two halves, with a cut between them that the grid misses unless it's wide. Each half
// has two lines, which are too close for a cell between them. Behind the bank there may be a ring.
data Bank { foot: Step, top: Step, is_wide: Bool, ring: Step? }

fn Bank.patches(self, y: Int) -> List<Patch> {
  (west, east) = if @is_wide { (291, 309) } else { (299, 301) }
  (foot, top) = (100 + @foot * 100, 100 + @top * 100)
  var patches: List<Patch> = [
    Patch { left: 0, top: y - 21, right: west, bottom: y + 21, height: foot },
    Patch { left: east, top: y - 21, right: 600, bottom: y + 21, height: foot },
    Patch { left: 0, top: y - 19, right: west - 2, bottom: y + 19, height: top },
    Patch { left: east + 2, top: y - 19, right: 600, bottom: y + 19, height: top },
  ]

  if @ring is some(step) {
    patches.push(Patch { left: 99, top: y - 69, right: 201, bottom: y - 31, height: step * 100 })
  }

  patches
}

fn Patch.outline(self) -> Contour {
  (l, t, r, b) = (@left, @top, @right, @bottom)
  if l == 0 and r == 600 { return across(@height, b) }
  if l == 0 { return line(@height, [(l, t), (r, t), (r, b), (l, b)]) }
  if r == 600 { return line(@height, [(r, t), (l, t), (l, b), (r, b)]) }
  box(@height, l, t, r, b)
}

// The zone is what's in a patch and in none of those inside it, or else the open sea.
fn is_surely_under(zone: Patch?, level: Int, all: [Patch]) -> Bool {
  is_below_a_line = all.any(patch => {
    is_downhill = if is_hill(patch, all) { zone == outside_of(patch, all) } else { zone == patch }
    is_downhill and patch.height <= level
  })

  patch = zone else return is_below_a_line
  is_below_a_line and is_surely_under(outside_of(patch, all), level, all)
}

// Pours water at one level, from the bottom row and from each cell that's surely under it.
fn wet_cells(ground: [Height], level: Int, all: [Patch]) -> List<Bool> {
  sure = all.filter(patch => is_surely_under(patch, level, all))
  is_sea_sure = is_surely_under(none, level, all)
  var waiting = List<(Int, Int)>()
  for cell in 0..grid.cell_count {
    (x, y) = (cell % 150 * 4 + 2, cell / 150 * 4 + 2)
    is_sure = smallest(all.filter(it => it.holds(x, y))).map(it => sure.has(it)) else is_sea_sure
    if is_sure or y == 398 { waiting.push((x, y)) }
  }

  var is_wet = List.filled(grid.cell_count, false)
  while waiting.pop() is some((x, y)) {
    cell = y / 4 * 150 + x / 4
    if not (0 < x < 600 and 0 < y < 400) or is_wet[cell] or ground[cell] > level { continue }
    is_wet[cell] = true
    waiting.extend([(x + 4, y), (x - 4, y), (x, y + 4), (x, y - 4)])
  }

  is_wet
}

test "warnings agree with the plain model, behind banks with narrow cuts" (
  banks: [Bank; 2],
  line_between: Step?,
) {
  set_time_limit(2m)
  shore = Patch { left: 0, top: 0, right: 600, bottom: 381, height: 0 }
  var patches = [shore] + banks[0].patches(300) + banks[1].patches(140)
  if line_between is some(step) {
    patches.push(Patch { ..shore, bottom: 201, height: step * 100 })
  }

  cells = List.filled_by(300, i => i * 47)
  outlook = Outlook.of(Survey {
    title: "",
    contours: untangled(patches.map(patch => patch.outline())),
    houses: cells.map(cell => House { name: "", at: grid.center_of(cell) }),
  })

  for level in [99, 100, 115, 200, 215, 300] {
    is_wet = wet_cells(outlook.flood.ground, level, patches)
    for i, fate in outlook.fates {
      expect (fate.level <= level or fate.is_warned_at(level)) == is_wet[cells[i]]
      expect not fate.is_warned_at(level) or fate.warning != fate.level
    }
  }
}
