// Checks made-up maps against a plain model, which knows each line as a rectangle. The claims
// define a line's sides by the code that finds them, and this shares none of that code.
import ./contours { Contour, Contours }
import ./grid
import ./outlook { Outlook }
import ./shapes { at, line, untangled }
import ./sheet { Height }
import ./spots { Spot }
import ./survey { Survey }

type Tenth = Int where 0 <= it <= 9
type Step = Int where 0 <= it <= 2
type Form = ring | across | headland | left_corner | right_corner | right_spit

data Plan {
  form: Form,
  x: Tenth,
  y: Tenth,
  wide: Tenth,
  long: Tenth,
  step: Step,
  is_reversed: Bool,
}

// What's beyond a line, in meters. Its sides are at odd numbers, so no cell's middle is on one.
data Patch { left: Int, top: Int, right: Int, bottom: Int, height: Height }

fn Patch.holds(self, x: Int, y: Int) -> Bool { @left <= x <= @right and @top <= y <= @bottom }

fn Patch.surrounds(self, other: Patch) -> Bool {
  self != other and @holds(other.left, other.top) and @holds(other.right, other.bottom)
}

// Each plan is drawn a little inside the ones before it, so that many of them nest.
fn drawn(plan: Plan, inset: Int) -> (Patch, Contour) {
  (l, t) = (21 + plan.x * 20 + inset, 21 + plan.y * 10 + inset)
  (r, b) = (579 - plan.wide * 20 - inset, 379 - plan.long * 10 - inset)
  corners: List<(Int, Int)> = match plan.form {
    :ring => [(l, t), (r, t), (r, b), (l, b), (l, t)]
    :across => [(0, b), (l, b), (600, b)]
    :headland => [(l, 0), (l, b), (r, b), (r, 0)]
    :left_corner => [(0, t), (l, t), (l, 0)]
    :right_corner => [(r, 0), (r, t), (600, t)]
    :right_spit => [(600, t), (r, t), (r, b), (600, b)]
  }

  (xs, ys) = (corners.map(it => it.0).sorted(), corners.map(it => it.1).sorted())
  (last, height) = (corners.size - 1, plan.step * 100)
  top = if plan.form == :across { 0 } else { ys[0] }
  (
    Patch { left: xs[0], top, right: xs[last], bottom: ys[last], height },
    line(height, if plan.is_reversed { corners.reversed() } else { corners }),
  )
}

fn smallest(patches: [Patch]) -> Patch? {
  patches.min_by(it => (it.right - it.left) * (it.bottom - it.top))
}

fn outside_of(patch: Patch, all: [Patch]) -> Patch? {
  smallest(all.filter(it => it.surrounds(patch)))
}

fn is_hill(patch: Patch, all: [Patch]) -> Bool {
  outside = outside_of(patch, all) else return true
  if patch.height == outside.height {
    not is_hill(outside, all)
  } else {
    patch.height > outside.height
  }
}

// The least and the most that the ground can be at a place.
fn range_at(x: Int, y: Int, all: [Patch]) -> (Int, Int) {
  here = smallest(all.filter(it => it.holds(x, y)))
  var low = sheet.lowest, high = sheet.highest
  for patch in all {
    if here != patch and here != outside_of(patch, all) { continue }
    if is_hill(patch, all) == (here == patch) {
      low = max(low, patch.height)
    } else {
      high = min(high, patch.height)
    }
  }

  (low, high)
}

test "flags and ground agree with the plain model, in any order of lines" (
  plans: [Plan; 9],
  turn: Tenth,
) {
  set_time_limit(2m)
  var patches = List<Patch>(), lines = List<Contour>()
  for i, plan in plans {
    (patch, contour) = drawn(plan, i * 8)
    if Contours.of(lines + [contour]) is none { continue }
    patches.push(patch)
    lines.insert(turn % (lines.size + 1), contour)
  }

  outlook = Outlook.of(Survey { title: "", contours: untangled(lines) })
  for cell in turn..grid.cell_count - 3 * grid.columns by 61 {
    (x, y) = (cell % 150 * 4 + 2, cell / 150 * 4 + 2)
    (low, high) = range_at(x, y, patches)
    expect low <= outlook.flood.ground[cell] <= high
    for height in [-1, 0, 1, 99, 100, 101, 199, 200, 201] {
      is_flagged = not Spot { at: at(x, y), height }.conflicts(outlook.zones).is_empty()
      expect is_flagged == (height < low or height > high)
    }
  }
}
