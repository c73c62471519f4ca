type Small = Int where 0 <= it <= 3
data Corner { x: Small, y: Small }

fn between(from: Corner, to: Corner) -> Segment {
  Segment { from: Point { x: from.x, y: from.y }, to: Point { x: to.x, y: to.y } }
}

// Tries every fraction that two such short segments could meet at.
fn meet_somewhere(a: Segment, b: Segment, but_for_the_corner: Bool = false) -> Bool {
  for whole in 1..=18 {
    for s in 0..=whole {
      for t in 0..=whole {
        if but_for_the_corner and s == whole and t == 0 { continue }
        x = a.from.x * (whole - s) + a.to.x * s - b.from.x * (whole - t) - b.to.x * t
        y = a.from.y * (whole - s) + a.to.y * s - b.from.y * (whole - t) - b.to.y * t
        if x == 0 and y == 0 { return true }
      }
    }
  }

  false
}

test "segments are refused only if they really meet" (p: Corner, q: Corner, r: Corner, s: Corner) {
  (a, b) = (between(p, q), between(r, s))
  expect are_apart(a, b) == not meet_somewhere(a, b)
}

test "a corner is refused only if its segments share more than it" (
  p: Corner,
  q: Corner,
  r: Corner,
) {
  (a, b) = (between(p, q), between(q, r))
  expect b.runs_on_from(a) == not meet_somewhere(a, b, but_for_the_corner: true)
}
