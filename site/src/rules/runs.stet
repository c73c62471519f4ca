// A quick test that two lines don't meet. It passes over runs of segments that are far apart.
import ./contours { Contour }
import ./segment { are_apart }
import ./sheet { Point }

const segments_per_run = 12

data Bounds { left: Int, top: Int, right: Int, bottom: Int }

spec fn Bounds.hold(self, point: Point) -> Bool {
  @left <= point.x <= @right and @top <= point.y <= @bottom
}

fn Bounds.of(points: [Point]) -> Bounds {
  claim every point in points { result.hold(point) }

  var left = sheet.width, top = sheet.depth, right = 0, bottom = 0
  for point in points {
    (left, right) = (min(left, point.x), max(right, point.x))
    (top, bottom) = (min(top, point.y), max(bottom, point.y))
  }

  Bounds { left, top, right, bottom }
}

fn Bounds.miss(self, other: Bounds) -> Bool {
  @right < other.left or other.right < @left or @bottom < other.top or other.bottom < @top
}

// The segments from `first` up to `end`.
data Run { first: Size, end: Size, bounds: Bounds }

spec fn is_run_of(line: Contour, run: Run) -> Bool {
  run.end <= line.segment_count()
    and every i in run.first..=run.end { run.bounds.hold(line.points[i]) }
}

fn runs_of(line: Contour) -> List<Run> {
  claim every run in result { is_run_of(line, run) }
  claim every i in 0..line.segment_count() {
    any run in result { run.first <= i < run.end }
  }

  var runs = List<Run>(), first = 0
  while first < line.segment_count() {
    end = min(first + segments_per_run, line.segment_count())
    runs.push(Run { first, end, bounds: Bounds.of(line.points[first..end + 1]) })
    first = end
  }

  runs
}

fn are_apart_over(a: Contour, one: Run, b: Contour, other: Run) -> Bool {
  every i in one.first..one.end {
    every j in other.first..other.end { are_apart(a.segment(i), b.segment(j)) }
  }
}

fn are_runs_clear(a: Contour, one: Run, b: Contour, other: Run) -> Bool {
  proved require is_run_of(a, one) and is_run_of(b, other)
  claim result == are_apart_over(a, one, b, other)

  one.bounds.miss(other.bounds) or are_apart_over(a, one, b, other)
}

pub fn are_clear(a: Contour, b: Contour) -> Bool {
  claim result == every i in 0..a.segment_count() {
    every j in 0..b.segment_count() { are_apart(a.segment(i), b.segment(j)) }
  }

  (ours, theirs) = (runs_of(a), runs_of(b))
  for at, one in ours {
    invariant every done in ours[..at] {
      every other in theirs { are_apart_over(a, done, b, other) }
    }

    for up_to, other in theirs {
      invariant every done in theirs[..up_to] { are_apart_over(a, one, b, done) }

      if not are_runs_clear(a, one, b, other) { return false }
    }
  }

  true
}
