// Checks the rules against land whose real shape is known. It makes up an island, traces its true
// contours, and then asks what the page would make of those.
import random
import ../map/outline
import ./contours { Contours }
import ./grid { cell_count }
import ./outlook { Outlook }
import ./polyline
import ./spots { Spot }
import ./survey { Survey }
import ./vector { Vector }

// A plateau at 1.5 m with steep shores, and on it some hills and hollows.
fn island(seed: u64) -> List<F64> {
  var rng = random.new(seed)
  bumps = List.filled_by(12, _ => {
    (
      Vector { x: 130.0 + rng.float() * 340.0, y: 110.0 + rng.float() * 170.0 },
      rng.float() * 560.0 - 280.0,
    )
  })

  List.filled_by(cell_count, cell => {
    place = grid.center_of(cell).in_meters()
    from_edge = min(min(place.x, 600.0 - place.x), min(place.y, 385.0 - place.y))
    var height = min(from_edge * 6.0 - 120.0, 150.0)
    for (middle, rise) in bumps {
      away = middle.distance_to(place) / 45.0
      height += rise * (-away * away).exp()
    }

    height.clamp(-90.0, 590.0)
  })
}

fn contours_of(heights: [F64]) -> Contours {
  var lines = List<contours.Contour>()
  for level in 0..=500 by 100 {
    for ring in outline.around(heights.map(height => height - F64(level))) {
      if polyline.to_contour(ring, level) is some(contour) { lines.push(contour) }
    }
  }

  Contours.of(lines) else panic("true contours don't cross")
}

test "true contours give ground between the right lines, and flag only false heights" {
  heights = island(each(1, 2, 3, 4, 5, 6))
  outlook = Outlook.of(Survey { title: "", contours: contours_of(heights) })
  expect any line in 0..outlook.zones.lines().size { outlook.zones.falls_beyond(line) }
  for cell in 0..cell_count - 500 by 13 {
    // Rounding could put a cell that's right beside a line on either side of it.
    truth = heights[cell].round().to_int_clamped(-500, 5000)
    if not 3 < truth.floor_mod(100) < 97 { continue }
    (below, above) = (truth.floor_div(100) * 100, truth.floor_div(100) * 100 + 100)
    expect truth < 0 or below <= outlook.flood.ground[cell]
    expect outlook.flood.ground[cell] <= above

    // A summit has no line above it and a hollow has none below, but each has one or the other.
    at = grid.center_of(cell)
    expect Spot { at, height: truth }.conflicts(outlook.zones).is_empty()
    expect [below - 1, above + 1].any(
      height => not Spot { at, height }.conflicts(outlook.zones).is_empty()
    )
  }
}
