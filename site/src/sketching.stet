// Drawing a contour, by a pointer's stroke or from point to point with the keys. It isn't in the
// survey until it's finished.
import ./edits
import ./rules/vector { Vector }

pub var stroke = List<Vector>()
pub live is_drawing = not @stroke.is_empty()

pub fn extend_to(place: Vector) { @stroke.push(place) }

pub fn finish() {
  edits.add_contour(@stroke)
  stop()
}

pub fn stop() { @stroke.clear() }
