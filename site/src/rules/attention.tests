import ./marshes { marsh, ring, sea_wall, store_marsh }
import ./shapes { corner, spot }

const busy = Attention { selected: :house(1), chosen_house: 1, drawing: :wall(0) }

fn walled() -> Survey { marsh([sea_wall(), ring()]) }

// Whether the selection, the chosen house and the wall that's being drawn each stay.
fn kept(cause: Cause, after: Survey) -> (Bool, Bool, Bool) {
  left = busy.after(cause, walled(), after)
  (left.selected is not none, left.chosen_house is not none, left.drawing is not none)
}

test kept {
  :own_edit, marsh([sea_wall(dip: 90), ring()])      => (true, true, true)
  :own_edit, marsh([sea_wall()])                     => (false, true, false)
  :own_edit, marsh([ring(), sea_wall()])             => (false, true, true)
  :own_edit, store_marsh(walled().walls)             => (false, false, true)
  :measurements, walled()                            => (true, true, true)
  :measurements, Survey { ..walled(), spots: [spot(10.0, 50.0, 20)] } => (false, true, true)
  :measurements, marsh([sea_wall(dip: 90), ring()])  => (false, true, false)
  :other_tab, Survey { ..walled(), title: "Theirs" } => (true, true, false)
  :other_survey, walled()                            => (false, false, false)
}

test "a lone corner outlasts everything but another survey" {
  cause = each(Cause.all)
  begun = Attention { drawing: :lone_corner(corner(10.0, 50.0, 190)) }
  expect (begun.after(cause, walled(), marsh([])) == begun) == (cause != :other_survey)
}
