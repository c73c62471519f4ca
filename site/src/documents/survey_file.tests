import ../rules/contours { Contours }
import ../rules/marshes { marsh, ring, sea_wall }
import ../rules/walls { Wall }
import ../samples { Sample }

test "a survey reads back as it was written" {
  survey = each(Sample.all).survey()
  expect read(write(survey)) == survey
}

test "walls are saved too, and a file from before there were any opens with none" {
  survey = marsh([sea_wall(), ring()])
  expect read(write(survey)) == survey

  old_file = `{"title":"Old","contours":{"lines":[]},"spots":[],"houses":[],"streets":[]}`
  expect read(old_file) == Survey { title: "Old", contours: Contours(), walls: [] }
}

test "a survey's file is refused if one of its walls breaks a rule" {
  first = `{"at":{"x":10,"y":3000},"height":190}`
  start = `{"title":"","contours":{"lines":[]},"walls":[{"name":"Bad","corners":[`
  expect read(start + first + `,{"at":{"x":11,"y":3000},"height":0}]}]}`).walls.size == 1
  rest = each(
    "",
    `,{"at":{"x":10,"y":3000},"height":0}`,
    `,{"at":{"x":11,"y":3901},"height":0}`,
    `,{"at":{"x":11,"y":3000},"height":5001}`,
  )
  expect read(start + first + rest + "]}]}") fails Unreadable { .. }
}

test "a saved survey may still have a wall that goes back over itself" {
  survey = marsh([Wall { name: "Twice", corners: sea_wall().corners + sea_wall().corners }])
  expect read(write(survey)) == survey
}
