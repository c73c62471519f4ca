import ./rules/shapes { at }
import ./samples { Sample }

test "a survey reads back as it was written" {
  survey = each(Sample.all).survey()
  expect read_survey(json.encode(survey)) == survey
}

test "spots are read by their columns' names, in either style of spreadsheet" {
  spots = [Spot { at: at(10, 380), height: -35 }]
  expect read_spots("Note,Height, North,east\nwet,-0.35,20,10\n,,,\n") == spots
  expect read_spots("east;north;height\r\n10;20;-0,35\r\n") == spots
}

test "a file with a missing column or a bad row gives no spots" {
  for text in [
    "", "x,y,z\n1,20,3", "east,north,height\n1,20,3\n700,20,3", "east,north,height\n1,20",
  ] {
    expect read_spots(text) fails Unreadable { .. }
  }
}
