import ./marshes { level_wall, marsh }

fn zigzag(corners: Size) -> Wall {
  level_wall(100, List.filled_by(corners, i => (F64(10 + i % 2), 50.0)))
}

test "a survey can have 50 walls, with 1,000 corners in all" {
  expect marsh(List.filled(50, zigzag(20))).excess() is none
  expect marsh(List.filled(51, zigzag(2))).excess() == "50 walls"
  expect marsh([zigzag(999), zigzag(2)]).excess() == "1000 corners in its walls"
}
