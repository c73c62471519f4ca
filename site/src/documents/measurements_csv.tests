import ../rules/shapes { corner, place, spot }

fn read_spots(text: Str) -> List<Spot> {
  measurements = read(text)
  expect measurements.walls.is_empty()
  measurements.spots
}

fn bad_spot(position: Int, advice: Str) -> Unreadable { bad("spot {position + 1}", advice) }

test "spots are read by their columns' names, in either style of spreadsheet" {
  spots = [spot(10.0, 20.0, -35)]
  expect read_spots("Note,Height, North,east\nwet,-0.35,20,10\n,,,\n") == spots
  expect read_spots("east;north;height\r\n10;20;-0,35\r\n") == spots
}

test "a file with a missing column or a bad row gives no spots" {
  for text in [
    "", "x,y,z\n1,20,3", "east,north,height\n1,20,3\n700,20,3", "east,north,height\n1,20",
  ] {
    expect read_spots(text) fails Unreadable { .. }
  }
}

test "a row of empty cells isn't counted as a spot" {
  text = "east,north,height\n5,20,1\n,,\n5,20,high"
  expect read_spots(text) fails bad_spot(1, entries.height_advice)
}

type Row = good | empty_line | empty_cells

test "a refusal counts just the spots before the bad one, whatever is wrong" (before: List<Row>) {
  (bad, advice) = each(
    ("5,20,high", entries.height_advice),
    ("5,2,1", entries.place_advice),
    ("5,20,1,5", long_row_advice),
  )

  rows = before.map(row => match row {
    :good => "5,20,1\n"
    :empty_line => "\n"
    :empty_cells => ",,\n"
  })

  good = before.count(row => row == :good)
  expect read_spots("east,north,height\n{rows.join("")}{bad}") fails bad_spot(good, advice)
}

// A decimal comma splits a figure in two, and moves the fields after it along.
test "a row with more fields than the header is refused, even if the last is blank" {
  text = each(
    "east,north,height\n5,20,1\n10,20,1,25",
    "east,north,height\n5,20,1\n10,5,20,1",
    "east,north,height,note\n5,20,1,\n10,20,1,25,",
    "east;north;height\n5;20;1\n10;20;1;25",
  )
  expect read_spots(text) fails bad_spot(1, long_row_advice)
}

test "a file whose only row is too long is refused for that, whatever its separator" {
  text = "east,north,height\n10,20,1,25".replace(",", each(",", ";", "\t"))
  expect read_spots(text) fails bad_spot(0, long_row_advice)
}

test "a quoted decimal comma is read, and a row may leave off a column that isn't needed" {
  spots = [spot(10.0, 20.0, 125)]
  expect read_spots("east,north,height\n10,20,\"1,25\"") == spots
  expect read_spots("\neast;north;height;note\n10;20;1,25") == spots
}

test "a file with two height columns is refused" {
  expect read_spots("east,north,height,Height\n10,20,1,2") fails Unreadable { .. }
}

test "every row becomes its own spot, in order" (spots: List<Spot>) {
  separator = each(",", ";", "\t")
  rows = spots.map(spot => {
    [entries.height(spot.height), entries.east(spot.at), entries.north(spot.at)].join(separator)
  })

  expect read_spots("height{separator}east{separator}north\n{rows.join("\n")}") == spots
}

test "rows with one name in the wall column are one wall, in order, and blank ones are spots" {
  text = """
    Wall,east,north,height
    Mole,30,50,2
    Quay,10,60,1.5
     ,10,20,-0.35
    Mole ,20,50,1.8
    Quay,10,70,1.5
    Mole,30,50,2.1
    """
  mole = [corner(30.0, 50.0, 200), corner(20.0, 50.0, 180), corner(30.0, 50.0, 210)]
  expect read(text) == Measurements {
    spots: [spot(10.0, 20.0, -35)],
    walls: [
      Wall { name: "Mole", corners: mole },
      Wall { name: "Quay", corners: [corner(10.0, 60.0, 150), corner(10.0, 70.0, 150)] },
    ],
  }

  expect read_spots("east,north,height,wall\n10,20,1").size == 1
}

test "a wall that breaks a rule refuses the whole file, with the reason" {
  (row, subject, advice) = each(
    ("100,200,2,Stub", "the wall Stub", "A wall can't have only one corner."),
    ("20.04,50,1,Mole", "the wall Mole", "Two corners in a row can't share a place."),
    ("30,5,1,Mole", "corner 3 of Mole", entries.place_advice),
    ("30,50,51,Mole", "corner 3 of Mole", entries.height_advice),
    ("30,50,51,", "spot 2", entries.height_advice),
    ("30,50,1,5,Mole", "the row with 30, 50, 1, 5, Mole", long_row_advice),
  )

  text = "east,north,height,wall\n10,50,2,Mole\n5,20,1,\n20,50,2,Mole\n{row}"
  expect read(text) fails bad(subject, advice)
}

type Post = Int where 1 <= it <= 6

fn rows_through(posts: [Post], name: Str) -> Text {
  posts.map(post => "{post}0,50,2,{name}\n").join("")
}

// A spot and another wall are at its places too, which is no repeat.
test "a wall is taken in just if no place comes twice, apart from at its last corner" (
  posts: List<Post>,
  last: Post,
) {
  others = rows_through([1, 2, 3, 4, 5, 6], "Mole") + rows_through([last], "")
  text = "east,north,height,wall\n{others}{rows_through(posts + [last], "Quay")}"
  if Set.of(posts).size == posts.size and not posts.is_empty() and posts.last() != last {
    expect read(text).walls[1].corners.size == posts.size + 1
  } else {
    expect read(text) fails Unreadable { .. }
  }
}

test "any stretch of a wall's rows that's pasted again at its end refuses the file" {
  posts: List<Post> = [1, 2, 3, 4, 5]
  from = each(0..4)
  again = posts[from..each(from + 2..=5)]
  text = "east,north,height,wall\n{rows_through(posts + again, "Quay")}"
  advice = repeat_advice(place(F64(again[0] * 10), 50.0))
  expect read(text) fails bad("the wall Quay", advice)
}

test "a row that's there twice running is named by its place, even at another height" {
  text = "east,north,height,wall\n10,50,2,Quay\n10.04,50,1,Quay\n20,50,2,Quay"
  expect read(text) fails bad("the wall Quay", repeat_advice(place(10.0, 50.0)))
}

test "a file with two wall columns is refused" {
  expect read("east,north,height,wall,Wall\n10,20,1,,") fails Unreadable { .. }
}
