import ../rules/contours { Contours }
import ../rules/shapes { place }

// Without the mark Excel misreads the é, and without the ' it takes 3-4 for a date.
test "a spreadsheet is told how to read the houses' names" {
  houses = ["Café", "3-4"].map(name => House { name, at: place(300.0, 12.0) })
  survey = Survey { title: "", contours: Contours(), houses }
  text = write(survey, Outlook.of(survey)).strip_prefix("\u{feff}") else ""
  rows = csv.rows(text, ',')
  expect rows.map(row => row[0]) == ["house", "Café", "'3-4"]
  expect rows[1][1..5] == ["300.0", "12.0", "-1.50", "-1.50"]
}
