fn named(rows: [Row]) -> List<Bool> { rows.map(row => row.is_named) }

test "while there's room, the rows are evenly spaced" {
  rows = lay_out([900, none, 20], none, 1600)
  expect rows.map(row => row.middle) == [200, 400, 600] and named(rows) == [true, false, true]
}

test "a crowd keeps its largest names and the chosen one, and a third of the height for the rest" {
  areas: List<Size?> = List.filled_by(40, k => some(Size(k + 1)))
  rows = lay_out(areas, 2, 10 * name_height)
  expect named(rows) == List.filled_by(40, k => k == 2 or k >= 35)
}

expect lay_out([], none, 2 * name_height) == []
