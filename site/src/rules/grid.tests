test "a cell is under its own center" (cell: Cell) { expect cell_under(center_of(cell)) == cell }

test "a patch is round, and heaviest in the middle" {
  cells = patch(vec2(10.5, 20.5), 2)
  expect cells.size == 9
  expect cells.max_by(((_, weight)) => weight) == (cell_at(10, 20), 1.0)
}

test "a patch never reaches the edge of the map" (x: i8, y: i8) {
  expect patch(vec2(F32(x), F32(y)), 9).all(((cell, _)) => not is_on_edge(cell))
}
