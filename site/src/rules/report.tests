test "figures that would each round down to nothing still add up" {
  books = Books { rained: 21_000, stored: 7000, evaporated: 7000, drained: 7000 }
  expect books.in_cubic_meters() == Books { rained: 2, stored: 0, evaporated: 1, drained: 1 }
}
