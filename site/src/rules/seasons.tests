test "the seasons take turns, and a new year begins with the wet one" {
  times = [0, season_steps - 1, season_steps, year_steps - 1, year_steps]
  expect times.map(time => season_at(time)) == [:wet, :wet, :dry, :dry, :wet]
  expect times.map(time => year_at(time)) == [1, 1, 1, 1, 2]
}

fn gain(from: Size, to: Size) -> Int {
  List.filled_by(to - from, k => drizzle(from + k) - evaporation(from + k)).sum()
}

test "open water gains in the wet season, and loses more in the dry" {
  expect gain(0, season_steps) > 0
  expect gain(0, year_steps) < 0
}
