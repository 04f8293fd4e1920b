fn stand(edit trial: Trial, from: Size, steps: Size) {
  for time in from..from + steps { trial.count(time, true) }
}

test "it takes exactly a year, whenever that begins" (start: u16) {
  var trial = Trial()
  stand(edit trial, start, year_steps - 1)
  expect not trial.is_passed()
  stand(edit trial, Int(start) + year_steps - 1, 1)
  expect trial.is_passed()
}

test "one bad step starts it over, unless it has been passed" {
  var trial = Trial()
  stand(edit trial, 0, year_steps - 1)
  trial.count(year_steps - 1, false)
  expect trial == Trial()

  stand(edit trial, 0, year_steps)
  trial.count(year_steps, false)
  expect trial.is_passed()
}
