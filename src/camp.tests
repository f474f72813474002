fn Camp.pass_days(edit self, days: Int) {
  for _ in 0..days { @pass_day() }
}

test "a neglected hill slides, and time stops after six years" {
  var camp = Camp.new(1)
  cells = camp.hill.ground.cells_in_hill()
  camp.pass_days(days_per_game + 5)
  expect camp.is_over() and calendar.date(camp.day) == "Year 6, winter 28"
  expect camp.news.any(item => item.text.contains("slides"))
  expect camp.hill.ground.cells_in_hill() == cells
}
