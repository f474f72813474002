fn Camp.pass_days(edit self, days: Int) {
  for _ in 0..days { @pass_day() }
}

test "a neglected hill slides, and time stops after six years" {
  var camp = Camp.new(1)
  cells = camp.hill.ground.cells_in_hill()
  camp.pass_days(days_per_game + 5)
  expect camp.is_over() and calendar.date(camp.day) == "Year 6, winter 28"
  expect camp.news.any(item => item.text.contains("slides"))
  expect camp.hill.ground.cells_in_hill() == cells
}

test "digging and filling are paid for, and a refusal is free" {
  var camp = Camp.new(1)
  height = camp.hill.ground.height(0)
  camp.use_tool(:dig, 0)
  camp.use_tool(:dig, 0)
  expect camp.use_tool(:dig, 0) fails :too_steep
  camp.use_tool(:fill, 0)
  expect camp.hill.ground.height(0) == height - 1 and camp.cash == starting_cash - 18
}

test "work is refused without the money for it" {
  var camp = Camp { ..Camp.new(1), cash: Tool.dig.price }
  camp.use_tool(:dig, 5)
  expect camp.use_tool(:dig, 6) fails :too_costly
  expect camp.cash == 0
}
