fn Camp.pass_days(edit self, days: Int) {
  for _ in 0..days { @pass_day() }
}

test "a neglected hill slides, and time stops after six years" {
  var camp = Camp.new(1)
  cells = camp.hill.ground.cells_in_hill()
  camp.pass_days(days_per_game + 5)
  expect camp.is_over() and calendar.date(camp.day) == "Year 6, winter 28"
  expect camp.news.any(item => item.text.contains("slides"))
  expect camp.hill.ground.cells_in_hill() == cells
}

test "digging and filling are paid for, and a refusal is free" {
  var camp = Camp.new(1)
  height = camp.hill.ground.height(0)
  camp.use_tool(:dig, 0)
  camp.use_tool(:dig, 0)
  expect camp.use_tool(:dig, 0) fails :too_steep
  camp.use_tool(:fill, 0)
  expect camp.hill.ground.height(0) == height - 1 and camp.cash == starting_cash - 18
}

test "work is refused without the money for it" {
  var camp = Camp { ..Camp.new(1), cash: Tool.dig.price }
  camp.use_tool(:dig, 5)
  expect camp.use_tool(:dig, 6) fails :too_costly
  expect camp.cash == 0
}

test "campers pay for each quiet night, and a good name brings more of them" {
  var unknown = Camp { ..Camp.new(1), reputation: 0 }
  var famous = Camp { ..Camp.new(1), reputation: 1000 }
  for _ in 0..40 {
    (cash, rents) = (famous.cash, famous.parties().sum(party => party.rent))
    famous.pass_day()
    unknown.pass_day()
    expect famous.cash == cash + rents + trail_fee
  }

  expect famous.tally.sleepers > 2 * unknown.tally.sleepers > 0
}

test "campers who wake downhill pay nothing, and spread the word" {
  var camp = Camp.new(1), reputation = 0
  while camp.tally.disturbed == 0 and not camp.is_over() {
    reputation = camp.reputation
    camp.pass_day()
  }

  expect camp.takings == trail_fee and camp.reputation < reputation
  expect camp.news.last() is some(item) and item.text.contains("cm downhill")
}
