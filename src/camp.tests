fn Camp.pass_days(edit self, days: Int) {
  for _ in 0..days { @pass_day() }
}

test "a neglected hill slides, and time stops after six years" {
  var camp = Camp.new(1)
  cells = camp.hill.ground.cells_in_hill()
  camp.pass_days(days_per_game + 5)
  expect camp.is_over() and calendar.date(camp.day) == "Year 6, winter 28"
  expect camp.news.any(item => item.text.contains("slides"))
  expect camp.hill.ground.cells_in_hill() == cells
}

test "digging and filling are paid for, and a refusal is free" {
  var camp = Camp.new(1)
  height = camp.hill.ground.height(0)
  camp.use_tool(:dig, 0)
  camp.use_tool(:dig, 0)
  expect camp.use_tool(:dig, 0) fails :too_steep
  camp.use_tool(:fill, 0)
  expect camp.hill.ground.height(0) == height - 1 and camp.cash == starting_cash - 30
}

test "work is refused without the money for it" {
  var camp = Camp { ..Camp.new(1), cash: Tool.dig.price }
  camp.use_tool(:dig, 5)
  expect camp.use_tool(:dig, 6) fails :too_costly
  expect camp.cash == 0
}

test "campers pay for each quiet night, and a good name brings more of them" {
  // The opening storm is over by then.
  var settled = Camp.new(1)
  settled.pass_days(20)
  settled.tally.sleepers = 0
  var unknown = Camp { ..settled, reputation: 0 }
  var famous = Camp { ..settled, reputation: 1000 }
  for _ in 0..40 {
    (cash, rents) = (famous.cash, famous.parties().sum(party => party.rent))
    famous.pass_day()
    unknown.pass_day()
    expect famous.cash == cash + rents + trail_fee
  }

  expect famous.tally.sleepers > 2 * unknown.tally.sleepers > 0
}

test "campers who wake downhill pay nothing, and spread the word" {
  var camp = Camp.new(1), reputation = 0
  while camp.tally.disturbed == 0 and not camp.is_over() {
    reputation = camp.reputation
    camp.pass_day()
  }

  expect camp.takings == trail_fee and camp.reputation < reputation
  expect camp.news.last() is some(item) and item.text.contains("cm downhill")
}

test "a game opens with a storm, and the hill creeps days later under a clear sky" {
  var camp = Camp.new(u32(each(0..12)))
  camp.pass_days(13)
  expect camp.news.first() is some(item) and item.day >= 8 and camp.weather.rain_mm(item.day) == 0
  expect camp.tally.wrecks == 0
}

// Plays a whole game, and each day buys whatever in the plan is missing or half worn out.
fn play(seed: u32, plan: [(Tool, Column)]) -> Camp {
  var camp = Camp.new(seed)
  for column in [21, 38, 57] {
    camp.use_tool(:clear, column) catch _ { panic("there's a pole") }
  }

  while not camp.is_over() {
    for (tool, column) in plan {
      is_standing = camp.hill.works.fixtures.any(fixture => {
        fixture.column == column and fixture.kind is :drain(_) and fixture.health_percent() > 50
      })

      if tool != :drain or not is_standing {
        camp.use_tool(tool, column) catch _ {}
      }
    }

    camp.pass_day()
  }

  camp
}

test "draining and planting keep the tents up, and pay far better than tents alone" {
  set_time_limit(120s)
  tents = [2, 7, 12, 17, 22, 39, 57, 68, 73].map(column => (Tool.tent, Column(column)))
  trees = [26, 34, 43, 52, 61, 64].map(column => (Tool.tree, Column(column)))
  drains = [45, 58].map(column => (Tool.drain, Column(column)))
  (careful, greedy) = (play(2, drains + trees + tents), play(2, tents))
  expect careful.tally.wrecks == 0 and greedy.tally.wrecks >= 10
  expect careful.cash > 10_000 and greedy.cash < 5000
}
