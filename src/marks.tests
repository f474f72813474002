import ./camp { Camp }
import ./ground { width }
import ./players { Player }
import ./samples { pass_days }
import ./screens { Screen, app_for, marks }

test "the tents that will move are marked, and their captions say when" {
  var player = Player(Camp.new(2))
  expect marks(player.press("")) == []
  expect marks(player.press("nnn")) == [(30, '!'), (48, '!')]
  for tent in [30, 48] { expect player.point_at(tent).contains(", moves in 7 days█") }
  expect player.press("nnnnnn").contains(", moves tomorrow█")
  expect marks(player.resize((160, 40))) == [(60, '!'), (61, '!'), (96, '!'), (97, '!')]
}

test "a tent that will be wrecked has another mark, which a drain can take away" {
  set_time_limit(120s)
  var player = Player(Camp.new(2))
  expect marks(player.press("n".repeat(205))) == [(48, '!')]
  expect marks(player.press("n")) == [(30, 'X'), (48, 'X')]
  for tent in [30, 48] {
    expect player.point_at(tent).contains(", wrecked in 7 days█")
  }

  expect player.advice_for(:drain, 45).contains("Low 0.83 → 0.97")
  screen = player.press("\r")
  expect screen.contains("Ahead: low 0.97, moves in 5 days, slides in 7 days, wrecks 1 tent\n")
  expect marks(screen) == [(48, 'X')]
  expect player.point_at(48).contains(", wrecked in 7 days█")
}

// Expects just the tents at risk to be marked, and the soil and the news to be in full view.
pub fn check_marks(app: App, zoom: Int) -> Screen {
  screen = Screen(app, zoom)
  var expected = List<(Int, Char)>()
  for column in 0..width * zoom {
    (danger, _) = app.outlook.danger_to(column / zoom) else continue
    expected.push((column, if danger == :wreck { 'X' } else { '!' }))
  }

  expect marks(screen.text) == expected
  for item in news.recent(app.camp) { expect screen.text.contains(item.text) }
  screen.check_soil_shows(app.camp.hill.ground)

  screen
}

test "marks and long captions hide no soil, tent or news, from the hill's top to its foot" {
  set_time_limit(120s)
  (seed, zoom) = each((1, 1), (2, 2), (3, 1))
  var camp = Camp.new(u32(seed)), vacant = 0
  for column in [2, 11, 16, 25, 62] { camp.use_tool(:tent, column) }
  while camp.tally.wrecks == 0 {
    pass_days(edit camp, 5)
    app = app_for(camp, cursor: 48)
    screen = check_marks(app, zoom)
    for tent in camp.hill.works.tent_columns() {
      for up in 0..3 {
        expect screen.pixel(tent, camp.hill.ground.height(tent) + up) is not none
      }

      is_booked = camp.parties().any(party => party.column == tent)
      if not is_booked and app.outlook.danger_to(tent) is not none { vacant += 1 }
    }
  }

  expect vacant > 0
}

test "a mark drops below news that would cover it" {
  var camp = Camp.new(2)
  camp.use_tool(:tent, 18)
  while app_for(camp).outlook.danger_to(18) is none { camp.pass_day() }
  (length, row) = each((59, 2), (60, 3))
  items = List.filled(3, News { day: 0, text: ".".repeat(length), is_alarming: false })
  var frame = Frame.new((80, 16))
  draw(edit frame, app_for(camp), items, 1)
  news.draw(edit frame, items)
  expect frame.text().lines()[row].char_list()[18] is '!' | 'X'
}
