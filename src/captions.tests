import ./calendar
import ./screens { Screen, app_for }

test "the keys and the captions show on any hill, and hide no soil" {
  set_time_limit(120s)
  camp = Camp.new(u32(each(0..30)))
  screen = Screen(app_for(camp, cursor: 48))
  for text in ["←→ move", "Space play", "u upkeep", "? help", "Soil cells", "a night"] {
    expect screen.text.contains(text)
  }

  screen.check_soil_shows(camp.hill.ground)
}

test "a tent goes unbooked and unlit for just as long as it's waterlogged" {
  var camp = Camp.new(u32(each(1..4))), turned_away = List<Column>(), booked_since = 0
  for column in [62, 70, 75] { camp.use_tool(:tent, column) }
  dry_hill = copy camp.hill

  // A spring lasts only a few days, and often nobody would have come then anyway.
  for _ in 0..3 * calendar.days_per_year {
    hopefuls = campers.parties(dry_hill, camp.reputation, camp.seed, camp.day)
    for tent in camp.hill.works.fixtures.filter(fixture => fixture.kind is :tent) {
      column = tent.column
      is_full = any under in column - 2..column + 3 {
        stack = camp.hill.ground.stacks[under]
        camp.hill.water.pool_mm(under) >= 500 * (stack.height() - stack.clay_top())
      }

      would_come = hopefuls.any(party => party.column == column)
      is_booked = camp.parties().any(party => party.column == column)
      expect is_booked == (would_come and not is_full)
      if would_come and is_full { turned_away.push(column) }
      if is_booked and turned_away.has(column) { booked_since += 1 }
      if not is_full and camp.day % 28 != 0 { continue }

      screen = Screen(app_for(camp, cursor: column))
      expect screen.text.contains("a night: waterlogged") == is_full
      expect screen.text.contains("a night: the ") == is_booked
      expect (screen.pixel(column, camp.hill.ground.height(column)) == rgb(0xfffbd0)) == is_booked
    }

    camp.pass_day()
  }

  expect booked_since > 0
}
