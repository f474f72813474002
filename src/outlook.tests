import ./camp { Camp }
import ./ground { width }
import ./players { Player }
import ./samples { bare_rock_camp, idle_camp, pass_days }
import ./screens { chart }
import ./tools { Tool }

type Event = movement | slide | wreck | movement_of(tent: Column) | wreck_of(tent: Column)

fn days_foretold(outlook: Outlook, event: Event) -> Int? {
  match event {
    :movement => outlook.days_until(:movement)
    :slide => outlook.days_until_slide()
    :wreck => outlook.days_until(:wreck)
    :movement_of(tent) => outlook.days_until_moved(tent)
    :wreck_of(tent) => outlook.days_until_lost(:tent, tent)
  }
}

fn stands(camp: Camp, column: Column) -> Bool {
  camp.hill.works.fixtures.any(fixture => fixture.kind is :tent and fixture.column == column)
}

// Passes a real day, and returns what happened, going by a twin of the hill and the tally.
fn live_a_day(edit camp: Camp) -> List<Event> {
  eve = copy camp
  camp.pass_day()
  var events = List<Event>(), twin = copy eve.hill
  movements = twin.pass_day(camp.rain_mm())
  if not movements.is_empty() { events.push(:movement) }
  if movements.any(movement => movement.has_slid) { events.push(:slide) }
  if camp.tally.wrecks > eve.tally.wrecks { events.push(:wreck) }
  for tent in 0..width {
    if not stands(eve, tent) { continue }
    is_undermined = any under in tent - 2..tent + 3 {
      movements.any(each => each.slab.covers(under))
    }

    if is_undermined or not stands(camp, tent) { events.push(:movement_of(tent)) }
    if not stands(camp, tent) { events.push(:wreck_of(tent)) }
  }

  events
}

// Expects the next week of the real game to bring just what was foretold, and returns the outlook.
fn check_week(start: Camp) -> Outlook {
  foretold = Outlook.new(start)
  var camp = copy start, week = List<List<Event>>()
  while week.size < 7 and not camp.is_over() { week.push(live_a_day(edit camp)) }

  readings = camp.readings[start.readings.size..]
  expect foretold.days.map(day => day.reading) == readings
  expect foretold.low() == readings.filter_map(reading => reading.safety).sorted().first()
  expect foretold.wrecks() == camp.tally.wrecks - start.tally.wrecks

  var events: List<Event> = [:movement, :slide, :wreck]
  for tent in 0..width { events.extend([Event.movement_of(tent), :wreck_of(tent)]) }
  for event in events {
    first = week.find_where(day => day.has(event))
    expect days_foretold(foretold, event) == first.map(at => at + 1)
  }

  foretold
}

test "just what was foretold happens, through whole games with works that wear and grow" {
  set_time_limit(120s)
  var camp = Camp.new(u32(each(1..4))), seen = List<Outlook>()
  samples.play_moves(edit camp, today => if today.day % 6 == 0 { seen.push(check_week(today)) })

  expect seen.any(week => week.has(:wreck)) and seen.any(week => not week.has(:movement))
  expect seen.any(week => week.has(:movement) and week.days_until_slide() is none)
  expect seen.any(week => week.days.count(day => day.movements.any(each => each.has_slid)) > 1)
}

test "the outlook counts each flush on the day that it can be paid for" {
  var camp = Camp.new(2)
  for column in [64, 43] { camp.use_tool(:drain, column) }
  pass_days(edit camp, 300)

  // Poles use up the money, so that there's enough for both drains, for one or for neither.
  cash = each(200, 80, 30, 4)
  while camp.cash > cash {
    for tool in [Tool.pole, :clear] { camp.use_tool(tool, 5) }
  }

  var neglected = copy camp
  camp.switch_upkeep()
  for _ in 0..30 {
    _ = check_week(camp)
    camp.pass_day()
    neglected.pass_day()
  }

  expect camp.readings != neglected.readings
}

test "the outlook is about the days to come, and not today" {
  var player = Player(Camp.new(2))
  expect player.press("n".repeat(9)).contains("Ahead: low 0.97, moves tomorrow\n")
  screen = player.press("nnn")
  expect screen.contains("safety 0.99, MOVING") and screen.contains("Ahead: low 1.00, holds\n")
}

test "the outlook stops at the game's last day" {
  var camp = idle_camp(2, days_per_game - 9)
  for days in [7, 7, 6, 5, 4, 3, 2, 1, 0, 0] {
    expect check_week(camp).days.size == days and camp.is_over() == (days == 0)
    camp.pass_day()
  }
}

test "the outlook ends with the game" {
  set_time_limit(120s)
  var player = Player(Camp.new(2))
  eve = player.press("n".repeat(670))
  expect eve.contains("Year 6, winter 27") and eve.contains("Ahead: low 1.18, holds\n")
  for name in ["Pool", "Risk"] { expect chart(name, eve).to_come.char_count() == 1 }
  expect chart("Rain", eve).to_come.char_count() <= 1

  result = player.press("n")
  expect result.contains("Savings              $1,976") and not result.contains("Ahead")
  behind = player.press("\r")
  expect not behind.contains("Ahead") and not behind.contains("Low")
  for name in ["Rain", "Pool", "Risk"] { expect chart(name, behind).to_come == "" }
  expect player.press("r").contains("Ahead: low 1.21, holds\n")
}

test "bare rock has no low, and holds" {
  week = Outlook.new(bare_rock_camp())
  expect week.days.size == 7 and week.low() is none and not week.has(:movement)
}
