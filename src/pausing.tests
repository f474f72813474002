// When the game pauses by itself, and the reason that it gives.
import ./calendar
import ./camp { Camp }
import ./marks { check_marks }
import ./players { Player }
import ./samples { has_moved, idle_camp }
import ./screens

test "the game pauses and says why when movement comes into the outlook, and Space carries on" {
  var player = Player(Camp.new(2))
  screen = player.play_until_paused()
  expect screen.contains("Year 1, spring 4   paused     $715") and screen.contains("safety 1.37")
  expect screen.contains("Ahead: low 0.97, moves in 7 days\n")
  expect screen.contains("Paused: the ground will soon move.")
  _ = check_marks(player.app, 1)
  expect player.play_until_paused().contains("Year 1, autumn 20  paused")
}

test "the game pauses when a wreck comes into an outlook that already had movement" {
  set_time_limit(120s)
  var player = Player(Camp.new(2))
  expect player.press("n".repeat(205)).contains("Ahead: low 0.97, moves in 6 days\n")
  screen = player.play_until_paused()
  expect screen.contains("Year 2, winter 11  paused   $1,511")
  expect screen.contains("Ahead: low 0.83, moves in 5 days, slides in 7 days, wrecks 2 tents\n")
  expect screen.contains("Paused: a tent will soon be wrecked.")
  _ = check_marks(player.app, 1)

  later = player.press("n".repeat(7))
  expect later.contains("Ahead: low 0.90, moves tomorrow, slides tomorrow\n")
    and screens.marks(later) == []
  for wreck in [31, 49] { expect player.point_at(wreck).contains("Wrecked tent") }
}

test "the reason for a pause stays until the next day, or a tool that takes the danger away" {
  var player = Player(Camp.new(2))
  _ = player.press("nnn")
  expect player.use_tool(:drain, 20).contains("Paused:")
  screen = if each(false, true) { player.press("n") } else { player.use_tool(:drain, 64) }
  expect not screen.contains("Paused:") and player.app.is_paused
}

test "a tool that brings movement into the outlook doesn't pause the game, then or the next day" {
  var player = Player(Camp.new(2))
  _ = player.use_tool(:prop, 43)
  expect player.press("nnn ").contains(", holds\n")
  expect player.use_tool(:clear, 43).contains("moves in 7 days") and player.app.is_running()
  expect player.wait(400ms).contains("moves in 6 days") and player.app.is_running()
}

test "the clock runs on through a slide that takes a drain and no tent" {
  var player = Player(idle_camp(2, 212))
  for tent in [30, 48] { _ = player.use_tool(:clear, tent) }
  _ = player.use_tool(:drain, 64)
  _ = player.press(" ")
  expect player.wait(400ms).contains("Lost: 1 drain.") and player.app.is_running()
}

test "a wreck or a warning stops the clock, and six years end in a result and the offer of another game" {
  set_time_limit(120s)
  var player = Player(Camp.new(1))
  var pauses = List<Int>(), movements = List<Int>(), wrecks = List<Int>()
  while not player.app.camp.is_over() {
    lost = player.app.camp.tally.wrecks
    player.app.is_paused = false
    player.app.pass_day()
    if player.app.is_paused { pauses.push(player.app.camp.day) }
    if has_moved(player.app.camp) { movements.push(player.app.camp.day) }
    if player.app.camp.tally.wrecks > lost { wrecks.push(player.app.camp.day) }
  }

  // In hindsight, a warning was due a week before each movement or wreck that ended a week with
  // none.
  expect not wrecks.is_empty()
  for today in 1..calendar.days_per_game {
    is_warned = [movements, wrecks].any(days => days.first_where(day => day >= today) == today + 7)
    expect pauses.has(today) == (wrecks.has(today) or is_warned)
  }

  expect player.press("").contains(`calls it "The Creeping Campsite"`)
  expect player.press("\r").contains("The six years are over.")
  (key, seed) = each(("r", 1), ("a", 2))
  expect player.press(key).contains("Year 1, spring 1 ") and player.app.camp.seed == seed
}
