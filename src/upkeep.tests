// Upkeep as the player sees it. Its plain model is in camp.tests.
import ./camp { Camp }
import ./players { Player }
import ./samples { pass_days }
import ./screens { marks, top_line }
import ./tools { Tool }

// The drain at 64 reads 74%, and a storm that it can no longer cope with has just come into view.
pub fn warned_with_silted_drain() -> Player {
  var camp = Camp.new(2)
  camp.use_tool(:drain, 64) catch _ { panic("there's depth") }
  pass_days(edit camp, 331)
  var player = Player(camp)
  expect player.press("n").contains("Paused: the ground will soon move.")
  player
}

test "u switches upkeep on and off for nothing, and doesn't put the game under way" {
  var player = Player(Camp.new(2))
  (off, on) = (top_line(player.press("")), top_line(player.press("u")))
  expect off.starts_with("Year 1, spring 1   paused     $700") and not off.contains("Upkeep")
  expect on.contains("Upkeep") and on.replace("Upkeep", "      ") == off
  if each(false, true) { expect top_line(player.press("u")) == off }
  _ = player.press("q")
  expect player.session.has_quit()
}

test "u flushes nothing by itself, and upkeep leaves props alone" {
  set_time_limit(120s)
  var player = Player(Camp.new(2))
  player.buy_drains([64])
  _ = player.use_tool(:prop, 43)
  _ = player.point_at(64)
  for keys in ["n".repeat(250) + "uun", "u"] {
    screen = player.press(keys)
    expect screen.contains("$1,156") and screen.contains("Drain, 56% silted up")
  }

  later = player.press("n")
  expect later.contains("$1,110") and later.contains("Drain, 0% silted up")
  expect player.point_at(43).contains("Prop, 56% rotten")
}

test "u updates the outlook, the advice and the reason for a pause at once, and never pauses" {
  var player = warned_with_silted_drain()
  expect player.advice_for(:pole, 5).ends_with("Low 0.97 → 0.97")
  screen = player.press("u")
  expect screen.contains("Ahead: low 1.02, holds\n") and screen.contains("Low 1.02 → 1.02")
  expect not screen.contains("Paused:") and marks(screen) == [] and player.app.is_paused

  expect player.press(" u").contains("Ahead: low 0.97, moves in 7 days\n")
  expect player.wait(400ms).contains("moves in 6 days") and player.app.is_running()
}

test "upkeep flushes a drain on the day that it reads 50%" {
  set_time_limit(120s)
  var player = Player(Camp.new(2))
  player.buy_drains([64])
  eve = player.press("u" + "n".repeat(223))
  expect eve.contains("$1,438") and eve.contains("Drain, 49% silted up")
  screen = player.press("n")
  expect screen.starts_with("Year 3, spring 1   paused   $1,391  +$3 ")
  expect screen.contains("Flushed 1 drain for $50.") and screen.contains("Drain, 0% silted up")
}

test "two drains are flushed in one item of news" {
  set_time_limit(120s)
  var player = Player(Camp.new(2))
  player.buy_drains([64, 43])
  screen = player.press("u" + "n".repeat(224))
  expect screen.contains("$1,096") and screen.contains("Flushed 2 drains for $100.")
  for drain in [64, 43] {
    expect player.point_at(drain).contains("Drain, 0% silted up")
  }
}

test "a drain that can't be paid for waits until it can" {
  set_time_limit(120s)

  // This leaves $63 on the eve of the day when both drains will read 50%.
  var player = Player(Camp.new(2))
  player.buy_drains([64, 43])
  _ = player.press("n".repeat(223))
  for (tool, column) in [(Tool.prop, 70), (:prop, 72), (:drain, 20), (:tree, 14), (:tree, 10)] {
    _ = player.use_tool(tool, column)
  }

  expect player.app.camp.cash == 63
  expect top_line(player.press("un")).contains(" $16 ")
  expect player.point_at(43).contains("Drain, 0% silted up")
  expect player.point_at(64).contains("Drain, 50% silted up")
  expect player.press("n".repeat(7)).contains("Drain, 51% silted up")
  screen = player.press("n")
  expect screen.starts_with("Year 3, spring 9   paused       $2 ")
  expect screen.contains("Drain, 0% silted up")
}

test "the clock runs on through u and a flush" {
  set_time_limit(120s)
  var player = Player(Camp.new(2))
  player.buy_drains([64])
  _ = player.press("n".repeat(223) + " u")
  expect player.wait(400ms).contains("Flushed 1 drain") and player.app.is_running()
}

test "nothing is flushed on the last day, u then does nothing, and a replay has no upkeep" {
  set_time_limit(120s)
  (bought_on, savings, silt) = each((447, "$1,726", 50), (446, "$1,676", 0))
  var player = Player(Camp.new(2))
  _ = player.press("n".repeat(bought_on))
  _ = player.use_tool(:drain, 20)
  eve = player.press("u" + "n".repeat(670 - bought_on))
  expect eve.contains("Year 6, winter 27") and eve.contains("Flushed 1 drain") == (silt == 0)
  expect player.press("n").contains("Savings              {savings}")
  ending = player.press("\r")
  expect ending.contains("Drain, {silt}% silted up") and player.press("u") == ending
  for key in ["r", "a"] {
    var again = copy player
    expect not again.press(key).contains("Upkeep") and again.app.camp.day == 0
  }
}
