// The instructions, the key and the result. The question that q asks is in quitting.tests.
import ./players { Player, left, right }
import ./screens { top_line }

test "the instructions come first and fit the screen, and the clock waits for them" {
  var player = Player.at_instructions(1)
  for text in ["upkeep: flush drains at 50% silted up, $50 each", "Enter goes to the hill", "╰"] {
    expect player.press("").contains(text)
  }

  expect not player.press("\r").contains("Your campers")
  _ = player.press(" ?")
  expect player.wait(1s).contains("Your campers") and player.app.camp.day == 0
  expect player.app.camp.cash == App.new(1).camp.cash
}

test "? leads to a key to the colors and marks, which explains the outlook and fits the screen" {
  var player = Player(Camp.new(2))
  expect player.press(" ?").contains("→ explains colors, marks and the outlook.")
  _ = player.press(right)
  key = player.wait(1s)
  for text in ["██ clay", "! tent that will move", "X tent that will be wrecked", "seven days"] {
    expect key.contains(text)
  }

  expect key.starts_with("Year 1, spring 1 ") and key.contains("╰") and not key.contains("…")
  expect player.press(left).contains("Your campers")
  expect not player.press("l" + each("\r", "?")).contains("╰")
  expect player.app.camp == Camp.new(2) and player.app.cursor == 43
}

test "the result gives the rank, the savings and the tally of nights" {
  set_time_limit(240s)
  var player = Player(Camp.new(2))
  player.buy_drains([64])
  for column in [3, 8, 13] { _ = player.use_tool(:tent, column) }
  screen = player.press("u" + "n".repeat(671))
  expect top_line(screen).contains("★★★★★")
  for text in [
    `The guidebook calls it "A Slight Incline".`,
    "Savings              $6,845 ",
    "Sound nights' sleep  1,759 ",
    "Mornings downhill    6 ",
    "Tents wrecked        4 ",
  ] {
    expect screen.contains(text)
  }
}

test "the hill after the last one is hill 0" {
  set_time_limit(240s)
  var player = Player(Camp.new(4_294_967_295))
  expect player.press("n".repeat(671)).contains("Savings              $1,621 ")
  header = top_line(player.press("a"))
  expect header.starts_with("Year 1, spring 1 ") and header.contains(" $700 ")
  expect header.ends_with(" Hill 0")
}
