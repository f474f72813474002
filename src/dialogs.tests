// The instructions, the key and the result. The question that q asks is in quitting.tests.
import ./players { Player }

test "the instructions come first and fit the screen, and the clock waits for them" {
  var player = Player.at_instructions(1)
  for text in ["upkeep: flush drains at 50% silted up, $50 each", "Enter goes to the hill", "╰"] {
    expect player.press("").contains(text)
  }

  expect not player.press("\r").contains("Your campers")
  _ = player.press(" ?")
  expect player.wait(1s).contains("Your campers") and player.app.camp.day == 0
  expect player.app.camp.cash == App.new(1).camp.cash
}

test "? leads to a key to the colors and marks, which explains the outlook and fits the screen" {
  var player = Player(Camp.new(2))
  expect player.press(" ?").contains("→ explains colors, marks and the outlook.")
  _ = player.press("\x1b[C")
  key = player.wait(1s)
  for text in ["██ clay", "! tent that will move", "X tent that will be wrecked", "seven days"] {
    expect key.contains(text)
  }

  expect key.starts_with("Year 1, spring 1 ") and key.contains("╰") and not key.contains("…")
  expect player.press("\x1b[D").contains("Your campers")
  expect not player.press("l" + each("\r", "?")).contains("╰")
  expect player.app.camp == Camp.new(2) and player.app.cursor == 43
}
