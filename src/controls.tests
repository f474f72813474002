import ./camp { Camp }
import ./players { Player, down, shift_left, shift_right, up }

test "the tools wrap around, and strides stop at the hill's edges" {
  var player = Player(Camp.new(2))
  expect player.press(up).contains("[8 Clear]")
  expect player.press(down).contains("[1 Tent]") and player.app.cursor == 43
  expect player.press(shift_right).contains("Column 49\n")
  expect player.press(shift_right.repeat(6)).contains("Column 79\n")
  expect player.press(shift_left.repeat(14)).contains("Column 0\n")
}

test "the game starts paused, and runs, speeds up and steps by its keys" {
  var player = Player(Camp.new(1))
  _ = player.use_tool(:prop, 43)  // Without it, a warning of the first storm would stop the clock.
  expect player.wait(1s).contains("Year 1, spring 1   paused")
  _ = player.press(" ")
  expect player.wait(800ms).contains("spring 3 ")
  _ = player.press(" f ")
  expect player.wait(400ms).contains("spring 8 ")
  _ = player.press("n")
  expect player.wait(1s).contains("spring 9   paused")
}
