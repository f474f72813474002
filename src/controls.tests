import ./camp { Camp }
import ./players { Player, down, shift_left, shift_right, up }

test "the tools wrap around, and strides stop at the hill's edges" {
  var player = Player(Camp.new(2))
  expect player.press(up).contains("[8 Clear]")
  expect player.press(down).contains("[1 Tent]") and player.app.cursor == 43
  expect player.press(shift_right).contains("Column 49\n")
  expect player.press(shift_right.repeat(6)).contains("Column 79\n")
  expect player.press(shift_left.repeat(14)).contains("Column 0\n")
}
