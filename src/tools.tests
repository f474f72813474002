// Buying, renewing and clearing things by the keys. What each does to the hill is in hill.tests.
import ./camp { Camp }
import ./players { Player, key_for }

test "Enter uses the chosen tool, and the soil count follows" {
  var player = Player(Camp.new(1))
  cells = player.app.camp.hill.ground.cells_in_hill()
  carted = player.app.camp.hill.ground.carted.size
  screen = player.press(key_for(:dig) + "HHHHHHH\r\r")
  expect screen.contains("{cells - 2} here + {carted + 2} carted away = {cells + carted}")
  expect screen.contains("$680") and screen.contains("too steep")
  expect player.press("j\r").contains("{cells - 1} here + {carted + 1} carted away")
}

test "filling stops at a step of two cells" {
  var player = Player(Camp.new(2))
  _ = player.use_tool(:fill, 76)
  screen = player.press("\r\r")
  expect screen.contains("The sides would be too steep to stand.") and player.app.camp.cash == 680
  expect screen.contains("698 here + 3 carted away = 701")
}

test "a tree needs a clear column between it and a tent" {
  var player = Player(Camp.new(2))
  expect player.use_tool(:tree, 33).contains("Something is in the way.")
  expect player.app.camp.cash == 700
  expect player.use_tool(:tree, 34).contains("Tree, roots 1") and player.app.camp.cash == 660
}

test "Enter twice pays for one drain, which can be renewed once it reads 1% silted up" {
  var player = Player(Camp.new(2))
  _ = player.use_tool(:drain, 64)
  screen = player.press("\r")
  expect player.app.camp.cash == 450
  expect screen.contains("$250: That one is still as good as new.")

  expect player.press("nnnn\r").contains("$250: That one is still as good as new.")
  expect player.app.camp.cash == 468
  expect player.press("n").contains("Drain, 1% silted up") and player.app.camp.cash == 469
  expect player.press("\r").contains("Drain, 0% silted up") and player.app.camp.cash == 219
}

test "Enter twice pays for one prop" {
  var player = Player(Camp.new(2))
  _ = player.press("n".repeat(30))
  expect player.app.camp.cash == 800
  _ = player.use_tool(:prop, 43)
  screen = player.press("\r")
  expect player.app.camp.cash == 400
  expect screen.contains("$400: That one is still as good as new.")
}

test "a new drain can be swapped for one that lies a cell lower" {
  var player = Player(Camp.new(2))
  for tool in [Tool.drain, :dig, :drain] { _ = player.use_tool(tool, 64) }
  expect player.app.camp.cash == 190
  expect player.app.camp.hill.works.fixtures.count(fixture => fixture.kind is :drain(_)) == 1
}

test "Clear takes a new prop from under a tent, and leaves the tent" {
  var player = Player(Camp.new(2))
  expect player.use_tool(:prop, 31).contains("Prop, 0% rotten")
  expect player.press("").contains("Weakest slab: safety 1.45")
  screen = player.use_tool(:clear, 31)
  expect screen.contains("Tent, $3 a night: the Lindqvists")
  expect screen.contains("Weakest slab: safety 1.37") and player.app.camp.cash == 300
}

test "Clear takes what the caption names, from the newest thing at a column to the oldest" {
  tools = each([Tool.drain, :prop, :tree], [Tool.tree, :drain, :prop], [Tool.prop, :tree, :drain])
  var player = Player(Camp.new(2))
  for tool in tools { _ = player.use_tool(tool, 64) }
  for built, tool in reverse tools {
    expect player.press("").contains("{tool.title}, ")
    expect not player.use_tool(:clear, 64).contains("{tool.title}, ")
    expect player.app.camp.hill.works.fixtures.count(fixture => fixture.column == 64) == built
  }
}

test "digging beside a tree sends its roots deeper at once" {
  set_time_limit(120s)
  var player = Player(Camp.new(2))
  _ = player.use_tool(:tree, 15)
  screen = player.press("n".repeat(168))
  expect screen.contains("Tree, roots 5 of 10 cells deep") and screen.contains("+roots 0.2 ")
  expect player.use_tool(:dig, 13).contains("+roots 0.5 ")
}
