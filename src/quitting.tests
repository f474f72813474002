// When q quits, and when it asks first. Ctrl-C and signals are in main.tests.
import ./calendar
import ./camp { Camp }
import ./players { Player }
import ./tools { Tool }

const question = "Leave the campsite?"

table Window | size: (Int, Int) {
  standard   | (80, 24)
  doubled    | (160, 40)
  narrow     | (79, 24)
  short      | (80, 23)
  tiny       | (20, 2)
  one_cell   | (1, 1)
  empty      | (0, 0)
}

table Press | keys: Str {
  enter     | "\r"
  quit      | "q"
  escape    | "\x1b"
  space     | " "
  help      | "?"
  one_day   | "n"
  next_tool | "j"
  last_tool | "k"
  stride    | "H"
  right     | "l"
  replay    | "r"
  upkeep    | "u"
}

type Step = press(Press) | resize(Window)

test "q quits an untouched game at once, and a refusal doesn't touch it" {
  var player = Player(Camp.new(2))
  if each(false, true) { expect player.use_tool(:tree, 33).contains("in the way") }
  _ = player.press("q")
  expect player.session.has_quit()
}

test "a terminal that is too small says so, and q still quits" {
  var player = Player(Camp.new(1), each((79, 24), (80, 23)))
  expect player.press("q").contains("at least 80 by 24") and player.session.has_quit()
}

test "q asks before it throws a game away" {
  var player = Player(Camp.new(1))
  expect player.press("nq").contains("won't be saved") and not player.session.has_quit()
  expect not player.press("\r").contains("won't be saved")
  _ = player.press("qq")
  expect player.session.has_quit()
}

test "q asks on the first day once a tool has been used, even a free one" {
  (tool, column) = each((Tool.drain, 64), (Tool.clear, 21))
  var player = Player(Camp.new(2))
  _ = player.use_tool(tool, column)
  screen = player.press("q")
  expect not player.session.has_quit() and screen.contains(question)
}

test "q asks in a window that is too small, where Enter stays and a second q quits" {
  var player = Player(Camp.new(2))
  _ = player.press("n".repeat(30))
  _ = player.resize((70, 20))
  screen = player.press("q")
  expect not player.session.has_quit() and screen.starts_with(question)

  _ = player.press("\r")
  hill = player.resize((80, 24))
  expect hill.contains("Year 1, summer 3 ") and hill.contains("$800")
  expect not hill.contains(question)

  _ = player.resize((70, 20))
  _ = player.press("qq")
  expect player.session.has_quit()
}

test "in any window, q asks until the last day, and then not again until a replay is touched" {
  set_time_limit(120s)
  var eve = Player(Camp.new(2))
  _ = eve.use_tool(:drain, 64)
  while eve.app.camp.day < calendar.days_per_game - 2 { eve.app.pass_day() }
  for window in Window.all {
    for (keys, is_asked) in [
      ("", true),
      ("n", false),
      ("n\r", false),
      ("nr", false),
      ("na\r", true),
    ] {
      var player = copy eve
      _ = player.press(keys)
      _ = player.resize(window.size)
      _ = player.press("q")
      expect player.session.has_quit() != is_asked
    }
  }
}

test "whatever came before, q only ends a game that is untouched, or that it has asked about" (
  window: Window,
  steps: [Step; 12],
) {
  set_time_limit(120s)
  var player = Player.at_instructions(2, window.size)
  opening = copy player.app.camp.hill
  var is_touched = false, has_asked = false, shown = window
  for step in steps {
    if step == :press(:quit) and (has_asked or not is_touched) { continue }
    screen = match step {
      :press(key) => player.press(key.keys)
      :resize(other) => player.resize(other.size)
    }

    if step is :resize(other) { shown = other }
    if step is :press(:quit) { has_asked = true }
    if step is :press(:enter | :escape | :space) { has_asked = false }
    if player.app.camp.day > 0 or player.app.camp.hill != opening { is_touched = true }
    expect not player.session.has_quit()
    if shown.size.0 >= question.size { expect screen.contains(question) == has_asked }

    var leaver = copy player
    _ = leaver.press("q")
    expect leaver.session.has_quit() == (has_asked or not is_touched)
  }
}
