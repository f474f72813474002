// The screen as a whole, and whole games. A test on one part or one rule is in that subject's file.
import ./camp { Camp }
import ./players { Player, right, shift_right }
import ./samples
import ./screens { Screen, top_line }

type Pace = by_hand | by_clock

fn Player.reach_day(edit self, day: Size, pace: Pace) {
  if pace == :by_hand { _ = @press("n".repeat(day - @app.camp.day)) }
  for _ in @app.camp.day..day {
    if @app.is_paused { _ = @press(" ") }
    @session.advance(@app.day_length())
    _ = @press("")
  }

  expect @app.camp.day == day
}

test "the hill fills the width of a standard terminal, and of one twice as large" {
  (columns, rows, last_row) = each((80, 24, 16), (160, 40, 32))
  var player = Player(Camp.new(1), (columns, rows))
  bedrock = copy player.press("").lines()[last_row]
  expect bedrock.char_count() == columns and bedrock.starts_with("█") and not bedrock.ends_with(" ")
}

test "choosing Drain sketches its pipe in the picture, and costs nothing" {
  var player = Player(Camp.new(2))
  _ = player.advice_for(:clear, 64)
  plain = Screen(player.app)
  _ = player.advice_for(:drain, 64)
  sketched = Screen(player.app)
  top = player.app.camp.hill.ground.height(64) - 1
  for column in 0..width {
    for level in 0..32 {
      is_changed = sketched.pixel(column, level) != plain.pixel(column, level)
      expect is_changed == (47 <= column <= 64 and level == top)
    }
  }

  expect top_line(sketched.text).contains(" $700 ")
}

test "the first game in README.md runs as it's shown" {
  var player = Player.at_instructions(2)
  expect top_line(player.press("\r")).starts_with("Year 1, spring 1   paused     $700 ")
  warned = player.play_until_paused()
  expect warned.starts_with("Year 1, spring 4   paused     $715 ")
  expect warned.contains("Ahead: low 0.97, moves in 7 days\n")
  expect warned.contains("Paused: the ground will soon move.")
  expect screens.marks(warned) == [(30, '!'), (48, '!')]

  expect player.press("2").contains("[2 Drain]")
  advised = player.press(shift_right.repeat(3) + right.repeat(3))
  expect advised.contains("Column 64\n") and advised.trim_end().ends_with("Low 0.97 → 1.03")
  drained = player.press("\r")
  expect drained.contains("Ahead: low 1.03, holds\n") and top_line(drained).contains(" $465 ")
  expect screens.marks(drained) == []
}

test "any keys can be drawn, and the same keys give the same game" (choices: [u8; 24]) {
  set_time_limit(120s)
  keys = ["H", "L", "h", "l", "j", "k", "\r", "\r", "o", "nnnn", "?", "f", "u"]
  var first = Player(Camp.new(1)), second = Player(Camp.new(1), (200, 60))
  for choice in choices {
    expect first.press(keys[choice % keys.size]).contains("Year 1")
  }

  _ = second.press(choices.map(choice => keys[choice % keys.size]).join(""))
  expect first.app.camp.hill == second.app.camp.hill and first.app.camp.cash == second.app.camp.cash
  expect first.app.camp.readings == second.app.camp.readings
}

test "the same moves give the same six years, slides and all, however they're played and watched" {
  set_time_limit(480s)
  (seed, pace, size) = each((1, Pace.by_hand, (80, 24)), (2, Pace.by_clock, (160, 40)))
  unwatched = samples.snapshots(u32(seed))
  (opening, ending) = (unwatched[0], unwatched[unwatched.size - 1])
  expect ending.tally.wrecks > 0

  var player = Player(Camp.new(u32(seed)), size)
  for move in samples.moves(u32(seed)) {
    player.reach_day(move.day, pace)
    _ = player.use_tool(move.tool, move.column)
    if move.tool == :pole { _ = player.press("o??") }
  }

  player.reach_day(ending.day, pace)
  expect player.app.camp == ending

  // Nothing is left over in a replay.
  _ = player.press("r")
  for move in samples.moves(u32(seed)).filter(move => move.day == 0) {
    _ = player.use_tool(move.tool, move.column)
  }

  expect player.app.camp == opening
}
