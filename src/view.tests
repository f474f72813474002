import ./camp { Camp }
import ./players { Player, right, shift_right }
import ./samples { has_moved, idle_camp, pass_days }
import ./upkeep { warned_with_silted_drain }
import ./screens { Screen, app_for, chart, marks, top_line }
import ./works

test "the hill fills the width of a standard terminal, and of one twice as large" {
  (columns, rows, last_row) = each((80, 24, 16), (160, 40, 32))
  var player = Player(Camp.new(1), (columns, rows))
  bedrock = copy player.press("").lines()[last_row]
  expect bedrock.char_count() == columns and bedrock.starts_with("█") and not bedrock.ends_with(" ")
}

test "choosing Drain sketches its pipe in the picture, and costs nothing" {
  var player = Player(Camp.new(2))
  _ = player.advice_for(:clear, 64)
  plain = Screen(player.app)
  _ = player.advice_for(:drain, 64)
  sketched = Screen(player.app)
  top = player.app.camp.hill.ground.height(64) - 1
  for column in 0..width {
    for level in 0..32 {
      is_changed = sketched.pixel(column, level) != plain.pixel(column, level)
      expect is_changed == (47 <= column <= 64 and level == top)
    }
  }

  expect top_line(sketched.text).contains(" $700 ")
}

test "the first game in README.md runs as it's shown" {
  var player = Player.at_instructions(2)
  expect top_line(player.press("\r")).starts_with("Year 1, spring 1   paused     $700 ")
  warned = player.play_until_paused()
  expect warned.starts_with("Year 1, spring 4   paused     $715 ")
  expect warned.contains("Ahead: low 0.97, moves in 7 days\n")
  expect warned.contains("Paused: the ground will soon move.")
  expect marks(warned) == [(30, '!'), (48, '!')]

  expect player.press("2").contains("[2 Drain]")
  advised = player.press(shift_right.repeat(3) + right.repeat(3))
  expect advised.contains("Column 64\n") and advised.trim_end().ends_with("Low 0.97 → 1.03")
  drained = player.press("\r")
  expect drained.contains("Ahead: low 1.03, holds\n") and top_line(drained).contains(" $465 ")
  expect marks(drained) == []
}

test "any keys can be drawn, and the same keys give the same game" (choices: [u8; 24]) {
  set_time_limit(120s)
  keys = ["H", "L", "h", "l", "j", "k", "\r", "\r", "o", "nnnn", "?", "f", "u"]
  var first = Player(Camp.new(1)), second = Player(Camp.new(1), (200, 60))
  for choice in choices {
    expect first.press(keys[choice % keys.size]).contains("Year 1")
  }

  _ = second.press(choices.map(choice => keys[choice % keys.size]).join(""))
  expect first.app.camp.hill == second.app.camp.hill and first.app.camp.cash == second.app.camp.cash
  expect first.app.camp.readings == second.app.camp.readings
}

type Pace = by_hand | by_clock

fn Player.reach_day(edit self, day: Size, pace: Pace) {
  if pace == :by_hand { _ = @press("n".repeat(day - @app.camp.day)) }
  for _ in @app.camp.day..day {
    if @app.is_paused { _ = @press(" ") }
    @session.advance(@app.day_length())
    _ = @press("")
  }

  expect @app.camp.day == day
}

test "the same moves give the same six years, slides and all, however they're played and watched" {
  set_time_limit(480s)
  (seed, pace, size) = each((1, Pace.by_hand, (80, 24)), (2, Pace.by_clock, (160, 40)))
  unwatched = samples.snapshots(u32(seed))
  (opening, ending) = (unwatched[0], unwatched[unwatched.size - 1])
  expect ending.tally.wrecks > 0

  var player = Player(Camp.new(u32(seed)), size)
  for move in samples.moves(u32(seed)) {
    player.reach_day(move.day, pace)
    _ = player.use_tool(move.tool, move.column)
    if move.tool == :pole { _ = player.press("o??") }
  }

  player.reach_day(ending.day, pace)
  expect player.app.camp == ending

  // Nothing is left over in a replay.
  _ = player.press("r")
  for move in samples.moves(u32(seed)).filter(move => move.day == 0) {
    _ = player.use_tool(move.tool, move.column)
  }

  expect player.app.camp == opening
}

test "the advice tells a drain that would hold the hill from one that wouldn't" {
  var player = Player(Camp.new(2))
  _ = player.press("nnn")
  expect player.advice_for(:drain, 20).ends_with("It slowly silts up.  Low 0.97 → 0.97")
  expect player.advice_for(:drain, 43).ends_with("Low 0.97 → 0.98")
  expect player.advice_for(:drain, 64).ends_with("Low 0.97 → 1.03")
  expect player.advice_for(:prop, 43)
    == "$400: Drive a timber pile. It rots.  Safety 1.37 → 1.45  Low 0.97 → 1.05"

  foretold = player.use_tool(:drain, 64)
  expect foretold.contains("Ahead: low 1.03, holds\n") and marks(foretold) == []
  for _ in 0..7 {
    _ = player.press("n")
    expect not has_moved(player.app.camp)
  }

  later = player.press("")
  expect later.contains("safety 1.03")
  for name in ["Pool", "Risk"] {
    week = chart(name, foretold).to_come
    expect week.char_count() == 7 and chart(name, later).past.ends_with(week)
  }
}

test "a tree's advice gives the safety with every tree grown" {
  var player = Player(Camp.new(2))
  expect player.advice_for(:tree, 70).ends_with("Low 1.21 → 1.21  Grown 1.37 → 1.37")
  expect player.advice_for(:tree, 14).ends_with("Low 1.21 → 1.21  Grown 1.37 → 1.41")
  _ = player.press("\r")
  expect player.advice_for(:tree, 54).ends_with("Grown 1.41 → 1.45")
}

test "only trees are aged for the grown safety, so a prop still counts in full" {
  var player = Player(Camp.new(2))
  _ = player.use_tool(:prop, 43)
  expect player.advice_for(:tree, 70).ends_with("Grown 1.45 → 1.45")
}

test "figures follow a refusal only if the price is the one reason for it" {
  var player = Player(Camp.new(2))
  _ = player.press("nnn")
  for column in [20, 43] { _ = player.use_tool(:drain, column) }
  expect player.advice_for(:drain, 64) == "$250: You can't afford that yet.  Low 0.98 → 1.04"
  before = copy player.app
  _ = player.press("\r")
  expect player.app == before and before.camp.cash == 215

  expect player.advice_for(:drain, 0) == "$250: You can't afford that yet."
  expect player.advice_for(:drain, 43) == "$250: You can't afford that yet."
  expect player.advice_for(:prop, 43).contains("yet.  Safety 1.37 → 1.45  Low 0.98 → ")
  expect player.advice_for(:tree, 30) == "$40: Something is in the way."

  // What can't be bought isn't sketched in the picture.
  (prop, clear) = (app_for(before.camp, tool: :prop), app_for(before.camp, tool: :clear))
  expect Screen(prop).pixel(43, 10) == Screen(clear).pixel(43, 10)
}

test "every tool's advice fits its line, and buying brings the low that it showed" {
  set_time_limit(120s)
  tool = each(Tool.all)
  var bought = 0
  for camp in samples.snapshots(2) {
    for cursor in [21, 44, 60] {
      var player = Player(camp, tool: tool, cursor: cursor)
      said = player.advice_for(tool, cursor)
      expect said.starts_with("${tool.price}: ") != camp.is_over() and not said.contains("…")
      expect said.contains("Low")
        == (not camp.is_over() and camp.hill.refusal(tool, cursor) is none)

      without_tool = low_on(player.press(""))
      with_tool = low_on(player.press("\r"))
      if player.app.camp == camp { continue }
      expect said.contains("Low {without_tool} → {with_tool}")
      bought += 1
    }
  }

  expect bought > 0
}

fn low_on(screen: Str) -> Text {
  (screen.cut_text("Ahead: low ").1 else return "absent").cut(',').0
}

test "figures of any likely length crowd out the description or the refusal, and aren't cut off" {
  (tool, safety) = (each(Tool.all), each(1000, 99_000, 9_999_000, 999_999_000))
  refusal: Refusal? = each(none, some(:too_costly))
  change = Change { without_tool: safety, with_tool: 2 * safety }
  effect = Effect {
    hill: Camp.new(2).hill,
    safety: change,
    low: change,
    grown: none,
    lost_in_days: 7,
  }

  var session = ui.Session.new((80, 1))
  frame = session.render((edit provider) => with ui.View = edit provider {
    advice_line(tool, Advice { refusal, effect }, 80)
  })

  (price, figures) = ("${tool.price}:", figures_text(effect))
  expect frame.text().starts_with(price) and frame.text().contains(figures)
  if refusal is none { return }
  wordings =
    [" You can't afford that yet.", " Can't afford.", ""].map(why => "{price}{why}{figures}")
  expect frame.text().trim_end() == wordings.first_where(line => line.char_count() <= 80)
}

test "the advice counts a flush that the tool's price would put off, if it can be afforded" {
  var player = warned_with_silted_drain()
  player.waste([:prop, :prop, :prop, :prop, :drain])
  expect top_line(player.press("u")).contains(" $77 ")

  // A tent is out of reach, so its advice supposes that the $77 is still there for the flush.
  expect player.advice_for(:tent, 3) == "$120: You can't afford that yet.  Low 1.02 → 1.02"
  expect player.advice_for(:pole, 3).ends_with("Low 1.02 → 1.02")
  expect player.advice_for(:tree, 3).contains("Low 1.02 → 1.00")
  expect low_on(player.press("\r")) == "1.00"
  expect player.press("n".repeat(7)).contains("safety 1.00")
}

test "the advice says when a slide would take the drain that is on offer, which can still be bought" {
  var player = Player(idle_camp(2, 206))
  expect player.advice_for(:drain, 40).ends_with("Low 0.83 → 0.97  Lost in 7 days")
  expect player.advice_for(:drain, 64).ends_with("Low 0.83 → 1.03")
  _ = player.press("n".repeat(6))
  expect not player.advice_for(:prop, 40).contains("Lost")
  expect player.advice_for(:drain, 64).ends_with("Low 0.83 → 0.86  Lost tomorrow")
  expect player.press("\r").contains("Drain, 0% silted up")
}

// Buys and clears each of these at column 70.
fn Player.waste(edit self, tools: [Tool]) {
  for tool in tools {
    _ = @use_tool(tool, 70)
    _ = @use_tool(:clear, 70)
  }
}

test "a tent that can't be afforded has a shorter refusal, to make room for its loss" {
  var player = Player(idle_camp(2, 206))
  player.waste([:prop, :prop, :prop, :drain])
  expect player.app.camp.cash == 61
  expect player.advice_for(:tent, 54)
    == "$120: Can't afford.  Safety 1.14 → 1.12  Low 0.83 → 0.97  Lost in 6 days"
}

// Uses the tool and leaves the camp alone for a week. Returns how many days it took to lose what
// was built.
fn days_to_lose(take camp: Camp, tool: Tool, column: Column) -> Int? {
  camp.use_tool(tool, column) catch _ { return none }
  built = camp.hill.works.fixtures.last() else return none
  for days in 1..=7 {
    if camp.is_over() { break }
    camp.pass_day()
    if not camp.hill.works.fixtures.has(works.Fixture { ..built, age_days: days }) { return days }
  }

  none
}

test "a tent, a drain or a prop is lost on just the day that its advice gave, or outlasts the week" {
  set_time_limit(120s)
  tool = each(Tool.tent, :drain, :prop)
  var seen = Set<Int?>()

  // Hill 2 slides for days on end, from day 213 and from day 426.
  var camp = Camp.new(2)
  while camp.day < 428 {
    camp.pass_day()
    if camp.day is not 205..=215 | 418..=428 { continue }
    for column in 2 + camp.day % 9..width by 9 {
      said = Screen(app_for(camp, :weakest, tool, column)).text.trim_end()
      days = days_to_lose(camp, tool, column)
      expect said.cut_text("  Lost ").1 == days.map(calendar.in_days)
      seen.add(days)
    }
  }

  // A prop in a slab holds it back for a day at least.
  expect seen.has(none) and seen.has(if tool == :prop { 2 } else { 1 }) and seen.size >= 5
}
