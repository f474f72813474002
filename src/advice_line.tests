// The advice: its figures, its refusals, its warning of a loss and how it fits its line.
import ./camp { Camp }
import ./ground { Column, width }
import ./players { Player }
import ./samples { has_moved, idle_camp }
import ./screens { Screen, app_for, chart, marks, top_line }
import ./upkeep { warned_with_silted_drain }
import ./works

fn low_on(screen: Str) -> Text {
  (screen.cut_text("Ahead: low ").1 else return "absent").cut(',').0
}

// Buys and clears each of these at column 70.
fn Player.waste(edit self, tools: [Tool]) {
  for tool in tools {
    _ = @use_tool(tool, 70)
    _ = @use_tool(:clear, 70)
  }
}

// Uses the tool and leaves the camp alone for a week. Returns how many days it took to lose what
// was built.
fn days_to_lose(take camp: Camp, tool: Tool, column: Column) -> Int? {
  camp.use_tool(tool, column) catch _ { return none }
  built = camp.hill.works.fixtures.last() else return none
  for days in 1..=7 {
    if camp.is_over() { break }
    camp.pass_day()
    if not camp.hill.works.fixtures.has(works.Fixture { ..built, age_days: days }) { return days }
  }

  none
}

test "the advice tells a drain that would hold the hill from one that wouldn't" {
  var player = Player(Camp.new(2))
  _ = player.press("nnn")
  expect player.advice_for(:drain, 20).ends_with("It slowly silts up.  Low 0.97 → 0.97")
  expect player.advice_for(:drain, 43).ends_with("Low 0.97 → 0.98")
  expect player.advice_for(:drain, 64).ends_with("Low 0.97 → 1.03")
  expect player.advice_for(:prop, 43)
    == "$400: Drive a timber pile. It rots.  Safety 1.37 → 1.45  Low 0.97 → 1.05"

  foretold = player.use_tool(:drain, 64)
  expect foretold.contains("Ahead: low 1.03, holds\n") and marks(foretold) == []
  for _ in 0..7 {
    _ = player.press("n")
    expect not has_moved(player.app.camp)
  }

  later = player.press("")
  expect later.contains("safety 1.03")
  for name in ["Pool", "Risk"] {
    week = chart(name, foretold).to_come
    expect week.char_count() == 7 and chart(name, later).past.ends_with(week)
  }
}

test "a tree's advice gives the safety with every tree grown" {
  var player = Player(Camp.new(2))
  expect player.advice_for(:tree, 70).ends_with("Low 1.21 → 1.21  Grown 1.37 → 1.37")
  expect player.advice_for(:tree, 14).ends_with("Low 1.21 → 1.21  Grown 1.37 → 1.41")
  _ = player.press("\r")
  expect player.advice_for(:tree, 54).ends_with("Grown 1.41 → 1.45")
}

test "only trees are aged for the grown safety, so a prop still counts in full" {
  var player = Player(Camp.new(2))
  _ = player.use_tool(:prop, 43)
  expect player.advice_for(:tree, 70).ends_with("Grown 1.45 → 1.45")
}

test "every tool's advice fits its line, and buying brings the low that it showed" {
  set_time_limit(120s)
  tool = each(Tool.all)
  var bought = 0
  for camp in samples.snapshots(2) {
    for cursor in [21, 44, 60] {
      var player = Player(camp, tool: tool, cursor: cursor)
      said = player.advice_for(tool, cursor)
      expect said.starts_with("${tool.price}: ") != camp.is_over() and not said.contains("…")
      expect said.contains("Low")
        == (not camp.is_over() and camp.hill.refusal(tool, cursor) is none)

      without_tool = low_on(player.press(""))
      with_tool = low_on(player.press("\r"))
      if player.app.camp == camp { continue }
      expect said.contains("Low {without_tool} → {with_tool}")
      bought += 1
    }
  }

  expect bought > 0
}

test "the advice counts a flush that the tool's price would put off, if it can be afforded" {
  var player = warned_with_silted_drain()
  player.waste([:prop, :prop, :prop, :prop, :drain])
  expect top_line(player.press("u")).contains(" $77 ")

  // A tent is out of reach, so its advice supposes that the $77 is still there for the flush.
  expect player.advice_for(:tent, 3) == "$120: You can't afford that yet.  Low 1.02 → 1.02"
  expect player.advice_for(:pole, 3).ends_with("Low 1.02 → 1.02")
  expect player.advice_for(:tree, 3).contains("Low 1.02 → 1.00")
  expect low_on(player.press("\r")) == "1.00"
  expect player.press("n".repeat(7)).contains("safety 1.00")
}

test "figures follow a refusal only if the price is the one reason for it" {
  var player = Player(Camp.new(2))
  _ = player.press("nnn")
  for column in [20, 43] { _ = player.use_tool(:drain, column) }
  expect player.advice_for(:drain, 64) == "$250: You can't afford that yet.  Low 0.98 → 1.04"
  before = copy player.app
  _ = player.press("\r")
  expect player.app == before and before.camp.cash == 215

  expect player.advice_for(:drain, 0) == "$250: You can't afford that yet."
  expect player.advice_for(:drain, 43) == "$250: You can't afford that yet."
  expect player.advice_for(:prop, 43).contains("yet.  Safety 1.37 → 1.45  Low 0.98 → ")
  expect player.advice_for(:tree, 30) == "$40: Something is in the way."

  // What can't be bought isn't sketched in the picture.
  (prop, clear) = (app_for(before.camp, tool: :prop), app_for(before.camp, tool: :clear))
  expect Screen(prop).pixel(43, 10) == Screen(clear).pixel(43, 10)
}

test "the advice says when a slide would take the drain that is on offer, which can still be bought" {
  var player = Player(idle_camp(2, 206))
  expect player.advice_for(:drain, 40).ends_with("Low 0.83 → 0.97  Lost in 7 days")
  expect player.advice_for(:drain, 64).ends_with("Low 0.83 → 1.03")
  _ = player.press("n".repeat(6))
  expect not player.advice_for(:prop, 40).contains("Lost")
  expect player.advice_for(:drain, 64).ends_with("Low 0.83 → 0.86  Lost tomorrow")
  expect player.press("\r").contains("Drain, 0% silted up")
}

test "a tent, a drain or a prop is lost on just the day that its advice gave, or outlasts the week" {
  set_time_limit(120s)
  tool = each(Tool.tent, :drain, :prop)
  var seen = Set<Int?>()

  // Hill 2 slides for days on end, from day 213 and from day 426.
  var camp = Camp.new(2)
  while camp.day < 428 {
    camp.pass_day()
    if camp.day is not 205..=215 | 418..=428 { continue }
    for column in 2 + camp.day % 9..width by 9 {
      said = Screen(app_for(camp, :weakest, tool, column)).text.trim_end()
      days = days_to_lose(camp, tool, column)
      expect said.cut_text("  Lost ").1 == days.map(calendar.in_days)
      seen.add(days)
    }
  }

  // A prop in a slab holds it back for a day at least.
  expect seen.has(none) and seen.has(if tool == :prop { 2 } else { 1 }) and seen.size >= 5
}

test "a tent that can't be afforded has a shorter refusal, to make room for its loss" {
  var player = Player(idle_camp(2, 206))
  player.waste([:prop, :prop, :prop, :drain])
  expect player.app.camp.cash == 61
  expect player.advice_for(:tent, 54)
    == "$120: Can't afford.  Safety 1.14 → 1.12  Low 0.83 → 0.97  Lost in 6 days"
}

test "figures of any likely length crowd out the description or the refusal, and aren't cut off" {
  (tool, safety) = (each(Tool.all), each(1000, 99_000, 9_999_000, 999_999_000))
  refusal: Refusal? = each(none, some(:too_costly))
  change = Change { without_tool: safety, with_tool: 2 * safety }
  effect = Effect {
    hill: Camp.new(2).hill,
    safety: change,
    low: change,
    grown: none,
    lost_in_days: 7,
  }

  var session = ui.Session.new((80, 1))
  frame = session.render((edit provider) => with ui.View = edit provider {
    show(tool, Advice { refusal, effect }, 80)
  })

  (price, figures) = ("${tool.price}:", figures_text(effect))
  expect frame.text().starts_with(price) and frame.text().contains(figures)
  if refusal is none { return }
  wordings =
    [" You can't afford that yet.", " Can't afford.", ""].map(why => "{price}{why}{figures}")
  expect frame.text().trim_end() == wordings.first_where(line => line.char_count() <= 80)
}
