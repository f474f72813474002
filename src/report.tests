// The overlay's slab and figures, the "Ahead" line and the charts, in that order.
import ./app { Overlay }
import ./players { Player }
import ./samples { bare_rock_camp, idle_camp }
import ./screens { Screen, app_for }

// Returns the rest of the first line that has this label.
fn after(label: Str, text: Str) -> Str {
  (text.cut_text(label).1 else panic("the screen has no {label}")).cut('\n').0
}

// Expects the number after a label to be this value, rounded down to a multiple of `step`.
fn check_figure(label: Str, text: Str, value: F64, step: F64) {
  shown = after(label, text).trim().cut(' ').0.trim_chars(ascii_set(",%")).to_float()
  expect shown is some(number) and number <= value + 1e-9 < number + step
}

// Expects a part of a bar to be as long as its share, to the nearest character or so.
fn check_share(bar_text: Str, glyph: Str, kg: Int, full_kg: Int) {
  expect (F64(bar_text.count(glyph)) - 30.0 * F64(kg) / F64(full_kg)).abs() < 1.0
}

fn check_report(text: Str, slab: Slab, slickness: Int) {
  Forces { drive, friction, cohesion, roots, props, water } = slab.forces
  dry_grip = friction + cohesion + roots + props
  grip = dry_grip - water
  figures = [
    ("Drive", drive),
    ("Grip", grip),
    ("\nsoil", friction + cohesion),
    ("-water", water),
    ("+roots", roots),
    ("+props", props),
  ]
  for (label, kg) in figures { check_figure(label, text, F64(kg) / 1000.0, 0.1) }

  check_figure(": safety", text, F64(grip) / F64(drive), 0.01)
  said = after(": safety", text)
  expect said.contains("MOVING") == (drive > grip)
  expect said.contains("holding") == (10 * grip >= 11 * drive)
  if said.contains("Sliding") {
    check_figure("Sliding took", said, F64(slickness), 1.0)
  } else if said.contains("Pooled water took <1%") {
    expect 0 < 100 * water < dry_grip
  } else if said.contains("Pooled water") {
    check_figure("Pooled water took", said, 100.0 * F64(water) / F64(dry_grip), 1.0)
  } else {
    expect slickness < 5 and 20 * water < dry_grip
    expect said.contains(if said.contains("holding") { "nearly dry" } else { "too steep" })
  }

  full = max(drive, dry_grip)
  check_share(after("Drive", text).cut_text("Rain").0, "█", drive, full)
  for (glyph, kg) in [
    ("█", friction + cohesion - water),
    ("▓", roots),
    ("▒", props),
    ("░", water),
  ] {
    check_share(after("Grip", text).cut_text("Pool").0, glyph, kg, full)
  }
}

test "the overlay explains the weakest slab, or the one at the cursor" {
  var player = Player(Camp.new(1))
  weakest = player.app.camp.hill.survey().weakest() else panic("there are slabs")
  screen = player.press("")
  expect screen.contains("Weakest slab: safety {safety_text(weakest.safety())}, holding.")
  expect screen.contains("Drive {weakest.forces.drive / 1000}.")

  expect player.press("oLLLLL").contains("Slab at the cursor: safety")
  expect player.app.slab() is some(slab) and slab.covers(73) and slab != weakest
  expect player.press("H".repeat(13)).contains("Slab at the cursor: none.")
  expect player.app.cursor == 0
}

test "the slab at the cursor is moving anywhere from the moving slab's head to its toe" {
  var player = Player(idle_camp(2, 10))
  _ = player.press("o")
  for (column, verdict) in [
    (21, "safety 0.97, MOVING"),
    (10, "safety 0.97, MOVING"),
    (61, "safety 0.97, MOVING"),
    (66, "safety 1.04, close"),
    (2, "safety 1.20, holding"),
    (0, "none"),
    (78, "none"),
  ] {
    expect player.point_at(column).contains("Slab at the cursor: {verdict}.")
  }
}

test "there's a slab at the cursor on a toe at the foot of the hill" {
  var player = Player(idle_camp(1, 430))
  _ = player.press("o")
  expect player.point_at(74).contains("Slab at the cursor: safety 0.96, MOVING.")
  expect player.point_at(76).contains("Slab at the cursor: safety 1.02, close.")
}

test "the figures, the bars and the reason are those of the overlay's slab, through whole games" {
  set_time_limit(120s)
  var seen = List<Slab>()
  for camp in [1, 2, 3].flat_map(seed => samples.snapshots(u32(seed))) {
    for app in [
      app_for(camp),
      app_for(camp, overlay: :at_cursor),
      app_for(camp, overlay: :at_cursor, cursor: 22),
      app_for(camp, overlay: :at_cursor, cursor: 70),
    ] {
      slab = app.slab() else panic("there's a slab")
      check_report(Screen(app).text, slab, camp.hill.slickness[slab.surface])
      seen.push(slab)
    }
  }

  expect seen.any(slab => slab.forces.roots > 0) and seen.any(slab => slab.forces.props > 0)
  expect seen.any(slab => slab.safety() < 1000) and seen.any(slab => 1000 <= slab.safety() < 1100)
}

test "the outlook has its line in every overlay, in one color each for holding, creeping and sliding" {
  (day, text, color) = each(
    (0, "Ahead: low 1.21, holds\n", rgb(0x7df0b0)),
    (3, "Ahead: low 0.97, moves in 7 days\n", rgb(0xffc020)),
    (213, "Ahead: low 0.90, moves tomorrow, slides tomorrow\n", rgb(0xff4040)),
  )
  camp = idle_camp(2, day)
  for overlay in Overlay.all {
    screen = Screen(app_for(camp, overlay))
    expect screen.text.contains(text) and screen.styles_from("Ahead")[0].color == color.color()
  }
}

test "the low is none where there will be no slab" {
  expect ahead_text(Outlook.new(bare_rock_camp())) == "Ahead: low none, holds"
}

test "the charts show the rain that fell and is to come, and each day's pool and risk" {
  var camp = Camp.new(2), rain = "", pool = "", risk = "", text = ""
  for day in 1..=28 {
    fallen = camp.hill.water.fallen
    camp.pass_day()
    rain.add(spark((camp.hill.water.fallen - fallen) / (80 * 500), 50))
    pool.add(spark(camp.hill.water.columns.sum(each => each.pool / 50) / 80, 2400))
    risk.add(
      spark(1320 - (camp.hill.survey().weakest()?.safety() else panic("there are slabs")), 320)
    )

    if day == 21 {
      (rain, pool, risk) = ("{rain}│", "{pool}│", "{risk}│")
      text = Screen(app_for(camp)).text
    }
  }

  expect after("Rain ", text).trim_end() == rain.trim_end() and not rain.trim_end().ends_with("│")
  expect after("Pool ", text) == pool and after("Risk ", text) == risk
}

test "days to come look different from days past, even with no colors" {
  days = Screen(app_for(idle_camp(2, 30))).styles_from(each("Rain ", "Pool ", "Risk "))
  expect days[5..26].all(style => not style.dim and style.background == :usual)
  expect days[27..34].all(style => style.dim and style.background != :usual)
}

test "at 160 by 40 the bars and the charts use the width" {
  app = app_for(idle_camp(2, 213))
  (small, large) = (Screen(app).text, Screen(app, 2).text)
  expect large.contains("Grip  34.1 t {"█".repeat(57)}{"░".repeat(25)}   Pool ")
  for name in ["Rain ", "Pool ", "Risk "] {
    doubled = after(name, small).char_list().map(day => "{day}{day}").join("")
    expect after(name, large) == doubled.replace("││", "│")
  }
}

test "each day has the same place in all three charts, as they fill up and as the game runs out" {
  set_time_limit(120s)
  zoom = each(1, 2)
  whole_game = idle_camp(2, 671)
  var camp = Camp.new(2)
  for today in 0..=671 {
    if today < 24 or today > 662 {
      var rain = "", pool = "", risk = ""
      for day in today - 20..=min(today + 7, 671) {
        reading = whole_game.readings.get(day - 1)
        bar = if day == today { "│" } else { "" }
        rain.add(rain_bar(camp.weather.rain_mm(day)).text.repeat(zoom) + bar)
        pool.add((reading.map(each => pool_bar(each).text) else " ").repeat(zoom) + bar)
        risk.add((reading.map(each => risk_bar(each).text) else " ").repeat(zoom) + bar)
      }

      text = Screen(app_for(camp), zoom).text
      var starts = Set<Int>()
      for (name, days) in [("Rain ", rain), ("Pool ", pool), ("Risk ", risk)] {
        expect after(name, text) == days.trim_end()
        starts.extend(
          text.lines()
            .filter(row => row.contains(name))
            .map(row => row.cut_text(name).0.char_count())
        )
      }

      expect starts.size == 1
    }

    camp.pass_day()
  }
}

// Returns where today's bar is on the screen, in each chart.
fn today_columns(screen: Str) -> List<Int> {
  rows = screen.lines().filter(line => line.contains("│"))
  rows.map(line => line.cut_text("│").0.char_count())
}

test "today's bar runs straight down the charts in a game's first weeks, in any window" {
  var player = Player(Camp.new(2))
  column = today_columns(player.resize(each((160, 40), (80, 24), (159, 61), (213, 70))))[0]
  for presses in [0, 8, 12, 1] {
    screen = player.press("n".repeat(presses))
    expect today_columns(screen) == [column, column, column]
    if player.app.camp.day != 8 { continue }
    (rain, pool) = (screens.chart("Rain", screen).past, screens.chart("Pool", screen).past)
    expect rain.skip(0, " ") <= pool.skip(0, " ")
  }
}
