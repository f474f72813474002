// The boxes that cover the hill and stop the clock.
import extra/term_ui as ui
import extra/tui { Style }
import ./app { App }
import ./calendar { season_of }
import ./camp { Camp }
import ./legend

const instructions = """
  Your campers keep waking a little farther downhill. Rain takes a week to sink to the red clay, where it pools and weakens the ground's grip. When a slab's weight drives harder than it grips, it creeps, and then it slides.

  Save all you can in six years, as the storms grow. Tents earn more higher up, but nobody pays for a night on the move. Drains and props work at once and wear out in four years. Trees take nearly that long, and then last.

  ← →  or h l    move; with Shift, in strides
  ↑ ↓  or 1-8    choose a tool, which shows what it would do
  Enter          use it
  Space  f  n    play or pause, fast or slow, one day on
  o              overlay: weakest slab, slab at the cursor, none
  u              upkeep: flush drains at 50% silted up, $50 each
  ?  q           this page, quit
  """

const outlook_guide = """
  The "Ahead" line is the outlook: what the next seven days will bring if you use no more tools and leave upkeep as it is. It's never wrong. Its low is the least safety that the weakest slab will read. It's green if the hill holds, amber if it creeps and red if it slides. The charts show those days to the right of today's bar.

  A tool's "Low" is that low without it and with it. A tree's "Grown" is today's safety if every tree had its full roots.

  The game pauses when a day brings the first movement, or the first wreck, into the outlook. Space carries on.
  """

table rank(savings: Int) -> Str {
  0..=2999        => "The Creeping Campsite"
  3000..=5999     => "The Slippery Slope"
  6000..=9999     => "A Slight Incline"
  10_000..=12_999 => "Solid Ground"
  else            => "The Unmoved Mountain"
}

pub fn show(edit app: App) {
  match app.dialog else return {
    :help => help(edit app)
    :legend => key_and_outlook(edit app)
    :quit => confirm_quit(edit app)
    :result => result(edit app)
  }
}

fn help(edit app: App) {
  ui.dialog("help", "The Creeping Campsite", width: :fixed(72), () => {
    ui.text(instructions)
    prompt("Enter goes to the hill. → explains colors, marks and the outlook.")
    answer_help(edit app)
  })
}

fn key_and_outlook(edit app: App) {
  ui.dialog("legend", "Key to the picture, and the outlook", width: :fixed(72), () => {
    for runs in legend.lines(season_of(app.camp.day)) { ui.styled_text(runs, wraps: false) }
    ui.text("\n{outlook_guide}")
    prompt("Enter goes to the hill. ← goes back to the instructions.")
    answer_help(edit app)
  })
}

fn answer_help(edit app: App) {
  if ui.is_pressed(:left) or ui.is_pressed(:char('h')) { app.dialog = :help }
  if ui.is_pressed(:right) or ui.is_pressed(:char('l')) { app.dialog = :legend }
  if is_dismissed() or ui.is_pressed(:char('?')) { app.dialog = none }
  if ui.is_pressed(:char('q')) { request_quit(edit app) }
}

// Games aren't saved, so this asks before one that is under way is thrown away.
pub fn request_quit(edit app: App) {
  claim if (old app).camp.is_under_way() and (old app).dialog != :quit {
    ui.quit never called and app.dialog == :quit
  } else {
    ui.quit called
  }

  if app.camp.is_under_way() and app.dialog != :quit { app.dialog = :quit } else { ui.quit() }
}

fn confirm_quit(edit app: App) {
  ui.dialog("quit", "Leave the campsite?", () => {
    ui.text("This game won't be saved.")
    prompt("q quits, and Enter stays.")
    answer_quit(edit app)
  })
}

// This is for a window that may have no room for a box.
pub fn confirm_quit_in_plain_text(edit app: App) {
  ui.text("Leave the campsite? This game won't be saved.\nq quits, and Enter stays.")
  answer_quit(edit app)
}

fn answer_quit(edit app: App) {
  if ui.is_pressed(:char('q')) { request_quit(edit app) }
  if is_dismissed() { app.dialog = none }
}

fn result(edit app: App) {
  ui.dialog("result", "Six years on hill {app.camp.seed}", width: :fixed(60), () => {
    ui.text(summary(app.camp))
    prompt("r replays it, a tries another, Enter looks, q quits.")
    if is_dismissed() { app.dialog = none }
    if ui.is_pressed(:char('q')) { request_quit(edit app) }
    offer_new_game(edit app)
  })
}

pub fn offer_new_game(edit app: App) {
  if ui.is_pressed(:char('r')) { app.restart(app.camp.seed) }
  if ui.is_pressed(:char('a')) { app.restart(app.camp.seed +% 1) }
}

fn summary(camp: Camp) -> Text {
  """
    The guidebook calls it "{rank(camp.cash)}".

    Savings              ${camp.cash.with_commas()}
    Sound nights' sleep  {camp.tally.sleepers.with_commas()}
    Mornings downhill    {camp.tally.disturbed.with_commas()}
    Tents wrecked        {camp.tally.wrecks}
    """
}

fn prompt(text: Str) { ui.text("\n{text}", style: Style { bold: true }) }

fn is_dismissed() -> Bool {
  ui.is_pressed(:enter) or ui.is_pressed(:escape) or ui.is_pressed(:char(' '))
}
