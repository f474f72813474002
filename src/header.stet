// The top line: the date, the clock, the money, the reputation, upkeep and the hill's number.
import extra/term_ui as ui
import extra/tui { Run, Style }
import ./app { App }
import ./calendar
import ./campers

const usual_gap = 2
const narrow_gap = 1

pub fn show(app: App, columns: Int) {
  (items, hill_name) = (status(app), "Hill {app.camp.seed}")

  // A gap follows each item, and another follows the spacer.
  gaps = items.size + 1
  needed = items.sum(item => item.text.char_count()) + hill_name.size + gaps * usual_gap
  ui.row(gap: if needed <= columns { usual_gap } else { narrow_gap }, () => {
    for item in items { ui.label(item.text, style: item.style) }
    ui.spacer()
    ui.label(hill_name, style: Style { dim: true })
  })
}

// The items are padded, so that they keep their places as the game runs.
fn status(app: App) -> List<Run> {
  camp = app.camp
  clock = if not app.is_running() { "paused" } else if app.is_fast { ">>>" } else { ">" }
  cash = "${camp.cash.with_commas()}"
  var items: List<Run> = [
    Run { text: calendar.date(camp.day).pad_end(17), style: Style { bold: true } },
    Run { text: clock.pad_end(6), style: Style { color: :yellow } },
    Run { text: cash.pad_start(7), style: Style { color: :green, bold: true } },
    Run { text: "+${camp.takings}".pad_end(4), style: Style { color: :green } },
    Run { text: "Reputation {stars(camp.reputation)}" },
  ]
  if camp.has_upkeep {
    items.push(Run { text: "Upkeep", style: Style { color: :cyan } })
  }

  items
}

fn stars(reputation: campers.Reputation) -> Text {
  earned = (5 * reputation + campers.max_reputation / 2) / campers.max_reputation
  "★".repeat(earned) + "☆".repeat(5 - earned)
}
