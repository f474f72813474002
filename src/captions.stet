// The text on the bedrock: the keys, the reason for a pause, the soil and the thing at the cursor.
import extra/tui { Frame, Style }
import ./app { App }
import ./calendar { in_days }
import ./camp { Camp }
import ./campers
import ./ground { Column, Ground }
import ./outlook { Danger, Outlook }
import ./picture { Rgb, rgb }
import ./scene

const key_summary = [
  "←→ move  ↑↓ tool",
  "Enter use  Space play",
  "n day  f fast  o overlay",
  "u upkeep  ? help",
]

// The bedrock narrows toward the top. From the bottom up, its rows have room for 62, 48, 40,
// 32, 26, 21 and 16 characters on any hill.
pub fn draw(edit frame: Frame, app: App) {
  (bottom, style) = (frame.rows - 1, style_on(scene.rock_color))
  for row, keys in key_summary {
    frame.put(1, bottom - 6 + row, keys, Style { ..style, dim: true })
  }

  if app.warning is some(danger) {
    frame.put(1, bottom - 2, " Paused: {pause_reason(danger)} ", scene.mark(danger).style)
  }

  frame.put(1, bottom - 1, soil_count(app.camp.hill.ground), style)
  if description(app) is some(text) { frame.put(1, bottom, text, style) }
}

table pause_reason(danger: Danger) -> Str {
  :movement => "the ground will soon move."
  :wreck    => "a tent will soon be wrecked."
}

fn soil_count(ground: Ground) -> Text {
  (in_hill, carted) = (ground.cells_in_hill(), ground.carted.size)
  "Soil cells: {in_hill} here + {carted} carted away = {in_hill + carted}"
}

// Returns none if there's nothing at the cursor.
fn description(app: App) -> Text? {
  works = app.camp.hill.works
  fixture = works.fixtures[try works.find(app.cursor)]
  var text = fixture.description()
  if fixture.kind is :tent {
    text.add(", {booking(app.camp, fixture.column)}")
    if risk(app.outlook, fixture.column) is some(warning) { text.add(", {warning}") }
  }

  text
}

fn booking(camp: Camp, tent: Column) -> Text {
  rent = "${campers.nightly_rent(camp.hill, tent)} a night"
  if camp.parties().first_where(party => party.column == tent) is some(party) {
    return "{rent}: the {party.family}"
  }

  if campers.is_waterlogged(camp.hill, tent) { "{rent}: waterlogged" } else { "{rent}: vacant" }
}

fn risk(outlook: Outlook, tent: Column) -> Text? {
  match try outlook.danger_to(tent) {
    (:movement, days) => "moves {in_days(days)}"
    (:wreck, days) => "wrecked {in_days(days)}"
  }
}

pub fn style_on(background: Rgb) -> Style {
  Style { color: rgb(0xe4e4e4).color(), background: background.color() }
}
