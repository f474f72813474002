// What the screen shows, and what each key does.
import extra/term_ui as ui
import extra/tui { Frame, Run, Style }
import ./advice { Advice, Change, Effect }
import ./app { App }
import ./calendar
import ./camp { Camp, News }
import ./campers
import ./dialogs
import ./ground { Column, Ground, width }
import ./outlook { Danger }
import ./picture { Picture, Rgb, rgb }
import ./report { safety_or_none }
import ./scene
import ./sprites
import ./tools { Refusal, Tool, short_purpose }
import ./works { tent_reach }

// The rows that aren't part of the cross section.
const text_rows = 8
const min_levels = 32
const max_levels = 44
const min_rows = text_rows + min_levels / 2

// What the top line needs ahead of the hill's name, with "Upkeep" and its usual gaps.
const full_header_columns = 70

const key_summary = [
  "←→ move  ↑↓ tool",
  "Enter use  Space play",
  "n day  f fast  o overlay",
  "u upkeep  ? help",
]

const ghost_percent = 45
const stride = 6
const beat_length = 100ms
const news_rows = 3
const news_days = 6

// This runs again after every key or timer, so it changes the state only inside a handler.
pub fn show(edit app: App) {
  // Every way out goes through the function that asks first.
  claim never uses ui.quit except [dialogs.request_quit]

  ui.with_size((columns, rows) => {
    if columns < width or rows < min_rows {
      if app.dialog == :quit { return dialogs.confirm_quit_in_plain_text(edit app) }
      if ui.is_pressed(:char('q')) { dialogs.request_quit(edit app) }
      return ui.text("The campsite needs a terminal of at least {width} by {min_rows}. q quits.")
    }

    zoom = if columns >= 2 * width and rows >= text_rows + min_levels { 2 } else { 1 }
    levels = min((rows - text_rows) / zoom * 2, max_levels)
    ui.row(height: :fill, () => {
      ui.spacer()
      ui.column(width: :fixed(width * zoom), () => campsite(edit app, levels, zoom))
      ui.spacer()
    })

    dialogs.show(edit app)
  })
}

fn campsite(edit app: App, levels: Size, zoom: Int) {
  slab = app.slab()
  header(app, width * zoom)
  ui.canvas(height: :fixed(levels * zoom / 2), (edit frame) => {
    var canvas =
      scene.paint(app.camp, if app.overlay == :hidden { none } else { slab }, levels, app.beat)
    paint_ghost(edit canvas, app)
    scene.paint_cursor(edit canvas, app.camp.hill.ground, app.cursor)
    canvas.draw(edit frame, zoom)
    news = recent_news(app.camp)
    draw_marks(edit frame, app, news, zoom)
    draw_news(edit frame, news)
    draw_captions(edit frame, app)
  })

  report.show(
    app.camp,
    app.outlook,
    if app.overlay == :at_cursor { "Slab at the cursor" } else { "Weakest slab" },
    slab,
    zoom,
  )
  toolbar(app.tool, app.cursor)
  advice_line(app.tool, app.advice, width * zoom)
  handle_keys(edit app)
  run_clock(edit app)
}

// Shows faintly what the tool would build.
fn paint_ghost(edit canvas: Picture, app: App) {
  if app.advice.refusal is not none { return }
  trial = app.advice.effect else return
  fixture = trial.hill.works.fixtures.last() else return
  if app.camp.hill.works.fixtures.has(fixture) { return }
  var finished = copy canvas
  sprites.paint(edit finished, trial.hill, fixture, calendar.season_of(app.camp.day), app.beat)
  canvas.blend(finished, ghost_percent)
}

fn handle_keys(edit app: App) {
  if ui.is_pressed(:left) or ui.is_pressed(:char('h')) { app.move_cursor(-1) }
  if ui.is_pressed(:right) or ui.is_pressed(:char('l')) { app.move_cursor(1) }
  if ui.is_pressed(:left, mods: :shift) or ui.is_pressed(:char('H')) { app.move_cursor(-stride) }
  if ui.is_pressed(:right, mods: :shift) or ui.is_pressed(:char('L')) { app.move_cursor(stride) }
  if ui.is_pressed(:char('o')) { app.next_overlay() }
  if ui.is_pressed(:up) or ui.is_pressed(:char('k')) { app.cycle_tool(-1) }
  if ui.is_pressed(:down) or ui.is_pressed(:char('j')) { app.cycle_tool(1) }
  if ui.is_pressed(:enter) { app.use_tool() }
  if ui.is_pressed(:char('u')) { app.switch_upkeep() }
  if ui.is_pressed(:char('?')) { app.dialog = :help }
  if ui.is_pressed(:char('q')) { dialogs.request_quit(edit app) }
  if app.camp.is_over() { dialogs.offer_new_game(edit app) }
  for tool in Tool.all {
    if ui.is_pressed(:char(tool_key(tool))) { app.choose_tool(tool) }
  }
}

fn run_clock(edit app: App) {
  if ui.is_pressed(:char(' ')) { app.play_or_pause() }
  if ui.is_pressed(:char('f')) { app.is_fast = not app.is_fast }
  if ui.is_pressed(:char('n')) { app.step_one_day() }
  if app.is_running() and ui.every("day", app.day_length()) { app.pass_day() }
  if app.is_running() and ui.every("beat", beat_length) { app.beat += 1 }
}

fn header(app: App, columns: Int) {
  clock = if not app.is_running() { "paused" } else if app.is_fast { ">>>" } else { ">" }
  hill_name = "Hill {app.camp.seed}"
  is_crowded = app.camp.has_upkeep and full_header_columns + hill_name.size > columns
  ui.row(gap: if is_crowded { 1 } else { 2 }, () => {
    ui.label(calendar.date(app.camp.day).pad_end(17), style: Style { bold: true })
    ui.label(clock.pad_end(6), style: Style { color: :yellow })
    ui.label("${app.camp.cash.with_commas()}".pad_start(7), style: Style {
      color: :green,
      bold: true,
    })

    ui.label("+${app.camp.takings}".pad_end(4), style: Style { color: :green })
    ui.label("Reputation {stars(app.camp.reputation)}")
    if app.camp.has_upkeep { ui.label("Upkeep", style: Style { color: :cyan }) }
    ui.spacer()
    ui.label(hill_name, style: Style { dim: true })
  })
}

fn stars(reputation: campers.Reputation) -> Text {
  earned = (5 * reputation + campers.max_reputation / 2) / campers.max_reputation
  "★".repeat(earned) + "☆".repeat(5 - earned)
}

fn tool_key(tool: Tool) -> Char { Char(u8('1' + Int(tool))) }

fn toolbar(chosen: Tool, cursor: Column) {
  choices = Tool.all.map(tool => {
    label = "{tool_key(tool)} {tool.title}"
    if tool == chosen {
      Run { text: "[{label}]", style: Style { reverse: true } }
    } else {
      Run { text: " {label} " }
    }
  })

  place = Run { text: "  Column {cursor}", style: Style { color: scene.cursor_color.color() } }
  ui.styled_text(choices + [place], wraps: false)
}

// Says what the tool would do at the cursor, or why it can't be used there. The words give way to
// the figures.
fn advice_line(tool: Tool, advice: Advice, columns: Int) {
  style = if advice.refusal is none { Style {} } else { Style { color: :yellow } }
  wordings: List<Str> = match advice.refusal {
    none => [tool.purpose, short_purpose(tool)]
    some(:game_over) => return ui.label(Refusal.game_over.message, style: style)
    some(:too_costly) => [Refusal.too_costly.message, "Can't afford."]
    some(refusal) => [refusal.message]
  }

  (price, figures) = ("${tool.price}", advice.effect.map(figures_text) else "")
  texts = wordings.map(words => "{price}: {words}{figures}")
  fitting = texts.first_where(text => text.char_count() <= columns)
  ui.label(fitting else "{price}:{figures}", style: style)
}

fn figures_text(effect: Effect) -> Text {
  var text = ""
  if (effect.safety.without_tool, effect.safety.with_tool) is (some(now), some(then))
      and report.safety_text(now) != report.safety_text(then) {
    text.add(change_text("Safety", effect.safety))
  }

  text.add(change_text("Low", effect.low))
  if effect.grown is some(grown) { text.add(change_text("Grown", grown)) }
  if effect.lost_in_days is some(days) { text.add("  Lost {calendar.in_days(days)}") }
  text
}

fn change_text(name: Str, change: Change) -> Text {
  "  {name} {safety_or_none(change.without_tool)} → {safety_or_none(change.with_tool)}"
}

fn recent_news(camp: Camp) -> List<News> {
  camp.news.last_items(news_rows).filter(item => camp.day - item.day < news_days)
}

// The news goes in the sky, which is empty above the foot of the hill.
fn draw_news(edit frame: Frame, news: [News]) {
  for row, item in news {
    background = if item.is_alarming { rgb(0xa82020) } else { rgb(0x20242c) }
    frame.put(news_start(item, frame), row, " {item.text} ", caption_style(background))
  }
}

fn news_start(item: News, frame: Frame) -> Int { frame.columns - item.text.char_count() - 2 }

// A mark goes just above its tent. On raised ground it drops below the news, but never into the
// soil.
fn draw_marks(edit frame: Frame, app: App, news: [News], zoom: Int) {
  for tent in app.camp.hill.works.tent_columns() {
    (danger, _) = app.outlook.danger_to(tent) else continue
    (mark, floor) = (scene.mark(danger), app.camp.hill.ground.height(tent))
    var row = max(row_above(floor + tent_reach, frame, zoom), 0)
    while news.get(row) is some(item) and news_start(item, frame) <= tent * zoom { row += 1 }

    lowest = row_above(floor - 1, frame, zoom)
    frame.put(tent * zoom, min(row, lowest), mark.text.repeat(zoom), mark.style)
  }
}

// Returns the lowest row of the picture that is wholly above this level.
fn row_above(level: Int, frame: Frame, zoom: Int) -> Int {
  frame.rows - 1 - ((level + 1) * zoom).ceil_div(2)
}

// These go on the bedrock, which narrows toward the top. From the bottom up, its rows have room for
// 62, 48, 40, 32, 26, 21 and 16 characters on any hill.
fn draw_captions(edit frame: Frame, app: App) {
  (bottom, style) = (frame.rows - 1, caption_style(scene.rock_color))
  for row, keys in key_summary {
    frame.put(1, bottom - 6 + row, keys, Style { ..style, dim: true })
  }

  if app.warning is some(danger) {
    frame.put(1, bottom - 2, " Paused: {pause_reason(danger)} ", scene.mark(danger).style)
  }

  frame.put(1, bottom - 1, soil_count(app.camp.hill.ground), style)
  if description(app) is some(text) { frame.put(1, bottom, text, style) }
}

table pause_reason(danger: Danger) -> Str {
  :movement => "the ground will soon move."
  :wreck    => "a tent will soon be wrecked."
}

fn description(app: App) -> Text? {
  works = app.camp.hill.works
  fixture = works.fixtures[try works.find(app.cursor)]
  if fixture.kind is not :tent { return fixture.description() }
  status = tent_status(app.camp, fixture.column)
  match app.outlook.danger_to(fixture.column) else return status {
    (:movement, days) => "{status}, moves {calendar.in_days(days)}"
    (:wreck, days) => "{status}, wrecked {calendar.in_days(days)}"
  }
}

fn tent_status(camp: Camp, column: Column) -> Text {
  tent = "Tent, ${campers.nightly_rent(camp.hill, column)} a night"
  if camp.parties().first_where(party => party.column == column) is some(party) {
    return "{tent}: the {party.family}"
  }

  if campers.is_waterlogged(camp.hill, column) { "{tent}: waterlogged" } else { "{tent}: vacant" }
}

fn soil_count(ground: Ground) -> Text {
  (in_hill, carted) = (ground.cells_in_hill(), ground.carted.size)
  "Soil cells: {in_hill} here + {carted} carted away = {in_hill + carted}"
}

fn caption_style(background: Rgb) -> Style {
  Style { color: rgb(0xe4e4e4).color(), background: background.color() }
}
