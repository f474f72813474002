// Lays out the screen. Each of its parts has a module, and the keys are in controls.stet.
import extra/term_ui as ui
import extra/tui { Run, Style }
import ./advice_line
import ./app { App }
import ./calendar
import ./captions
import ./controls
import ./dialogs
import ./ground { Column, width }
import ./header
import ./marks
import ./news
import ./picture { Picture }
import ./report
import ./scene
import ./sprites
import ./tools { Tool }

// The rows that aren't part of the cross section.
const text_rows = 8
const min_levels = 32
const max_levels = 44
const min_rows = text_rows + min_levels / 2

const ghost_percent = 45

// This runs again after every key or timer, so it changes the state only inside a handler.
pub fn show(edit app: App) {
  // Every way out goes through the function that asks first.
  claim never uses ui.quit except [dialogs.request_quit]

  ui.with_size((columns, rows) => {
    if columns < width or rows < min_rows {
      if app.dialog == :quit { return dialogs.confirm_quit_in_plain_text(edit app) }
      if ui.is_pressed(:char('q')) { dialogs.request_quit(edit app) }
      return ui.text("The campsite needs a terminal of at least {width} by {min_rows}. q quits.")
    }

    zoom = if columns >= 2 * width and rows >= text_rows + min_levels { 2 } else { 1 }
    levels = min((rows - text_rows) / zoom * 2, max_levels)
    ui.row(height: :fill, () => {
      ui.spacer()
      ui.column(width: :fixed(width * zoom), () => campsite(edit app, levels, zoom))
      ui.spacer()
    })

    dialogs.show(edit app)
  })
}

fn campsite(edit app: App, levels: Size, zoom: Int) {
  slab = app.slab()
  header.show(app, width * zoom)
  ui.canvas(height: :fixed(levels * zoom / 2), (edit frame) => {
    var canvas =
      scene.paint(app.camp, if app.overlay == :hidden { none } else { slab }, levels, app.beat)
    paint_ghost(edit canvas, app)
    scene.paint_cursor(edit canvas, app.camp.hill.ground, app.cursor)
    canvas.draw(edit frame, zoom)
    items = news.recent(app.camp)
    marks.draw(edit frame, app, items, zoom)
    news.draw(edit frame, items)
    captions.draw(edit frame, app)
  })

  report.show(
    app.camp,
    app.outlook,
    if app.overlay == :at_cursor { "Slab at the cursor" } else { "Weakest slab" },
    slab,
    zoom,
  )
  toolbar(app.tool, app.cursor)
  advice_line.show(app.tool, app.advice, width * zoom)
  controls.handle_keys(edit app)
  controls.run_clock(edit app)
}

// Shows faintly what the tool would build.
fn paint_ghost(edit canvas: Picture, app: App) {
  if app.advice.refusal is not none { return }
  trial = app.advice.effect else return
  fixture = trial.hill.works.fixtures.last() else return
  if app.camp.hill.works.fixtures.has(fixture) { return }
  var finished = copy canvas
  sprites.paint(edit finished, trial.hill, fixture, calendar.season_of(app.camp.day), app.beat)
  canvas.blend(finished, ghost_percent)
}

fn toolbar(chosen: Tool, cursor: Column) {
  choices = Tool.all.map(tool => {
    label = "{controls.tool_key(tool)} {tool.title}"
    if tool == chosen {
      Run { text: "[{label}]", style: Style { reverse: true } }
    } else {
      Run { text: " {label} " }
    }
  })

  place = Run { text: "  Column {cursor}", style: Style { color: scene.cursor_color.color() } }
  ui.styled_text(choices + [place], wraps: false)
}
