// What the screen shows, and what each key does.
import extra/term_ui as ui
import ./app { App }
import ./ground { width }
import ./scene

// The rows that aren't part of the cross section.
const text_rows = 8
const min_levels = 32
const max_levels = 44
const min_rows = text_rows + min_levels / 2

// This runs again after every key or timer, so it changes the state only inside a handler.
pub fn show(edit app: App) {
  ui.with_size((columns, rows) => {
    if columns < width or rows < min_rows {
      return ui.text("The campsite needs a terminal of at least {width} by {min_rows}. Q quits.")
    }

    zoom = if columns >= 2 * width and rows >= text_rows + min_levels { 2 } else { 1 }
    levels = min((rows - text_rows) / zoom * 2, max_levels)
    ui.row(height: :fill, () => {
      ui.spacer()
      ui.column(width: :fixed(width * zoom), () => campsite(edit app, levels, zoom))
      ui.spacer()
    })
  })

  if ui.is_pressed(:char('q')) { ui.quit() }
}

fn campsite(edit app: App, levels: Size, zoom: Int) {
  ui.label("Hill {app.seed}")
  ui.canvas(height: :fixed(levels * zoom / 2), (edit frame) => {
    scene.paint(app.ground, levels).draw(edit frame, zoom)
  })
}
