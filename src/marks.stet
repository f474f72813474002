// Marks the tents that the outlook has at risk.
import extra/tui { Frame }
import ./app { App }
import ./camp { News }
import ./news
import ./scene
import ./works { tent_reach }

// A mark goes just above its tent. On raised ground it drops below the news, but never into the
// soil.
pub fn draw(edit frame: Frame, app: App, shown: [News], zoom: Int) {
  for tent in app.camp.hill.works.tent_columns() {
    (danger, _) = app.outlook.danger_to(tent) else continue
    (mark, floor) = (scene.mark(danger), app.camp.hill.ground.height(tent))
    var row = max(row_above(floor + tent_reach, frame, zoom), 0)
    while shown.get(row) is some(item) and news.first_column(item, frame) <= tent * zoom {
      row += 1
    }

    lowest = row_above(floor - 1, frame, zoom)
    frame.put(tent * zoom, min(row, lowest), mark.text.repeat(zoom), mark.style)
  }
}

// Returns the lowest row of the picture that is wholly above this level.
fn row_above(level: Int, frame: Frame, zoom: Int) -> Int {
  frame.rows - 1 - ((level + 1) * zoom).ceil_div(2)
}
