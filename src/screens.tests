// Renders the real view for other tests, and reads its text and its picture back.
import extra/term_ui as ui
import extra/tui { Frame }
import ./app { App, Overlay }
import ./camp { Camp }
import ./ground { Column, Ground, width }
import ./picture { Rgb }
import ./tools { Tool }
import ./view

// Returns the interface as it would be on this camp, with no dialog open.
pub fn app_for(
  take camp: Camp,
  overlay: Overlay = :weakest,
  tool: Tool = :tent,
  cursor: Column = 43,
  beat: Size = 0,
) -> App {
  var app = App.for_camp(camp, tool, cursor)
  (app.overlay, app.beat, app.dialog) = (overlay, beat, none)
  app
}

// `pixels` has a row for each level, from the bottom. A pixel is none where text covers it.
pub type Screen { pub readonly text: Text, pixels: List<List<Rgb?>>, frame: Frame }

const levels = 32

// Uses the smallest terminal that has this zoom.
pub fn Screen.new(take app: App, zoom: Int = 1) -> Screen {
  var session = ui.Session.new((width * zoom, 8 + levels * zoom / 2))
  frame = session.render((edit provider) => with ui.View = edit provider { view.show(edit app) })
  Screen { text: frame.text(), pixels: read_picture(frame, zoom), frame }
}

pub fn Screen.pixel(self, column: Int, level: Int) -> Rgb? {
  try (try @pixels.get(level)).get(column)
}

// Expects no text to cover any cell of soil.
pub fn Screen.check_soil_shows(self, ground: Ground) {
  for column, stack in ground.stacks {
    for level in stack.rock..stack.height() { expect @pixel(column, level) is not none }
  }
}

// Returns the style of each character in the first line that has this label, from the label on.
pub fn Screen.styles_from(self, label: Str) -> List<tui.Style> {
  lines = @text.lines()
  row = lines.find_where(line => line.contains(label)) else panic("the screen has no {label}")
  styles = @frame.runs()[row].flat_map(run => List.filled(run.text.char_count(), run.style))
  copy styles[lines[row].cut_text(label).0.char_count()..]
}

// The picture starts below the header.
fn read_picture(frame: Frame, zoom: Int) -> List<List<Rgb?>> {
  var half_rows = List<List<Rgb?>>()
  for runs in frame.runs()[1..1 + levels * zoom / 2] {
    cells = runs.flat_map(run => run.text.char_list().map(glyph => halves(glyph, run.style)))
    half_rows.push(List.filled_by(width, column => cells[column * zoom].0))
    half_rows.push(List.filled_by(width, column => cells[column * zoom].1))
  }

  List.filled_by(levels, level => half_rows[(levels - 1 - level) * zoom])
}

// Returns the colors of a character's upper and lower half.
fn halves(glyph: Char, style: tui.Style) -> (Rgb?, Rgb?) {
  (ink, paper) = (to_rgb(style.color), to_rgb(style.background))
  match glyph {
    ' ' => (paper, paper)
    '▀' => (ink, paper)
    '▄' => (paper, ink)
    '█' => (ink, ink)
    else => (none, none)
  }
}

fn to_rgb(color: tui.Color) -> Rgb? {
  if color is :rgb(red, green, blue) { Rgb { red, green, blue } } else { none }
}

// The largest difference in any one channel.
pub fn distance(a: Rgb, b: Rgb) -> Int {
  max((Int(a.red) - b.red).abs(), max((Int(a.green) - b.green).abs(), (Int(a.blue) - b.blue).abs()))
}

pub fn top_line(screen: Str) -> Text { screen.cut('\n').0 }

pub data Chart { past: Text, to_come: Text }

pub fn chart(name: Str, screen: Str) -> Chart {
  line = (screen.cut_text(" {name} ").1 else panic("there's no {name} chart")).cut('\n').0
  (past, some(to_come)) = line.cut_text("│") else panic("a chart has a bar for today")
  Chart { past, to_come }
}

// Returns the marks in the picture, by their column on the screen. A news item may end in "!" too.
pub fn marks(screen: Str) -> List<(Int, Char)> {
  var found = List<(Int, Char)>()
  for line in screen.replace("e!", "e.").lines() {
    for column, glyph in line.char_list() {
      if glyph is '!' | 'X' { found.push((column, glyph)) }
    }
  }

  found.sorted_by(mark => mark.0)
}
