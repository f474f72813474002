// Plays the real view by its keys for other tests, with no terminal.
//
// Start a game with `Player(camp)`, as in `Player(Camp.new(2))` or `Player(idle_camp(2, 206))`. Use
// `Player.at_instructions` only if the test is about how the program opens.
import extra/term_ui as ui
import ./app { App }
import ./camp { Camp }
import ./ground { Column }
import ./screens { app_for }
import ./tools { Tool }
import ./view

// What a terminal sends for the arrow keys.
pub const up = "\x1b[A"
pub const down = "\x1b[B"
pub const right = "\x1b[C"
pub const left = "\x1b[D"
pub const shift_right = "\x1b[1;2C"
pub const shift_left = "\x1b[1;2D"

pub data Player { app: App, session: ui.Session }

// The game is paused on this camp, with the instructions closed.
pub fn Player.new(
  take camp: Camp,
  size: (Int, Int) = (80, 24),
  tool: Tool = :tent,
  cursor: Column = 43,
) -> Player {
  Player { app: app_for(camp, tool: tool, cursor: cursor), session: ui.Session.new(size) }
}

// The game is as `--seed` starts it.
pub fn Player.at_instructions(seed: u32, size: (Int, Int) = (80, 24)) -> Player {
  Player { app: App.new(seed), session: ui.Session.new(size) }
}

// Returns the text on the screen after these keys are typed.
pub fn Player.press(edit self, keys: Str) -> Text {
  @session.send_keys(keys)
  @session.render((edit provider) => with ui.View = edit provider { view.show(edit @app) }).text()
}

// Lets time pass, drawing the screen as often as a terminal would.
pub fn Player.wait(edit self, time: Duration) -> Text {
  for _ in 0..time.ms() / 20 {
    @session.advance(20ms)
    _ = @press("")
  }

  @press("")
}

// Presses Space, and returns the screen once the game has paused by itself.
pub fn Player.play_until_paused(edit self) -> Text {
  var screen = @press(" ")
  while @app.is_running() {
    expect not screen.contains("Paused:")
    @session.advance(@app.day_length())
    screen = @press("")
  }

  screen
}

pub fn Player.resize(edit self, size: (Int, Int)) -> Text {
  @session.resize(size)
  @press("")
}

// Walks to the column, in strides as far as they go.
pub fn Player.point_at(edit self, column: Column) -> Text {
  away = column - @app.cursor
  (far, near) = if away < 0 { ("H", "h") } else { ("L", "l") }
  @press(far.repeat(away.abs() / 6) + near.repeat(away.abs() % 6))
}

// Walks to the column, chooses the tool and presses Enter.
pub fn Player.use_tool(edit self, tool: Tool, column: Column) -> Text {
  _ = @point_at(column)
  @press("{key_for(tool)}\r")
}

pub fn Player.buy_drains(edit self, columns: [Column]) {
  for column in columns { _ = @use_tool(:drain, column) }
}

// Walks to the column and chooses the tool. Returns the screen's last line.
pub fn Player.advice_for(edit self, tool: Tool, column: Column) -> Text {
  _ = @point_at(column)
  @press(key_for(tool)).trim_end().cut_last('\n').1 else panic("there are several lines")
}

pub fn key_for(tool: Tool) -> Text { "{Int(tool) + 1}" }

test "a player starts just as one who has closed the instructions does" {
  var launched = Player.at_instructions(2), player = Player(Camp.new(2))
  expect launched.press("\r") == player.press("") and launched.app == player.app
}
