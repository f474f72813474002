// What each key does on the hill, and the clock. A dialog reads its own keys.
import extra/term_ui as ui
import ./app { App }
import ./dialogs
import ./tools { Tool }

const stride = 6
const beat_length = 100ms

pub fn tool_key(tool: Tool) -> Char { Char(u8('1' + Int(tool))) }

pub fn handle_keys(edit app: App) {
  if ui.is_pressed(:left) or ui.is_pressed(:char('h')) { app.move_cursor(-1) }
  if ui.is_pressed(:right) or ui.is_pressed(:char('l')) { app.move_cursor(1) }
  if ui.is_pressed(:left, mods: :shift) or ui.is_pressed(:char('H')) { app.move_cursor(-stride) }
  if ui.is_pressed(:right, mods: :shift) or ui.is_pressed(:char('L')) { app.move_cursor(stride) }
  if ui.is_pressed(:char('o')) { app.next_overlay() }
  if ui.is_pressed(:up) or ui.is_pressed(:char('k')) { app.cycle_tool(-1) }
  if ui.is_pressed(:down) or ui.is_pressed(:char('j')) { app.cycle_tool(1) }
  if ui.is_pressed(:enter) { app.use_tool() }
  if ui.is_pressed(:char('u')) { app.switch_upkeep() }
  if ui.is_pressed(:char('?')) { app.dialog = :help }
  if ui.is_pressed(:char('q')) { dialogs.request_quit(edit app) }
  if app.camp.is_over() { dialogs.offer_new_game(edit app) }
  for tool in Tool.all {
    if ui.is_pressed(:char(tool_key(tool))) { app.choose_tool(tool) }
  }
}

pub fn run_clock(edit app: App) {
  if ui.is_pressed(:char(' ')) { app.play_or_pause() }
  if ui.is_pressed(:char('f')) { app.is_fast = not app.is_fast }
  if ui.is_pressed(:char('n')) { app.step_one_day() }
  if app.is_running() and ui.every("day", app.day_length()) { app.pass_day() }
  if app.is_running() and ui.every("beat", beat_length) { app.beat += 1 }
}
