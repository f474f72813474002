// Types into the built program, PROGRAM, on a terminal of its own, and checks what it draws.
// It plays one whole game.
import exec
import net
import settings
import tasks
import extra/tui

// Plays the program's next output on `screen`, which is a terminal emulator.
fn read_more(terminal: net.Conn, edit screen: tui.Pane, awaited: Str) {
  output = tasks.limit_waits(60s, () => terminal.next()) catch _ { none }
  _ = screen.push(output else panic("it didn't show {awaited}, but {screen.frame(0).text()}"))
}

fn wait_for(terminal: net.Conn, edit screen: tui.Pane, text: Str) {
  while not screen.frame(0).text().contains(text) { read_more(terminal, edit screen, text) }
}

// Presses Space once on each day that the game is paused, until the screen shows `text`.
fn play_until(terminal: net.Conn, edit screen: tui.Pane, text: Str) {
  var last_pause = ""
  while not screen.frame(0).text().contains(text) {
    shown = screen.frame(0).text()
    if shown.cut_text("paused") is (date, some(_)) and date != last_pause {
      terminal.add(" ".bytes)
      last_pause = date
    }

    read_more(terminal, edit screen, text)
  }
}

fn main() {
  program = settings.program("PROGRAM") else panic("PROGRAM isn't set")
  options = exec.Start {
    input: :terminal,
    output: :terminal,
    rows: 24,
    columns: 80,
    input_permit: exec.any_input(),
  }

  :started(child) = exec.start(program, options) else panic("it didn't start")
  terminal = Exec.stream(child, :input) else panic("it has no terminal")
  var screen = tui.Pane.new(80, 24, 0)
  wait_for(terminal, edit screen, "Enter goes to the hill")
  terminal.add("\rf".bytes)
  play_until(terminal, edit screen, "Year 1, summer")

  // This steps through the rest of the six years. Once they're over, the spare keys do nothing.
  terminal.add("n".repeat(700).bytes)
  wait_for(terminal, edit screen, "The guidebook calls it")
  terminal.add("q".bytes)

  // Read to the end, since it can't end while the terminal's buffer is full.
  while tasks.limit_waits(60s, () => terminal.next()) is not none {}
  if not exec.wait_for_end(child) is :exited(0) { panic("it didn't end cleanly") }
}
