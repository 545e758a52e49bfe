// Runs the built program, PROGRAM, on a terminal of its own, for the scripts in this folder.
import exec
import net
import settings
import tasks
import extra/tui

const columns = 80
const rows = 24
const max_wait = 10s

// `screen` is a terminal emulator, on which the program's output is played.
pub type Window { child: exec.Child, terminal: net.ConnId, screen: tui.Pane }

pub fn Window.open() -> Window {
  program = settings.program("PROGRAM") else panic("PROGRAM isn't set")
  options = exec.Start {
    input: :terminal,
    output: :terminal,
    rows,
    columns,
    input_permit: exec.any_input(),
  }

  :started(child) = exec.start(program, options) else panic("it didn't start")
  terminal = Exec.stream(child, :input) else panic("it has no terminal")
  Window { child, terminal, screen: tui.Pane.new(columns, rows, 0) }
}

pub fn Window.press(self, keys: Str) { @terminal.add(keys.bytes) }

pub fn Window.wait_for(edit self, text: Str) {
  while not @screen.frame(0).text().contains(text) {
    output = tasks.limit_waits(max_wait, () => @terminal.next()) catch _ { none }
    _ = @screen.push(output else panic("it didn't show {text}, but {@screen.frame(0).text()}"))
  }
}

// Presses q, and checks that the program exits with 0.
pub fn Window.quit(self) {
  @press("q")

  // Read to the end, since it can't end while the terminal's buffer is full.
  while tasks.limit_waits(max_wait, () => @terminal.next()) is not none {}
  if not exec.wait_for_end(@child) is :exited(0) { panic("it didn't end cleanly") }
}
