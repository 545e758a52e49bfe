// Opens a plan from a named pipe in the built program, PROGRAM. A second read of that would wait
// for ever, so it mustn't be looked at again as a file is.
import exec
import file_details
import io
import net
import settings
import tasks
import extra/tui

const example: [u8] = embed "../examples/camp.json"

fn wait_for(terminal: net.Conn, edit screen: tui.Pane, text: Str) {
  while not screen.frame(0).text().contains(text) {
    output = tasks.limit_waits(10s, () => terminal.next()) catch _ { none }
    _ = screen.push(output else panic("it didn't show {text}, but {screen.frame(0).text()}"))
  }
}

fn main() {
  pipe: Path = "power-plan.json"
  file_details.make_pipe(pipe, 0o600)
  program = settings.program("PROGRAM") else panic("PROGRAM isn't set")
  options = exec.Start {
    input: :terminal,
    output: :terminal,
    rows: 24,
    columns: 80,
    input_permit: exec.any_input(),
  }

  :started(child) = exec.start(program, options) else panic("it didn't start")
  terminal = Exec.stream(child, :input) else panic("it has no terminal")
  io.save_or_print(pipe, add => add(example))
  var screen = tui.Pane.new(80, 24, 0)
  wait_for(terminal, edit screen, "Red Honda")
  terminal.add("3w".bytes)
  wait_for(terminal, edit screen, "Wrote power-checklists.txt")
  terminal.add("q".bytes)

  // Read to the end, since it can't end while the terminal's buffer is full.
  while tasks.limit_waits(10s, () => terminal.next()) is not none {}
  if not exec.wait_for_end(child) is :exited(0) { panic("it didn't end cleanly") }
}
