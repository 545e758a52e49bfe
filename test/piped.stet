// Opens a plan from a named pipe in the built program. A second read of that would wait for ever,
// so it mustn't be looked at again as a file is.
import file_details
import io
import ./built_program { Window }
import ./example { example }

fn main() {
  pipe: Path = "power-plan.json"
  file_details.make_pipe(pipe, 0o600)
  var window = Window.open()
  io.save_or_print(pipe, add => add(example))
  window.wait_for("Red Honda")
  window.press("3w")
  window.wait_for("Wrote power-checklists.txt")
  window.quit()
}
