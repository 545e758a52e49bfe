// Types into the built program, and checks what it draws.
//
// Keep this to one short session. Test whole screens with a ui.Session.
import ./built_program { Window }

fn main() {
  var window = Window.open()
  window.wait_for("Field Kitchen Power Plan")
  window.press("gHonda\r2000\r\r2\r")
  window.press("aUrn\r1000\r\r\rp\r")
  window.press("aFridge\r200\r1200\r \rp\r")
  window.wait_for("Honda needs a better order")
  window.press("o3w")
  window.wait_for("[ ] 1. Fridge")
  window.wait_for("Wrote power-checklists.txt")
  window.quit()
}
