// The checklists, as they'll be printed.
import extra/term_ui as ui
import ./app { App }
import ./checklist

pub fn show(edit app: App) {
  text = checklist.pages(app.plan.value, app.reviews.value).join("\n\n")
  lines = (if text.is_empty() { "There are no generators yet." } else { text[..] }).lines()
  ui.scroll_list("checklists", lines.size, at => ui.text(lines[at]))
  if ui.is_pressed(:char('w'), help: "write to a file for printing") { app.wants_checklists = true }
}
