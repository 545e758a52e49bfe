// The dialog that proposes where to plug every appliance.
import extra/term_ui as ui
import ./app { App }
import ./widgets { finding_rows, muted }

pub fn show(edit app: App) {
  :rewire(offer) = app.dialog else return
  has_changes = offer.answer.outcome is :found(rewiring) and rewiring.has_changes()
  var is_done = false, is_canceled = false
  ui.dialog("rewire", "Rewire", width: :fixed(76), height: :at_most(20), () => {
    ui.with_size(height: :fit, (width, _) => {
      rows = finding_rows(offer.findings, width)
      ui.scroll_list(
        "proposal",
        rows.size,
        height: :fit,
        at => ui.label(rows[at].text, style: rows[at].style),
      )
    })

    keys = if has_changes { "Enter take it   Esc cancel" } else { "Enter or Esc close" }
    ui.text("{keys}   ↑↓ scroll", style: muted)
    is_done = ui.is_pressed(:enter)
    is_canceled = ui.is_pressed(:escape)
  })

  if is_canceled { app.dialog = :closed }
  if is_done { app.take_rewiring() }
}
