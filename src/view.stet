// The frame around every screen, and the keys that work on all of them.
import extra/term_ui as ui
import ./advice { Advice }
import ./app { App }
import ./checklist_view
import ./findings_view
import ./form_view
import ./heading_view
import ./outline_view
import ./plug_view
import ./rewire_view
import ./startup_view
import ./warning { Warning }
import ./widgets { tone_style }
import ./wording { Tone }
import ./wrapping { shortened }

const max_finding_rows = 6

// A table's headings, and the findings' border.
const trim_rows = 3

// Whatever else there is to say, the window keeps its heading, the trim, the selected row, a row of
// findings and a row of key help.
const kept_rows = 2 + trim_rows + 3

// This runs again after every key or timer, so change the state only inside a handler.
pub fn show(edit app: App, warning: Warning? = none) {
  ui.with_size((columns, rows) => {
    // The warning and the advice each get up to a third of the other rows, and the notice what they
    // leave. Two rows each are enough, which is what a window of 14 has.
    spare = rows - kept_rows
    share = max(spare / 3, 2)
    warned = if warning is some(given) { given.rows(columns, share) } else { [] }
    advised = if Advice.of(app) is some(given) { given.rows(columns, share) } else { [] }
    left = spare - warned.size - advised.size
    noticed = if app.notice is some(given) {
      shortened(given.text, columns, max(left, 1))
    } else {
      []
    }

    heading_view.show(edit app, columns)
    ui.with_size((_, body_rows) => body(edit app, body_rows))
    labels(advised, :advice)
    labels(noticed, :caution)
    keys(edit app)
    ui.column(height: :at_most(1 + max(left - noticed.size, 0)), () => ui.key_help())
    labels(warned, :bad)
  })

  form_view.show(edit app)
  plug_view.show(edit app)
  rewire_view.show(edit app)
}

fn labels(rows: [Text], tone: Tone) {
  for row in rows { ui.label(row, style: tone_style(tone)) }
}

fn body(edit app: App, rows: Size) {
  match app.screen {
    _ if not app.has_items() => welcome()
    :outline => outline_view.show(edit app)
    :startup => startup_view.show(edit app)
    :checklists => checklist_view.show(edit app)
  }

  // The findings leave the table at least half of the room.
  if app.shows_findings() {
    findings_view.show(app, ((rows - trim_rows) / 2).clamp(1, max_finding_rows))
  }
}

fn keys(edit app: App) {
  if app.shows_findings() { findings_view.keys(edit app) }
  if app.screen is :outline or not app.has_items() { outline_view.keys(edit app) }
  if app.can_undo() and ui.is_pressed(:char('z'), help: "undo") { app.undo() }
  if app.can_redo() and ui.is_pressed(:char('y'), help: "redo") { app.redo() }
  if ui.is_pressed(:char('q'), help: "quit") { ui.quit() }
  expire_notice(edit app)
}

fn expire_notice(edit app: App) {
  is_lasting = app.notice?.is_lasting else return
  ui.intercept_keys(event => {
    // A dialog may be canceled, and may be covering the notice, so its arrows don't count.
    is_arrow = event is :key(:up | :down | :left | :right, _) and app.dialog is :closed
    if is_arrow or not is_lasting { app.notice = none }
    false
  })
}

fn welcome() {
  ui.column(height: :fill, gap: 1, padding: (2, 1), () => {
    ui.text("Field Kitchen Power Plan")
    ui.text("Enter each item from its label: g for a generator, c for a cord, a for an appliance.")
    ui.text("Then select a cord or an appliance, and press p to plug it in.")
  })
}
