// The frame around every screen, and the keys that work on all of them.
import extra/term_ui as ui
import ./advice { Advice }
import ./app { App }
import ./checklist_view
import ./findings_view
import ./form_view
import ./heading_view
import ./outline_view
import ./plug_view
import ./rewire_view
import ./row_budget
import ./startup_view
import ./warning { Warning }
import ./widgets { tone_style }
import ./wording { Tone }
import ./wrapping { shortened }

// This runs again after every key or timer, so change the state only inside a handler.
pub fn show(edit app: App, warning: Warning? = none) {
  ui.with_size((columns, rows) => {
    footer = Footer.of(app, warning, columns, rows)
    heading_view.show(edit app, columns)
    ui.with_size((_, body_rows) => body(edit app, body_rows))
    labels(footer.advice, :advice)
    labels(footer.notice, :caution)
    keys(edit app)
    ui.column(height: :at_most(footer.max_help_rows), () => ui.key_help())
    labels(footer.warning, :bad)
  })

  form_view.show(edit app)
  plug_view.show(edit app)
  rewire_view.show(edit app)
}

// The messages under the body, each cut to its share of the window, and the key help's share.
data Footer { advice: List<Text>, notice: List<Text>, warning: List<Text>, max_help_rows: Size }

fn Footer.of(app: App, file_warning: Warning?, columns: Size, rows: Size) -> Footer {
  share = row_budget.for_warning_or_advice(rows)
  warning = file_warning.map(given => given.rows(columns, share)) else []
  advice = Advice.of(app).map(given => given.rows(columns, share)) else []
  notice_share = row_budget.for_notice(rows, taken: warning.size + advice.size)
  notice = app.notice.map(given => shortened(given.text, columns, notice_share)) else []
  max_help_rows = row_budget.for_key_help(rows, taken: warning.size + advice.size + notice.size)
  Footer { advice, notice, warning, max_help_rows }
}

fn labels(rows: [Text], tone: Tone) {
  for row in rows { ui.label(row, style: tone_style(tone)) }
}

fn body(edit app: App, rows: Size) {
  match app.screen {
    _ if not app.has_items() => welcome()
    :outline => outline_view.show(edit app)
    :startup => startup_view.show(edit app)
    :checklists => checklist_view.show(edit app)
  }

  if app.shows_findings() { findings_view.show(app, row_budget.for_findings(rows)) }
}

fn keys(edit app: App) {
  if app.shows_findings() { findings_view.keys(edit app) }
  if app.screen is :outline or not app.has_items() { outline_view.keys(edit app) }
  if app.can_undo() and ui.is_pressed(:char('z'), help: "undo") { app.undo() }
  if app.can_redo() and ui.is_pressed(:char('y'), help: "redo") { app.redo() }
  if ui.is_pressed(:char('q'), help: "quit") { ui.quit() }
  expire_notice(edit app)
}

fn expire_notice(edit app: App) {
  is_lasting = app.notice?.is_lasting else return
  ui.intercept_keys(event => {
    // A dialog may be canceled, and may be covering the notice, so its arrows don't count.
    is_arrow = event is :key(:up | :down | :left | :right, _) and app.dialog is :closed
    if is_arrow or not is_lasting { app.notice = none }
    false
  })
}

fn welcome() {
  ui.column(height: :fill, gap: 1, padding: (2, 1), () => {
    ui.text("Field Kitchen Power Plan")
    ui.text("Enter each item from its label: g for a generator, c for a cord, a for an appliance.")
    ui.text("Then select a cord or an appliance, and press p to plug it in.")
  })
}
