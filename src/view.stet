// The frame around every screen, and the keys that work on all of them.
import extra/term_ui as ui
import ./app { App }
import ./checklist_view
import ./form_view
import ./heading_view
import ./outline_view
import ./plug_view
import ./review_report { verdict_words }
import ./rewire_view
import ./startup_view
import ./warning { Warning }
import ./widgets { finding_rows, tone_style }
import ./wording { Finding, Tone }
import ./wrapping { shortened }

const max_finding_rows = 6

// A table's headings, and the findings' border.
const trim_rows = 3

// Whatever else there is to say, the window keeps its heading, the trim, the selected row, a row of
// findings and a row of key help.
const kept_rows = 2 + trim_rows + 3

// This runs again after every key or timer, so change the state only inside a handler.
pub fn show(edit app: App, warning: Warning? = none) {
  ui.with_size((columns, rows) => {
    // The warning and the advice each get up to a third of the other rows, and the notice what they
    // leave. Two rows each are enough, which is what a window of 14 has.
    spare = rows - kept_rows
    share = max(spare / 3, 2)
    warned = if warning is some(given) { given.rows(columns, share) } else { [] }
    advised = if advice(app) is some(given) { given.rows(columns, share) } else { [] }
    left = spare - warned.size - advised.size
    noticed = if app.notice is some(given) {
      shortened(given.text, columns, max(left, 1))
    } else {
      []
    }

    heading_view.show(edit app, columns)
    ui.with_size((_, body_rows) => body(edit app, body_rows))
    labels(advised, :advice)
    labels(noticed, :caution)
    keys(edit app)
    ui.column(height: :at_most(1 + max(left - noticed.size, 0)), () => ui.key_help())
    labels(warned, :bad)
  })

  form_view.show(edit app)
  plug_view.show(edit app)
  rewire_view.show(edit app)
}

fn labels(rows: [Text], tone: Tone) {
  for row in rows { ui.label(row, style: tone_style(tone)) }
}

fn body(edit app: App, rows: Size) {
  match app.screen {
    _ if not app.has_items() => welcome()
    :outline => outline_view.show(edit app)
    :startup => startup_view.show(edit app)
    :checklists => checklist_view.show(edit app)
  }

  // The findings leave the table at least half of the room.
  if has_findings(app) {
    findings(app, ((rows - trim_rows) / 2).clamp(1, max_finding_rows))
  }
}

fn has_findings(app: App) -> Bool { app.has_items() and app.screen is not :checklists }

fn keys(edit app: App) {
  if advice(app)?.key is some(key) and ui.is_pressed(:char(key)) {
    app.follow_advice(app.subject())
  }

  if has_findings(app) and ui.is_pressed(:char('r'), help: "rewire") { app.propose_rewiring() }
  if app.screen is :outline or not app.has_items() { outline_view.keys(edit app) }
  if app.can_undo() and ui.is_pressed(:char('z'), help: "undo") { app.undo() }
  if app.can_redo() and ui.is_pressed(:char('y'), help: "redo") { app.redo() }
  if ui.is_pressed(:char('q'), help: "quit") { ui.quit() }
  expire_notice(edit app)
}

fn expire_notice(edit app: App) {
  is_lasting = app.notice?.is_lasting else return
  ui.intercept_keys(event => {
    // A dialog may be canceled, and may be covering the notice, so its arrows don't count.
    is_arrow = event is :key(:up | :down | :left | :right, _) and app.dialog is :closed
    if is_arrow or not is_lasting { app.notice = none }
    false
  })
}

fn welcome() {
  ui.column(height: :fill, gap: 1, padding: (2, 1), () => {
    ui.text("Field Kitchen Power Plan")
    ui.text("Enter each item from its label: g for a generator, c for a cord, a for an appliance.")
    ui.text("Then select a cord or an appliance, and press p to plug it in.")
  })
}

// Says how things stand with the selected item's generator.
fn findings(app: App, max_rows: Size) {
  at = app.subject()
  reviewed = app.review_at(at) else return ui.panel(app.plan.name(at), height: :fit, () => {
    var found: List<Finding> = [
      Finding { tone: :caution, text: "It isn't connected to a generator." },
    ]
    if app.plan.rows[at].item.kind is :appliance(appliance) {
      text = if appliance.is_locked {
        "It's locked, so r leaves it as it is."
      } else {
        "Press r to rewire, and look for an outlet."
      }

      found.push(Finding { tone: :advice, text })
    }

    paged(found, max_rows)
  })

  (tone, words) = verdict_words(reviewed.verdict)
  title = "{app.plan.name(reviewed.generator())} {words}"
  ui.panel(title, height: :fit, border_style: tone_style(tone), () => {
    paged(review_report.findings(app.plan.value, reviewed), max_rows)
  })
}

// Shows the rows that fit. If there are more, m goes through them and then back to the top.
fn paged(found: [Finding], max_rows: Size) {
  ui.with_size(height: :fit, (width, _) => {
    rows = finding_rows(found, width)
    height: ui.Length = :at_most(max_rows)
    ui.scroll_list("findings", rows.size, takes_focus: false, height: height, at => {
      ui.label(rows[at].text, style: rows[at].style)
    })

    // New advice is read from its start.
    if ui.has_changed("advice", found.map(finding => finding.text).join("\n")) {
      ui.scroll_to("findings", 0)
    }

    (first, past) = ui.visible_items("findings")
    if past - first < rows.size and ui.is_pressed(:char('m'), help: "more") {
      ui.scroll_to("findings", if past < rows.size { past } else { 0 })
    }
  })
}

// What to do about the findings. `key` follows it, and `brief` is for a small window.
data Advice { key: Char?, full: Text, brief: Text }

fn Advice.rows(self, columns: Size, max_rows: Size) -> List<Text> {
  full = wrapping.rows("", @full, columns)
  if full.size <= max_rows { full } else { shortened(@brief, columns, max_rows) }
}

// Unplugging has a key of its own, so that nobody does it when they meant to change the order.
fn advice(app: App) -> Advice? {
  if not has_findings(app) { return none }
  reviewed = try app.review_at(app.subject())
  (key, text): (Char?, Str) = match reviewed.verdict {
    :overloaded(proposal) => {
      essential = proposal.essential.size
      offer = "Press s to unplug {proposal.optional.size + essential} ({essential} essential)"
      return Advice {
        key: 's',
        full: "{offer}, and put the rest in the best order. Or r to rewire.",
        brief: "{offer}. Or r to rewire.",
      }
    }
    :cannot_shed(_) => (none, "Press r to rewire what isn't locked.")
    :passes | :wrong_order if reviewed.offer is none => return none
    :passes | :wrong_order => ('o', "Press o to take the better order.")
  }

  Advice { key, full: text, brief: text }
}
