// The frame around every screen, and the keys that work on all of them.
import extra/term_ui as ui
import extra/tui { Run }
import ./app { App, Screen }
import ./checklist_view
import ./form { Form }
import ./form_view
import ./outline_view
import ./plug_view
import ./review { Finding, Review, Tone }
import ./rewire_view
import ./startup_view
import ./widgets { finding_row, finding_rows, tone_mark, tone_style, verdict_words }

const max_finding_rows = 6

// This runs again after every key or timer, so change the state only inside a handler.
pub fn show(edit app: App) {
  ui.row(() => {
    screen_tabs(edit app)
    summary(app)
  })

  ui.separator()
  match app.screen {
    _ if not app.has_items() => welcome()
    :outline => outline_view.show(edit app)
    :startup => startup_view.show(edit app)
    :checklists => checklist_view.show(edit app)
  }

  if app.has_items() and app.screen is not :checklists {
    findings(edit app)
    if ui.is_pressed(:char('r'), help: "rewire") { app.propose_rewiring() }
  }

  if app.screen is :outline or not app.has_items() { item_keys(edit app) }
  if app.can_undo() and ui.is_pressed(:char('z'), help: "undo") { app.undo() }
  if app.can_redo() and ui.is_pressed(:char('y'), help: "redo") { app.redo() }
  if ui.is_pressed(:char('q'), help: "quit") { ui.quit() }
  notice(edit app)
  ui.key_help()
  form_view.show(edit app)
  plug_view.show(edit app)
  rewire_view.show(edit app)
}

fn screen_tabs(edit app: App) {
  var tab = Size(Int(app.screen))
  ui.tabs("screens", Screen.all.map(screen => screen.title), edit tab, takes_focus: false)
  for at, digit in "123".char_list() {
    if ui.is_pressed(:char(digit)) { tab = at }
  }

  app.screen = Screen.all[tab]
}

fn item_keys(edit app: App) {
  if ui.is_pressed(:char('g'), help: "generator") {
    app.dialog = :form(Form { subject: :generator })
  }

  if ui.is_pressed(:char('c'), help: "cord") { app.dialog = :form(Form { subject: :cord }) }
  if ui.is_pressed(:char('a'), help: "appliance") {
    app.dialog = :form(Form { subject: :appliance })
  }

  if not app.has_items() { return }
  if ui.is_pressed(:char('e'), help: "edit") or ui.is_pressed(:enter) { app.open_selected() }
  if app.plan.rows[app.selected].item.kind is not :generator(_) {
    if ui.is_pressed(:char('p'), help: "plug in") { app.choose_outlet() }
    if ui.is_pressed(:char('u'), help: "unplug") { app.unplug_selected() }
  }

  if ui.is_pressed(:char('x'), help: "delete") or ui.is_pressed(:delete) { app.remove_selected() }
  if app.plan.rows.get(app.selected)?.item.kind is some(:appliance(appliance))
      and ui.is_pressed(:char('l'), help: if appliance.is_locked { "unlock" } else { "lock" }) {
    app.toggle_lock()
  }
}

fn notice(edit app: App) {
  shown = copy app.notice else return
  ui.text(shown.text, style: tone_style(:caution))
  ui.intercept_keys(event => {
    // A dialog may be canceled, and may be covering the notice, so its arrows don't count.
    is_arrow = event is :key(:up | :down | :left | :right, _) and app.dialog is :closed
    if is_arrow or not shown.is_lasting { app.notice = none }
    false
  })
}

fn welcome() {
  ui.column(height: :fill, gap: 1, padding: (2, 1), () => {
    ui.text("Field Kitchen Power Plan")
    ui.text("Enter each item from its label: g for a generator, c for a cord, a for an appliance.")
    ui.text("Then select a cord or an appliance, and press p to plug it in.")
  })
}

// One line on the whole plan, since most of it may be out of sight.
fn summary(app: App) {
  reviews = app.reviews.value
  failing = reviews.count(reviewed => reviewed.verdict is not :passes)
  stranded = app.plan.unpowered_appliances().size
  var runs = List<Run>()
  if failing > 0 {
    runs.push(badge(:bad, "{failing.with_noun("generator fails", "generators fail")}"))
  } else if not reviews.is_empty() {
    runs.push(badge(:good, "{reviews.size.with_noun("generator passes", "generators pass")}"))
  }

  if stranded > 0 { runs.push(badge(:caution, "{stranded} without power")) }
  ui.styled_text(runs, wraps: false, align: :right, width: :fill)
}

fn badge(tone: Tone, text: Str) -> Run {
  Run { text: "  {tone_mark(tone)} {text}", style: tone_style(tone) }
}

// Says how things stand with the selected item's generator.
fn findings(edit app: App) {
  at = app.subject()
  reviewed = app.review_at(at) else return ui.panel(app.plan.name(at), () => {
    finding_row(Finding { tone: :caution, text: "It isn't connected to a generator." })
    if app.plan.rows[at].item.kind is :appliance(appliance) {
      text = if appliance.is_locked {
        "It's locked, so r leaves it as it is."
      } else {
        "Press r to rewire, and look for an outlet."
      }

      finding_row(Finding { tone: :advice, text })
    }
  })

  (tone, words) = verdict_words(reviewed.verdict)
  title = "{app.plan.name(reviewed.generator())} {words}"
  ui.panel(title, height: :fit, border_style: tone_style(tone), () => {
    paged(reviewed.findings(app.plan.value))
  })

  if is_advice_taken(reviewed) { app.follow_advice(at) }
}

// Shows the rows that fit. If there are more, m goes through them and then back to the top.
fn paged(found: [Finding]) {
  ui.with_size(height: :fit, (width, _) => {
    rows = finding_rows(found, width)
    height: ui.Length = :at_most(max_finding_rows)
    ui.scroll_list("findings", rows.size, takes_focus: false, height: height, at => {
      ui.label(rows[at].text, style: rows[at].style)
    })

    // New advice is read from its start.
    if ui.has_changed("advice", found.map(finding => finding.text).join("\n")) {
      ui.scroll_to("findings", 0)
    }

    (first, past) = ui.visible_items("findings")
    if past - first < rows.size and ui.is_pressed(:char('m'), help: "more") {
      ui.scroll_to("findings", if past < rows.size { past } else { 0 })
    }
  })
}

// Unplugging has a key of its own, so that nobody does it when they meant to change the order.
fn is_advice_taken(reviewed: Review) -> Bool {
  (key, action) = match reviewed.verdict {
    :overloaded(proposal) => {
      essential = proposal.essential.size
      total = proposal.optional.size + essential
      ('s', "unplug {total} ({essential} essential), and put the rest in the best order")
    }
    :locked_in(_) => {
      ui.text("Press r to rewire what isn't locked.", style: tone_style(:advice))
      return false
    }
    :passes | :wrong_order if reviewed.offer is none => return false
    :passes | :wrong_order => ('o', "take the better order")
  }

  other = if reviewed.verdict is :overloaded(_) { " Or r to rewire." } else { "" }
  ui.text("Press {key} to {action}.{other}", style: tone_style(:advice))
  ui.is_pressed(:char(key))
}
