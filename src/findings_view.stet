// The panel that says how things stand with the selected item's generator, and the keys that act
// on that.
import extra/term_ui as ui
import ./advice { Advice }
import ./app { App }
import ./item { Item }
import ./review_report { verdict_words }
import ./widgets { finding_rows, tone_style }
import ./wording { Finding }

// `max_rows` leaves out the panel's border.
pub fn show(app: App, max_rows: Size) {
  at = app.subject()
  if app.review_at(at) is some(reviewed) {
    (tone, words) = verdict_words(reviewed.verdict)
    title = "{app.plan.name(reviewed.generator())} {words}"
    ui.panel(title, height: :fit, border_style: tone_style(tone), () => {
      paged(review_report.findings(app.plan.value, reviewed), max_rows)
    })
  } else {
    ui.panel(app.plan.name(at), height: :fit, () => {
      paged(unpowered_findings(app.plan.rows[at].item), max_rows)
    })
  }
}

pub fn keys(edit app: App) {
  if Advice.of(app)?.key is some(key) and ui.is_pressed(:char(key)) {
    app.follow_advice(app.subject())
  }

  if ui.is_pressed(:char('r'), help: "rewire") { app.propose_rewiring() }
}

fn unpowered_findings(item: Item) -> List<Finding> {
  var found: List<Finding> = [
    Finding { tone: :caution, text: "It isn't connected to a generator." },
  ]
  if item.kind is :appliance(appliance) {
    text = if appliance.is_locked {
      "It's locked, so r leaves it as it is."
    } else {
      "Press r to rewire, and look for an outlet."
    }

    found.push(Finding { tone: :advice, text })
  }

  found
}

// Shows the rows that fit. If there are more, m goes through them and then back to the top.
fn paged(found: [Finding], max_rows: Size) {
  ui.with_size(height: :fit, (width, _) => {
    rows = finding_rows(found, width)
    height: ui.Length = :at_most(max_rows)
    ui.scroll_list("findings", rows.size, takes_focus: false, height: height, at => {
      ui.label(rows[at].text, style: rows[at].style)
    })

    // New advice is read from its start.
    if ui.has_changed("advice", found.map(finding => finding.text).join("\n")) {
      ui.scroll_to("findings", 0)
    }

    (first, past) = ui.visible_items("findings")
    if past - first < rows.size and ui.is_pressed(:char('m'), help: "more") {
      ui.scroll_to("findings", if past < rows.size { past } else { 0 })
    }
  })
}
