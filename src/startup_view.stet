// Each generator's startup order, with the room that's left at each step.
import extra/term_ui as ui
import extra/tui { Style }
import ./app { App }
import ./review { Review, watts }
import ./widgets { tone_mark, tone_style }

const columns = [
  ui.TableColumn { title: "Generator", width: :at_most(14) },
  ui.TableColumn { title: "Step", width: :fit, align: :right },
  ui.TableColumn { title: "Appliance", width: :weighted(2) },
  ui.TableColumn { title: "Running", width: :fit, align: :right },
  ui.TableColumn { title: "Surge", width: :fit, align: :right },
  ui.TableColumn { title: "Least room as it starts", width: :weighted(3) },
]

// A row of the table: an index into the reviews, and one into that circuit's order.
data Step { review: Size, index: Size, plan_row: Size }

fn all_steps(reviews: [Review]) -> List<Step> {
  var steps = List<Step>()
  for review, reviewed in reviews {
    for index, load in reviewed.circuit.order {
      steps.push(Step { review, index, plan_row: load.row })
    }
  }

  steps
}

pub fn show(edit app: App) {
  steps = all_steps(app.reviews.value)
  if steps.is_empty() {
    ui.text("There's nothing to start yet. Plug an appliance into a generator.")
    return ui.spacer()
  }

  // From a generator or a cord, this goes to the first step of its circuit.
  generator = app.plan.generator_of(app.selected)
  current = steps.find_where(step => step.plan_row == app.selected)
    else steps.find_where(step => app.reviews.value[step.review].generator() == generator)
    else 0
  chosen = ui.table_list(
    "steps",
    columns,
    steps.size,
    current,
    (at, column) => cell(app, steps[at], column),
  )
  app.selected = steps[chosen].plan_row

  if ui.is_pressed(:char('-'), help: "earlier") { app.move_in_order(-1) }
  if ui.is_pressed(:char('+'), help: "later") or ui.is_pressed(:char('=')) { app.move_in_order(1) }
}

fn cell(app: App, step: Step, column: Size) {
  reviewed = app.reviews.value[step.review]
  load = reviewed.circuit.order[step.index]
  match column {
    0 => ui.label(app.plan.name(reviewed.generator()), style: Style {
      bold: step.index == 0,
      dim: step.index > 0,
    })
    1 => ui.label("{step.index + 1}", align: :right)
    2 => ui.label(widgets.title(app.plan.rows[load.row].item))
    3 => ui.label(watts(load.running), align: :right)
    4 => ui.label(if load.surge > 0 { "+{watts(load.surge)}" } else { "" }, align: :right)
    else => {
      finding = reviewed.step_finding(app.plan.value, step.index)
      ui.label("{tone_mark(finding.tone)} {finding.text}", style: tone_style(finding.tone))
    }
  }
}
