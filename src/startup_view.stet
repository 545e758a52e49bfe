// Each generator's startup order, with the room that's left at each step.
import extra/term_ui as ui
import extra/tui { Style }
import ./app { App }
import ./review { Review }
import ./review_report
import ./tables { Heading, figure, surge_figure }
import ./widgets { item_label, muted, tone_mark, tone_style }
import ./wording { watts }

type Column = generator | number | appliance | running | surge | room | brief_room

// In a narrow window, it's left to the findings to name the generator.
table heading(column: Column) -> Heading {
  :generator  => Heading("Generator", :at_most(14), :left, :medium_and_wide)
  :number     => Heading("Step", :fit, :right, :every_width)
  :appliance  => Heading("Appliance", :weighted(2), :left, :every_width)
  :running    => Heading("Running", :fit, :right, :wide)
  :surge      => Heading("Surge", :fit, :right, :wide)
  :room       => Heading("Least room as it starts", :weighted(3), :left, :medium_and_wide)
  :brief_room => Heading("Least room", :fixed(10), :left, :narrow)
}

// A row of the table: an index into the reviews, and one into that circuit's order, unless it's
// empty.
data Step { review: Size, index: Size?, plan_row: Size }

// The chosen generator has a row even with nothing to start, so that the selection can stay there.
fn all_steps(reviews: [Review], chosen: Size?) -> List<Step> {
  var steps = List<Step>()
  for review, reviewed in reviews {
    if reviewed.circuit.order.is_empty() and reviewed.generator() == chosen {
      steps.push(Step { review, index: none, plan_row: reviewed.generator() })
    }

    for index, load in reviewed.circuit.order {
      steps.push(Step { review, index, plan_row: load.row })
    }
  }

  steps
}

pub fn show(edit app: App) {
  subject = app.subject()
  generator = app.plan.generator_of(subject)
  steps = all_steps(app.reviews.value, generator)
  if steps.all(step => step.index is none) {
    ui.text("There's nothing to start yet. Plug an appliance into a generator.")
    return ui.spacer()
  }

  // A generator or a cord stays selected, and the first step of its circuit stands for it.
  current = steps.find_where(step => step.plan_row == subject)
    else steps.find_where(step => app.reviews.value[step.review].generator() == generator)
    else panic("the subject's generator has a row")
  chosen = tables.show("steps", Column.all, heading, steps.size, current, (at, column) => {
    cell(app, steps[at], column)
  })

  if chosen != current { app.selected = steps[chosen].plan_row }
  if steps[current].index is none { return }
  at = steps[current].plan_row
  if ui.is_pressed(:char('-'), help: "earlier") { app.move_in_order(at, -1) }
  if ui.is_pressed(:char('+'), help: "later") or ui.is_pressed(:char('=')) {
    app.move_in_order(at, 1)
  }
}

fn cell(app: App, step: Step, column: Column) {
  reviewed = app.reviews.value[step.review]
  index = step.index else return idle_cell(app.plan.name(step.plan_row), column)
  load = reviewed.circuit.order[index]
  match column {
    :generator => ui.label(app.plan.name(reviewed.generator()), style: Style {
      bold: index == 0,
      dim: index > 0,
    })
    :number => figure("{index + 1}")
    :appliance => item_label(app.plan.rows[load.row].item)
    :running => figure(watts(load.running))
    :surge => surge_figure(load.surge)
    :room | :brief_room => {
      finding = review_report.step_finding(app.plan.value, reviewed.circuit, index)
      ui.label("{tone_mark(finding.tone)} {finding.text}", style: tone_style(finding.tone))
    }
  }
}

fn idle_cell(generator: Str, column: Column) {
  match column {
    :generator => ui.label(generator, style: Style { bold: true })
    :appliance => ui.label("no appliances", style: muted)
    else => ui.label("")
  }
}
