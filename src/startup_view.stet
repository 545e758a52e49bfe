// Each generator's startup order, with the room that's left at each step.
import extra/term_ui as ui
import extra/tui { Style }
import ./app { App }
import ./review { Review, watts }
import ./widgets { item_label, min_wide_columns, tone_mark, tone_style }

table Column | title: Str                | width: ui.Length | align: ui.Align | is_wide_only: Bool {
  generator  | "Generator"               | :at_most(14)     | :left           | false
  number     | "Step"                    | :fit             | :right          | false
  appliance  | "Appliance"               | :weighted(2)     | :left           | false
  running    | "Running"                 | :fit             | :right          | true
  surge      | "Surge"                   | :fit             | :right          | true
  room       | "Least room as it starts" | :weighted(3)     | :left           | false
}

// A row of the table: an index into the reviews, and one into that circuit's order.
data Step { review: Size, index: Size, plan_row: Size }

fn all_steps(reviews: [Review]) -> List<Step> {
  var steps = List<Step>()
  for review, reviewed in reviews {
    for index, load in reviewed.circuit.order {
      steps.push(Step { review, index, plan_row: load.row })
    }
  }

  steps
}

pub fn show(edit app: App) {
  steps = all_steps(app.reviews.value)
  if steps.is_empty() {
    ui.text("There's nothing to start yet. Plug an appliance into a generator.")
    return ui.spacer()
  }

  // From a generator or a cord, this goes to the first step of its circuit.
  generator = app.plan.generator_of(app.selected)
  current = steps.find_where(step => step.plan_row == app.selected)
    else steps.find_where(step => app.reviews.value[step.review].generator() == generator)
    else 0
  ui.with_size((width, _) => {
    columns = Column.all.filter(column => width >= min_wide_columns or not column.is_wide_only)
    headings = columns.map(column => ui.TableColumn {
      title: column.title,
      width: column.width,
      align: column.align,
    })

    chosen = ui.table_list(
      "steps {columns.size}",
      headings,
      steps.size,
      current,
      (at, index) => cell(app, steps[at], columns[index]),
    )
    app.selected = steps[chosen].plan_row
  })

  if ui.is_pressed(:char('-'), help: "earlier") { app.move_in_order(-1) }
  if ui.is_pressed(:char('+'), help: "later") or ui.is_pressed(:char('=')) { app.move_in_order(1) }
}

fn cell(app: App, step: Step, column: Column) {
  reviewed = app.reviews.value[step.review]
  load = reviewed.circuit.order[step.index]
  match column {
    :generator => ui.label(app.plan.name(reviewed.generator()), style: Style {
      bold: step.index == 0,
      dim: step.index > 0,
    })
    :number => ui.label("{step.index + 1}", align: :right)
    :appliance => item_label(app.plan.rows[load.row].item)
    :running => ui.label(watts(load.running), align: :right)
    :surge => ui.label(if load.surge > 0 { "+{watts(load.surge)}" } else { "" }, align: :right)
    :room => {
      finding = reviewed.step_finding(app.plan.value, step.index)
      ui.label("{tone_mark(finding.tone)} {finding.text}", style: tone_style(finding.tone))
    }
  }
}
