// Each generator's startup order, with the room that's left at each step.
import extra/term_ui as ui
import extra/tui { Style }
import ./app { App }
import ./review { Review }
import ./review_report
import ./widgets { item_label, min_medium_columns, min_wide_columns, muted, tone_mark, tone_style }
import ./wording { watts }

table Column | title: Str                | width: ui.Length | align: ui.Align {
  generator  | "Generator"               | :at_most(14)     | :left
  number     | "Step"                    | :fit             | :right
  appliance  | "Appliance"               | :weighted(2)     | :left
  running    | "Running"                 | :fit             | :right
  surge      | "Surge"                   | :fit             | :right
  room       | "Least room as it starts" | :weighted(3)     | :left
  brief_room | "Least room"              | :fixed(10)       | :left
}

// In the narrowest table, it's left to the findings to name the generator.
fn columns_for(width: Size) -> List<Column> {
  if width >= min_wide_columns {
    return [:generator, :number, :appliance, :running, :surge, :room]
  }

  if width >= min_medium_columns {
    [:generator, :number, :appliance, :room]
  } else {
    [:number, :appliance, :brief_room]
  }
}

// A row of the table: an index into the reviews, and one into that circuit's order, unless it's
// empty.
data Step { review: Size, index: Size?, plan_row: Size }

// The chosen generator has a row even with nothing to start, so that the selection can stay there.
fn all_steps(reviews: [Review], chosen: Size?) -> List<Step> {
  var steps = List<Step>()
  for review, reviewed in reviews {
    if reviewed.circuit.order.is_empty() and reviewed.generator() == chosen {
      steps.push(Step { review, index: none, plan_row: reviewed.generator() })
    }

    for index, load in reviewed.circuit.order {
      steps.push(Step { review, index, plan_row: load.row })
    }
  }

  steps
}

pub fn show(edit app: App) {
  subject = app.subject()
  generator = app.plan.generator_of(subject)
  steps = all_steps(app.reviews.value, generator)
  if steps.all(step => step.index is none) {
    ui.text("There's nothing to start yet. Plug an appliance into a generator.")
    return ui.spacer()
  }

  // A generator or a cord stays selected, and the first step of its circuit stands for it.
  current = steps.find_where(step => step.plan_row == subject)
    else steps.find_where(step => app.reviews.value[step.review].generator() == generator)
    else panic("the subject's generator has a row")
  ui.with_size((width, _) => {
    columns = columns_for(width)
    headings = columns.map(column => ui.TableColumn {
      title: column.title,
      width: column.width,
      align: column.align,
    })

    chosen = ui.table_list(
      "steps {columns.size}",
      headings,
      steps.size,
      current,
      (at, index) => cell(app, steps[at], columns[index]),
    )
    if chosen != current { app.selected = steps[chosen].plan_row }
  })

  if steps[current].index is none { return }
  at = steps[current].plan_row
  if ui.is_pressed(:char('-'), help: "earlier") { app.move_in_order(at, -1) }
  if ui.is_pressed(:char('+'), help: "later") or ui.is_pressed(:char('=')) {
    app.move_in_order(at, 1)
  }
}

fn cell(app: App, step: Step, column: Column) {
  reviewed = app.reviews.value[step.review]
  index = step.index else return idle_cell(app.plan.name(step.plan_row), column)
  load = reviewed.circuit.order[index]
  match column {
    :generator => ui.label(app.plan.name(reviewed.generator()), style: Style {
      bold: index == 0,
      dim: index > 0,
    })
    :number => ui.label("{index + 1}", align: :right)
    :appliance => item_label(app.plan.rows[load.row].item)
    :running => ui.label(watts(load.running), align: :right)
    :surge => ui.label(if load.surge > 0 { "+{watts(load.surge)}" } else { "" }, align: :right)
    :room | :brief_room => {
      finding = review_report.step_finding(app.plan.value, reviewed.circuit, index)
      ui.label("{tone_mark(finding.tone)} {finding.text}", style: tone_style(finding.tone))
    }
  }
}

fn idle_cell(generator: Str, column: Column) {
  match column {
    :generator => ui.label(generator, style: Style { bold: true })
    :appliance => ui.label("no appliances", style: muted)
    else => ui.label("")
  }
}
