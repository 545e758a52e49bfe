// The dialog for choosing what to plug the selected item into.
import extra/term_ui as ui
import ./app { App }
import ./plan { Plan }
import ./review { Review }
import ./review_report { verdict_words }
import ./widgets { finding_row, muted }
import ./wording { Finding }

const max_visible_targets = 10

const columns = [
  ui.TableColumn { title: "Outlet on" },
  ui.TableColumn { title: "Free", width: :fit, align: :right },
  ui.TableColumn { title: "Powered by" },
]

pub fn show(edit app: App) {
  :plug(choice) = edit app.dialog else return
  plan = app.plan.value
  var is_done = false, is_canceled = false
  ui.dialog("plug", "Plug in {plan.name(app.selected)}", width: :fixed(62), gap: 1, () => {
    targets = choice.targets
    rows = min(targets.size, max_visible_targets) + 1
    choice.chosen = ui.table_list(
      "targets",
      columns,
      targets.size,
      choice.chosen,
      height: :fixed(rows),
      (at, column) => { target_cell(plan, targets[at], column) },
    )
    finding_row(preview(plan, app.selected, targets[choice.chosen]))
    ui.label("↑↓ choose   Enter plug in   Esc cancel", style: muted)
    is_done = ui.is_pressed(:enter)
    is_canceled = ui.is_pressed(:escape)
  })

  if is_canceled { app.dialog = :closed }
  if is_done { app.plug_into_chosen() }
}

fn target_cell(plan: Plan, target: Size, column: Size) {
  match column {
    0 => ui.label(plan.name(target))
    1 => ui.label("{plan.rows[target].item.outlets() - plan.plug_count(target)}", align: :right)
    _ if plan.generator_of(target) is some(generator) => ui.label(plan.name(generator))
    else => ui.label("no power", style: muted)
  }
}

// Tries the plug on a copy of the plan.
fn preview(plan: Plan, at: Size, target: Size) -> Finding {
  var trial = copy plan

  // allow(slow-guard): It costs less than the copy.
  place = trial.plug(at, target)
  generator = trial.generator_of(place)
    else return Finding { tone: :caution, text: "It won't have power there yet." }
  (tone, words) = verdict_words(Review.of(trial, generator).verdict)
  Finding { tone, text: "With it there, {trial.name(generator)} {words}." }
}
