// The dialog for entering or changing an item.
import extra/term_ui as ui
import ./app { App }
import ./form { Field, Form, Mistake, Subject }
import ./widgets { muted, tone_style }

const label_columns = 16

data Prompt { field: Field, label: Str, hint: Str }

fn prompts(subject: Subject) -> List<Prompt> {
  name = Prompt { field: :name, label: "Name", hint: "as the crew will know it" }
  outlets = Prompt { field: :outlets, label: "Outlets", hint: "how many plugs it takes" }
  match subject {
    :generator => [
      name,
      Prompt { field: :running, label: "Running watts", hint: "like 3000, or 25A 120V" },
      Prompt {
        field: :surge,
        label: "Starting watts",
        hint: "its brief total, or blank if not given",
      },
      outlets,
    ]
    :cord => [
      name,
      Prompt { field: :running, label: "Rated watts", hint: "like 1800, or 15A 120V" },
      outlets,
    ]
    :appliance => [
      name,
      Prompt { field: :running, label: "Running watts", hint: "like 200, or 1.5A 120V" },
      Prompt { field: :surge, label: "Extra at start", hint: "watts on top of running, or blank" },
    ]
  }
}

pub fn show(edit app: App) {
  :form(form) = edit app.dialog else return
  title = if form.row is none { "New {form.subject.name}" } else { "Change {form.subject.name}" }
  var is_done = false, is_canceled = false
  ui.dialog("form", title, width: :fixed(62), gap: 1, () => {
    is_done = fields(edit form)
    if not form.complaint.is_empty() { ui.text(form.complaint, style: tone_style(:bad)) }
    ui.label("Enter next, then save   Tab move   Esc cancel", style: muted)
    is_canceled = ui.is_pressed(:escape)
  })

  if is_canceled { app.dialog = :closed }
  if is_done and app.submit_form() is some(field) { ui.focus(field.name) }
}

// Enter moves down the fields. Returns true when it's pressed on the last.
fn fields(edit form: Form) -> Bool {
  shown = prompts(form.subject)
  var is_done = false
  ui.column(() => {
    for at, prompt in shown {
      ui.row(() => {
        ui.label(prompt.label, width: :fixed(label_columns))
        if ui.text_input(
          prompt.field.name,
          edit form.typed(prompt.field),
          placeholder: prompt.hint,
        ) {
          if shown.get(at + 1) is some(next) {
            ui.focus(next.field.name)
          } else if form.subject is :appliance {
            ui.focus("essential")
          } else {
            is_done = true
          }
        }
      })
    }

    if form.subject is :appliance {
      ui.checkbox("essential", "Essential (Space ticks it)", edit form.is_essential)
      if ui.is_pressed(:enter) { is_done = true }
    }
  })

  is_done
}
