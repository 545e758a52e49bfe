// The top of every screen: the tabs, with their keys, and a summary of the whole plan.
import unicode
import extra/term_ui as ui
import extra/tui { Run }
import ./app { App, Screen }
import ./widgets { tone_mark, tone_style }
import ./wording { Tone }

// The columns that the three tabs take.
const tabs_width = 38

// If the summary doesn't fit beside the tabs, it takes the place of the line under them.
pub fn show(edit app: App, columns: Size) {
  runs = summary(app)
  fits = tabs_width + runs.sum(run => unicode.display_width(run.text)) <= columns
  ui.row(() => {
    screen_tabs(edit app)
    if fits {
      ui.styled_text(runs, wraps: false, align: :right, width: :fill)
    }
  })

  if fits or runs.is_empty() {
    ui.separator()
  } else {
    ui.styled_text(runs, wraps: false, align: :right)
  }
}

fn screen_tabs(edit app: App) {
  var tab = Size(Int(app.screen))
  ui.tabs("screens", Screen.all.map(screen => screen.title), edit tab, takes_focus: false)
  for at, digit in "123".char_list() {
    if ui.is_pressed(:char(digit)) { tab = at }
  }

  app.screen = Screen.all[tab]
}

// One line on the whole plan, since most of it may be out of sight.
fn summary(app: App) -> List<Run> {
  reviews = app.reviews.value
  failing = reviews.count(reviewed => reviewed.verdict is not :passes)
  stranded = app.plan.unpowered_appliances().size
  var runs = List<Run>()
  if failing > 0 {
    runs.push(badge(:bad, "{failing.with_noun("generator fails", "generators fail")}"))
  } else if not reviews.is_empty() {
    runs.push(badge(:good, "{reviews.size.with_noun("generator passes", "generators pass")}"))
  }

  if stranded > 0 { runs.push(badge(:caution, "{stranded} without power")) }
  runs
}

fn badge(tone: Tone, text: Str) -> Run {
  Run { text: "  {tone_mark(tone)} {text}", style: tone_style(tone) }
}
