// What the screens have in common. Color only repeats what the text says.
import extra/term_ui as ui
import extra/tui { Run, Style }
import ./item { Item }
import ./wording { Finding, Tone }
import ./wrapping

pub const muted = Style { dim: true }

const scroll_bar_columns = 1

pub table tone_style(tone: Tone) -> Style {
  :good    => Style { color: :green }
  :bad     => Style { color: :red, bold: true }
  :advice  => Style { color: :cyan }
  :caution => Style { color: :yellow }
}

pub table tone_mark(tone: Tone) -> Str {
  :good    => "✓"
  :bad     => "✗"
  :advice  => "→"
  :caution => "!"
}

pub fn finding_row(finding: Finding) {
  ui.row(style: tone_style(finding.tone), () => {
    ui.label(tone_mark(finding.tone), width: :fixed(2))
    ui.text(finding.text, width: :fill)
  })
}

// Wraps the findings for a list of this width that scrolls.
pub fn finding_rows(found: [Finding], width: Size) -> List<Run> {
  found.flat_map(
    finding => wrapping.rows("{tone_mark(finding.tone)} ", finding.text, width - scroll_bar_columns)
      .map(text => Run { text, style: tone_style(finding.tone) })
  )
}

// An essential appliance has a star, and a locked one a diamond. They stay when a long name is cut
// short.
pub fn item_label(item: Item, prefix: Str = "", style: Style = Style {}) {
  ui.row(() => {
    ui.label("{prefix}{item.name}", style: style)
    if item.is_essential() { ui.label(" ★", style: style, width: :fixed(2)) }
    if item.is_locked() { ui.label(" ◆", style: style, width: :fixed(2)) }
  })
}
