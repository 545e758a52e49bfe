// What the screens have in common. Color only repeats what the text says.
import extra/term_ui as ui
import extra/tui { Style }
import ./item { Item }
import ./review { Finding, Tone, Verdict }

pub const muted = Style { dim: true }

pub table tone_style(tone: Tone) -> Style {
  :good    => Style { color: :green }
  :bad     => Style { color: :red, bold: true }
  :advice  => Style { color: :cyan }
  :caution => Style { color: :yellow }
}

pub table tone_mark(tone: Tone) -> Str {
  :good    => "✓"
  :bad     => "✗"
  :advice  => "→"
  :caution => "!"
}

pub table verdict_words(verdict: Verdict) -> (Tone, Str) {
  :passes        => (:good, "passes")
  :wrong_order   => (:bad, "needs a better order")
  :overloaded(_) => (:bad, "is overloaded")
}

pub fn finding_row(finding: Finding) {
  ui.row(style: tone_style(finding.tone), () => {
    ui.label(tone_mark(finding.tone), width: :fixed(2))
    ui.text(finding.text, width: :fill)
  })
}

// An essential appliance has a star.
pub fn title(item: Item) -> Text {
  if item.is_essential() { "{item.name} ★" } else { item.name }
}
