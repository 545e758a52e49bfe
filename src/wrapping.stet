// Paragraphs with a marker in the margin, for the screen and for the printed page.
import unicode
import extra/tui

// Wraps the text to this width, with its later rows indented past the marker.
pub fn rows(marker: Str, text: Str, columns: Int) -> List<Text> {
  indent = unicode.display_width(marker)
  var wrapped = List<Text>()
  for at, runs in tui.wrap([tui.Run { text }], max(columns - indent, 1)) {
    margin = if at == 0 { copy marker } else { " ".repeat(indent) }
    wrapped.push(margin + runs.map(run => run.text).join("").trim_end())
  }

  wrapped
}
