// Paragraphs with a marker in the margin, for the screen and for the printed page.
import unicode
import extra/tui

// Wraps the text to this width, with its later rows indented past the marker.
pub fn rows(marker: Str, text: Str, columns: Int) -> List<Text> {
  indent = unicode.display_width(marker)
  room = max(columns - indent, 1)
  var wrapped = List<Text>()
  for runs in tui.wrap([tui.Run { text }], room) {
    for row in split_to_fit(runs.map(run => run.text).join("").trim_end(), room) {
      margin = if wrapped.is_empty() { copy marker } else { " ".repeat(indent) }
      wrapped.push(margin + row)
    }
  }

  wrapped
}

// Wraps the text into no more than this many rows. If it needs more, the last ends in an ellipsis.
pub fn shortened(text: Str, columns: Size, max_rows: Size) -> List<Text> {
  require max_rows > 0

  wrapped = rows("", text, columns)
  if wrapped.size <= max_rows { return wrapped }
  wrapped[..max_rows - 1] + [tui.truncate(wrapped[max_rows - 1..].join(" "), columns)]
}

// tui.wrap lets a row pass the edge if it ends in spaces that aren't ASCII, or is one wide
// grapheme.
fn split_to_fit(row: Str, room: Int) -> List<Text> {
  if unicode.display_width(row) <= room { return [row] }
  var pieces = List<Text>(), piece = ""
  for char in unicode.split_suffix_where(row, char => char.is_space()).0.chars {
    if not piece.is_empty() and unicode.display_width("{piece}{char}") > room {
      pieces.push(replace(edit piece, ""))
    }

    piece.push_char(char)
  }

  pieces + [piece]
}
