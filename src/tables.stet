// The outline's and the startup screen's tables. In a narrow window they leave out some of their
// columns, to make room for the names.
import extra/term_ui as ui
import extra/tui { Style }
import ./wording { watts }

const min_medium_width = 44
const min_wide_width = 72

// The windows that have a column. Each is narrow, medium or wide.
pub type Windows = every_width | narrow | medium_and_wide | wide

fn Windows.has(self, width: Size) -> Bool {
  match self {
    :every_width => true
    :narrow => width < min_medium_width
    :medium_and_wide => width >= min_medium_width
    :wide => width >= min_wide_width
  }
}

pub data Heading { column: ui.TableColumn, windows: Windows }

pub fn Heading.new(title: Str, width: ui.Length, align: ui.Align, windows: Windows) -> Heading {
  Heading { column: ui.TableColumn { title, width, align }, windows }
}

// Draws those of the columns that this window has, and returns the row that's now selected.
pub fn show<Column: Copy>(
  name: Str,
  columns: [Column],
  heading: fn(Column) -> Heading,
  row_count: Size,
  selected: Size,
  cell: fn(Size, Column),
) -> Size {
  var chosen = selected
  ui.with_size((width, _) => {
    shown = columns.filter(column => heading(column).windows.has(width))

    // A table remembers, under its id, the widest cell that it has drawn in each position. Other
    // columns mustn't inherit those widths after a resize, so each set has an id of its own.
    id = "{name} {shown.size}"
    headings = shown.map(column => heading(column).column)
    chosen = ui.table_list(id, headings, row_count, selected, (at, index) => cell(at, shown[index]))
  })

  chosen
}

pub fn figure(text: Str, style: Style = Style {}) { ui.label(text, style: style, align: :right) }

// It's blank for an appliance that has no surge.
pub fn surge_figure(surge: Int, style: Style = Style {}) {
  figure(if surge > 0 { "+{watts(surge)}" } else { "" }, style)
}
