// The outline of what's plugged into what, with the load on each cord and generator.
import extra/term_ui as ui
import extra/tui { Style }
import ./app { App }
import ./line { Draw, Line }
import ./plan { Plan }
import ./review { Review }
import ./widgets { item_label, min_medium_columns, min_wide_columns, muted, tone_style }
import ./wording { watts }

const bar_cells = 8

// However deep an item is, its branch's lines leave this much for its name and marks.
const min_name_columns = 10

// A column is left out of a window that has fewer than `min_columns`.
table Column | title: Str     | width: ui.Length  | align: ui.Align | min_columns: Size {
  item       | "Item"         | :fill             | :left           | 0
  outlets    | "Outlets"      | :fit              | :right          | min_wide_columns
  running    | "Running"      | :fit              | :right          | min_medium_columns
  peak       | "Startup peak" | :fit              | :right          | min_wide_columns
  load       | "Load"         | :fixed(bar_cells) | :left           | 0
}

pub fn show(edit app: App) {
  ui.with_size((width, _) => {
    columns = Column.all.filter(column => width >= column.min_columns)
    headings = columns.map(column => ui.TableColumn {
      title: column.title,
      width: column.width,
      align: column.align,
    })

    app.selected = ui.table_list(
      "outline {columns.size}",
      headings,
      app.plan.rows.size,
      app.selected,
      (at, index) => { cell(app, at, columns[index]) },
    )
  })
}

fn cell(app: App, at: Size, column: Column) {
  item = app.plan.rows[at].item
  reviewed = app.review_at(at)
  style = Style { bold: item.kind is :generator(_), dim: reviewed is none }
  if column is :item {
    return ui.with_size(height: :fixed(1), (width, _) => {
      item_label(item, branch_lines(app.plan.value, at, (width - min_name_columns) / 2), style)
    })
  }

  if column is :outlets {
    used = if item.outlets() > 0 { "{app.plan.plug_count(at)}/{item.outlets()}" } else { "" }
    return ui.label(used, style: style, align: :right)
  }

  if column is :load and reviewed is none { return ui.label("no power", style: muted) }
  match item.kind {
    :appliance(appliance) => {
      surge = if appliance.surge > 0 { "+{watts(appliance.surge)}" } else { "" }
      text = match column {
        :running => watts(appliance.running)
        :peak => surge
        else => ""
      }

      ui.label(text, style: style, align: :right)
    }
    :cord(cord) if reviewed is none => ui.label(share(0, cord.rating), style: style, align: :right)
    :cord(_) | :generator(_) => line_cell(reviewed else panic("it has power"), at, column)
  }
}

fn line_cell(reviewed: Review, at: Size, column: Column) {
  index =
    reviewed.circuit.lines.find_where(line => line.row == at) else panic("it's in its circuit")
  line = reviewed.circuit.lines[index]
  draw = reviewed.draws[index]
  match column {
    :running => share_label(draw.running, line.rating)
    :peak => share_label(draw.peak, line.surge_rating)
    _ if line.is_exceeded_by(draw) => ui.label("✗ OVER", style: tone_style(:bad))
    else => ui.label(bar(line, draw), style: tone_style(:good))
  }
}

fn share(load: Int, rating: Int) -> Text { "{load.with_commas()}/{watts(rating)}" }

fn share_label(load: Int, rating: Int) {
  style = if load > rating { tone_style(:bad) } else { Style {} }
  ui.label(share(load, rating), style: style, align: :right)
}

// The running load is solid and the peak is shaded, each as a share of its own rating.
fn bar(line: Line, draw: Draw) -> Text {
  solid = filled_cells(draw.running, line.rating)
  filled = max(solid, filled_cells(draw.peak, line.surge_rating))
  "█".repeat(solid) + "▒".repeat(filled - solid) + "·".repeat(bar_cells - filled)
}

fn filled_cells(load: Int, rating: Int) -> Size {
  require 0 <= load <= rating

  if load == 0 { 0 } else { (load * bar_cells).ceil_div(rating) }
}

// Returns the lines that join this row to the rows above it, for no more than its nearest levels.
fn branch_lines(plan: Plan, at: Size, max_levels: Int) -> Text {
  var lines = "", row = at
  for _ in 0..max_levels {
    parent = plan.parent(row) else break
    is_last = plan.branch_end(row) == plan.branch_end(parent)
    lines.insert(0, branch_piece(row == at, is_last))
    row = parent
  }

  lines
}

table branch_piece(is_own_level: Bool, is_last: Bool) -> Str {
  true  | false => "├ "
  true  | true  => "└ "
  false | false => "│ "
  false | true  => "  "
}
