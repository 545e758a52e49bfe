// The outline of what's plugged into what, with the load on each line, and its keys.
import extra/term_ui as ui
import extra/tui { Style }
import ./app { App }
import ./form { Form }
import ./item { Appliance, Kind, Watts }
import ./line { Draw, Line }
import ./plan { Plan }
import ./review { Review }
import ./tables { Heading, figure, surge_figure }
import ./widgets { item_label, muted, tone_style }
import ./wording { watts }

const bar_cells = 8

// However deep an item is, its branch's lines leave this much for its name and marks.
const min_name_columns = 10

type Column = item | outlets | running | peak | load

table heading(column: Column) -> Heading {
  :item    => Heading("Item", :fill, :left, :every_width)
  :outlets => Heading("Outlets", :fit, :right, :wide)
  :running => Heading("Running", :fit, :right, :medium_and_wide)
  :peak    => Heading("Startup peak", :fit, :right, :wide)
  :load    => Heading("Load", :fixed(bar_cells), :left, :every_width)
}

pub fn show(edit app: App) {
  row_count = app.plan.rows.size
  chosen = tables.show("outline", Column.all, heading, row_count, app.selected, (at, column) => {
    cell(app, at, column)
  })

  app.selected = chosen
}

// The keys that add items, and change the selected one.
pub fn keys(edit app: App) {
  if ui.is_pressed(:char('g'), help: "generator") {
    app.dialog = :form(Form { subject: :generator })
  }

  if ui.is_pressed(:char('c'), help: "cord") { app.dialog = :form(Form { subject: :cord }) }
  if ui.is_pressed(:char('a'), help: "appliance") {
    app.dialog = :form(Form { subject: :appliance })
  }

  if not app.has_items() { return }
  if ui.is_pressed(:char('e'), help: "edit") or ui.is_pressed(:enter) { app.open_selected() }
  if app.plan.rows[app.selected].item.kind is not :generator(_) {
    if ui.is_pressed(:char('p'), help: "plug in") { app.choose_outlet() }
    if ui.is_pressed(:char('u'), help: "unplug") { app.unplug_selected() }
  }

  if ui.is_pressed(:char('x'), help: "delete") or ui.is_pressed(:delete) { app.remove_selected() }
  if app.plan.rows.get(app.selected)?.item.kind is some(:appliance(appliance))
      and ui.is_pressed(:char('l'), help: if appliance.is_locked { "unlock" } else { "lock" }) {
    app.toggle_lock()
  }
}

fn cell(app: App, at: Size, column: Column) {
  item = app.plan.rows[at].item
  reviewed = app.review_at(at)
  style = Style { bold: item.kind is :generator(_), dim: reviewed is none }
  match column {
    :item => name_cell(app.plan.value, at, style)
    :outlets => figure(outlets_in_use(app.plan.value, at), style)
    :running => running_cell(Flow.of(item.kind, at, reviewed), style)
    :peak => peak_cell(Flow.of(item.kind, at, reviewed), style)
    :load if reviewed is none => ui.label("no power", style: muted)
    :load => load_cell(Flow.of(item.kind, at, reviewed))
  }
}

fn name_cell(plan: Plan, at: Size, style: Style) {
  ui.with_size(height: :fixed(1), (width, _) => {
    item_label(plan.rows[at].item, branch_lines(plan, at, (width - min_name_columns) / 2), style)
  })
}

fn outlets_in_use(plan: Plan, at: Size) -> Text {
  outlets = plan.rows[at].item.outlets()
  if outlets > 0 { "{plan.plug_count(at)}/{outlets}" } else { "" }
}

// What a row's watts come from. A `line` is a generator, or a cord that has power.
type Flow = appliance(Appliance) | loose_cord(rating: Watts) | line(Line, Draw)

// `source` is the review of the generator that powers the row.
fn Flow.of(kind: Kind, at: Size, source: read Review?) -> Flow {
  match kind {
    :appliance(appliance) => :appliance(appliance)
    :cord(cord) if source is none => :loose_cord(cord.rating)
    :cord(_) | :generator(_) => {
      reviewed = source else panic("it has power")
      lines = reviewed.circuit.lines
      index = lines.find_where(line => line.row == at) else panic("it's in its circuit")
      :line(lines[index], reviewed.draws[index])
    }
  }
}

fn running_cell(flow: Flow, style: Style) {
  match flow {
    :appliance(appliance) => figure(watts(appliance.running), style)
    :loose_cord(rating) => figure(share(0, rating), style)
    :line(line, draw) => share_figure(draw.running, line.rating)
  }
}

fn peak_cell(flow: Flow, style: Style) {
  match flow {
    :appliance(appliance) => surge_figure(appliance.surge, style)
    :loose_cord(rating) => figure(share(0, rating), style)
    :line(line, draw) => share_figure(draw.peak, line.surge_rating)
  }
}

fn load_cell(flow: Flow) {
  match flow {
    :appliance(_) | :loose_cord(_) => ui.label("")
    :line(line, draw) if line.is_exceeded_by(draw) => ui.label("✗ OVER", style: tone_style(:bad))
    :line(line, draw) => ui.label(bar(line, draw), style: tone_style(:good))
  }
}

fn share(load: Int, rating: Int) -> Text { "{load.with_commas()}/{watts(rating)}" }

fn share_figure(load: Int, rating: Int) {
  figure(share(load, rating), if load > rating { tone_style(:bad) } else { Style {} })
}

// The running load is solid and the peak is shaded, each as a share of its own rating.
fn bar(line: Line, draw: Draw) -> Text {
  solid = filled_cells(draw.running, line.rating)
  filled = max(solid, filled_cells(draw.peak, line.surge_rating))
  "█".repeat(solid) + "▒".repeat(filled - solid) + "·".repeat(bar_cells - filled)
}

fn filled_cells(load: Int, rating: Int) -> Size {
  require 0 <= load <= rating

  if load == 0 { 0 } else { (load * bar_cells).ceil_div(rating) }
}

// Returns the lines that join this row to the rows above it, for no more than its nearest levels.
fn branch_lines(plan: Plan, at: Size, max_levels: Int) -> Text {
  var lines = "", row = at
  for _ in 0..max_levels {
    parent = plan.parent(row) else break
    is_last = plan.branch_end(row) == plan.branch_end(parent)
    lines.insert(0, branch_piece(row == at, is_last))
    row = parent
  }

  lines
}

table branch_piece(is_own_level: Bool, is_last: Bool) -> Str {
  true  | false => "├ "
  true  | true  => "└ "
  false | false => "│ "
  false | true  => "  "
}
