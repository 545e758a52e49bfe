// The pages that the crew works from, as plain text. Each generator has its own.
import unicode
import ./line { Load }
import ./plan { Plan }
import ./review { Review }
import ./review_report
import ./wording { watts }
import ./wrapping

const page_columns = 76

// What format_table puts between columns.
const column_gap = 2

// A form feed makes a printer start a new sheet.
pub fn document(plan: Plan) -> Text { pages(plan, review.all(plan)).join("\x0c") }

// Returns a page for each generator, and then one for what has no power, if anything hasn't.
pub fn pages(plan: Plan, reviews: [Review]) -> List<Text> {
  proved require review.are_current(reviews, plan)

  var pages = reviews.map(reviewed => page(plan, reviewed))
  if loose_page(plan) is some(text) { pages.push(text) }
  pages
}

// Returns the order that the crew may follow, which is none unless it passes.
fn approved_order(reviewed: Review) -> List<Load>? {
  claim if result is some(order) {
    order == reviewed.circuit.order and every line in reviewed.circuit.lines { line.is_safe(order) }
  }

  if reviewed.circuit.passes() { reviewed.circuit.order } else { none }
}

fn page(plan: Plan, reviewed: Review) -> Text {
  proved require reviewed.is_of(plan)
  spec passes = every line in reviewed.circuit.lines { line.is_safe(reviewed.circuit.order) }

  // The crew is told to start only if the order passes, and then always, and in that order.
  claim before wiring_steps(_, generator) { passes and generator == reviewed.generator() }
  claim before startup_steps(_, order) { passes and order == reviewed.circuit.order }
  claim if passes { startup_steps called }

  var text = heading("Checklist for {plan.name(reviewed.generator())}")
  findings = review_report.findings(plan, reviewed)
  if approved_order(reviewed) is some(order) {
    text.add(wiring_steps(plan, reviewed.generator()))
    text.add(startup_steps(plan, order))
    for finding in findings {
      if finding.tone is :caution { text.add("\n" + paragraph("Caution: ", finding.text)) }
    }
  } else {
    text.add("DO NOT START. Change the plan, and print this again.\n\n")
    for finding in findings { text.add(paragraph("  - ", finding.text)) }
  }

  text + "\n" + load_table(plan, reviewed)
}

fn wiring_steps(plan: Plan, generator: Size) -> Text {
  var text = "Before starting\n"
  text.add(
    tick_box(
      "Switch every appliance off. If one has no switch, leave it unplugged until its turn below."
    )
  )
  for at in generator + 1..plan.branch_end(generator) {
    parent = plan.parent(at) else panic("it's below a generator")
    text.add(tick_box("Plug {plan.name(at)} into {plan.name(parent)}."))
  }

  text + tick_box("Start {plan.name(generator)}, and let it settle.")
}

fn startup_steps(plan: Plan, order: [Load]) -> Text {
  if order.is_empty() { return "\nThere's nothing to switch on.\n" }
  var text = "\nSwitch on in this order, and let each one settle before the next\n"
  for step, load in order {
    surge = if load.surge > 0 { " + {watts(load.surge)} surge" } else { "" }
    essential = if load.is_essential { ", essential" } else { "" }
    text.add(
      tick_box("{step + 1}. {plan.name(load.row)} ({watts(load.running)}{surge}{essential})")
    )
  }

  text
}

// The names get the room that the figures leave, and a long one goes on below its figures.
fn load_table(plan: Plan, reviewed: Review) -> Text {
  var names: List<Text> = ["Load on"]
  var figures: List<List<Text>> = [["Running", "Rated", "Startup peak", "Rated"]]
  for at, line in reviewed.circuit.lines {
    draw = reviewed.draws[at]
    names.push(plan.name(line.row))
    figures.push([
      watts(draw.running),
      watts(line.rating),
      watts(draw.peak),
      watts(line.surge_rating),
    ])
  }

  aligned = unicode.format_table(figures, [:right, :right, :right, :right])
  var rows = List<List<Text>>()
  for at, amounts in aligned.lines() {
    for number, piece in fitted(names[at], page_columns - column_gap - amounts.size) {
      rows.push(if number == 0 { [piece, amounts] } else { [piece] })
    }
  }

  unicode.format_table(rows, [:left, :left])
}

fn loose_page(plan: Plan) -> Text? {
  var text = ""
  for at in plan.unpowered_appliances() {
    essential = if plan.rows[at].item.is_essential() { " (ESSENTIAL)" } else { "" }
    text.add(paragraph("  - ", "{plan.name(at)}{essential}"))
  }

  if text.is_empty() { none } else { heading("Appliances with no power") + text }
}

fn heading(title: Str) -> Text {
  rows = fitted(title, page_columns)
  width = rows.map(row => unicode.display_width(row)).max() else panic("a title has a row")
  "{rows.join("\n")}\n{"=".repeat(width)}\n\n"
}

// Wraps the text only if it's too wide, since wrapping drops any spaces at its end.
fn fitted(text: Str, columns: Int) -> List<Text> {
  if unicode.display_width(text) <= columns { [text] } else { wrapping.rows("", text, columns) }
}

fn tick_box(step: Str) -> Text { paragraph("  [ ] ", step) }

fn paragraph(marker: Str, text: Str) -> Text {
  wrapping.rows(marker, text, page_columns).join("\n") + "\n"
}
