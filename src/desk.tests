// A desk runs the screens with no terminal. These helpers type into it, and read what it shows.
import unicode
import extra/term_ui as ui
import extra/tui
import ./app { App }
import ./model { generator_rows, order_below, orders }
import ./plan { Plan }
import ./review { Review }
import ./review_report
import ./view
import ./warning { Warning }
import ./widgets { tone_mark }
import ./wording { Finding }

pub const up = "\x1b[A"
pub const down = "\x1b[B"
pub const right_arrow = "\x1b[C"
pub const left_arrow = "\x1b[D"
pub const escape = "\x1b"
pub const clear_field = "\x15"
pub const home = "\x1b[H"
pub const end = "\x1b[F"
pub const page_down = "\x1b[6~"
pub const delete = "\x1b[3~"

// The windows in which everything has to be readable.
pub type Columns = Int where 30 <= it <= 100
pub type Rows = Int where 14 <= it <= 30

pub data Desk { app: App, session: ui.Session, warning: Warning? = none }

pub fn Desk.new(plan: Plan) -> Desk {
  Desk { app: App.new(plan), session: ui.Session.new((80, 24)) }
}

// A screen with room for all of a random camp, so that nothing wraps or scrolls.
pub fn Desk.large(plan: Plan) -> Desk {
  Desk { app: App.new(plan), session: ui.Session.new((180, 42)) }
}

pub fn Desk.frame(edit self) -> tui.Frame {
  @session.render((edit provider) => with ui.View = edit provider {
    view.show(edit @app, @warning)
  })
}

// Typing

// Types the keys, and returns the text on the screen.
pub fn Desk.press(edit self, keys: Str) -> Text {
  @session.send_keys(keys)
  @frame().text()
}

// Types the keys. It takes the first outlet if they offer one, and cancels any other dialog.
pub fn Desk.press_and_close(edit self, keys: Str) -> Text {
  screen = @press(keys)
  match @app.dialog {
    :closed => screen
    :plug(_) => @press("\r")
    :form(_) | :rewire(_) => @press(escape)
  }
}

// The keys that select this item on the outline.
pub fn Desk.going_to(self, name: Str) -> Text {
  at = @app.plan.rows.find_where(row => row.item.name == name) else panic("there's no {name}")
  "1" + home + down.repeat(at)
}

pub fn Desk.lock(edit self, name: Str) -> Text { @press(@going_to(name) + "l") }

// Whatever the lead might press, by design or by mistake.
pub fn stray_key(choice: Size) -> Text {
  letters = "xxzzyyulosmrp+123k\t".char_list().map(char => "{char}")
  others: List<Text> = [up, down, left_arrow, right_arrow, home, end, page_down, delete, "r\r"]
  forms: List<Text> = ["e\r\r\r\r", "e2\r\r\r\r", "aNew\r5\r\r\r", "1ak" + down, "1a" + left_arrow]
  keys = letters + others + forms
  keys[choice % keys.size]
}

// Reading the plan

pub fn Desk.names(self) -> List<Text> { @app.plan.rows.map(row => row.item.name) }

pub fn Desk.locked_names(self) -> List<Text> {
  @app.plan.rows.filter(row => row.item.is_locked()).map(row => row.item.name)
}

pub fn Desk.order(self, generator: Str) -> Text { orders(@app.plan.value)[generator].join(", ") }

// Reading the screen

// Leaves out what depends on how text is wrapped and framed.
pub fn ink(text: Str) -> Text {
  var kept = ""
  for char in text.chars {
    if char is not ' ' | '\n' | '│' | '┃' { kept.push_char(char) }
  }

  kept
}

fn between(screen: Str, opening: Str, closing: Str) -> Text {
  (screen.cut_text(opening).1 else "").cut_text(closing).0
}

pub const punctuation = ascii_set(",.")

// Whether pressing `key` goes through all of `whole`, in order and with no gap. `part` picks the
// part of the screen that shows it.
pub fn Desk.can_read(edit self, whole: Str, key: Str, part: fn(Str) -> Text) -> Bool {
  wanted = ink(whole)
  var shown = ink(part(@press(""))), read = 0
  while read < wanted.size {
    from = max(0, read + 1 - shown.size)
    start = from + (wanted.bytes[from..].find_bytes(shown) else return false)
    if start > read { return false }
    read = start + shown.size
    shown = ink(part(@press(key)))
  }

  true
}

// Reading the tables

// Returns the headings of the table that's under the tabs, with one space between their words.
pub fn table_headings(screen: Str) -> Text { screen.lines()[2].words().list().join(" ") }

// Returns the rows of the table that's under the tabs, with one space between their words.
pub fn table_rows(screen: Str, count: Size) -> List<Text> {
  screen.lines()[3..3 + count].map(row => row.words().list().join(" "))
}

// Returns the startup table's steps, with the plan's first row selected. If that's a generator with
// nothing to start, its own row comes before them.
pub fn Desk.step_rows(edit self) -> List<Text> {
  plan = copy @app.plan.value
  count = orders(plan).values().sum(order => order.size)
  is_idle = count > 0 and generator_rows(plan).has(0) and order_below(plan, 0).is_empty()
  var rows = table_rows(@press("2"), count + Int(is_idle))
  if is_idle { expect rows.remove(0).starts_with(plan.name(0).cut(' ').0) }
  rows
}

// Returns the table's row that's drawn as selected, or nothing if it's out of sight.
pub fn Desk.highlighted(edit self) -> Text {
  // The first is the screen's tab.
  ui.highlighted_text(@frame()).lines()[1..].join("")
}

// Returns the first rows of the plug dialog's table, with one space between their words.
pub fn outlet_rows(screen: Str, count: Size) -> List<Text> {
  lines = screen.lines()
  heading = lines.find_where(line => line.contains("Outlet on")) else panic("the dialog isn't open")
  left = lines[heading].cut_text("Outlet on").0.char_count()
  lines[heading + 1..heading + 1 + count].map(line => {
    inside = line.char_list()[left..].map(char => "{char}").join("").cut_text("│").0
    inside.replace("┃", "").words().list().join(" ")
  })
}

// Reading the findings

// Joins the findings, each after its mark, as they read on the screen.
fn marked(found: [Finding]) -> Text {
  found.map(finding => tone_mark(finding.tone) + finding.text).join("")
}

// Returns all that the findings should say of the generator in this row.
pub fn Desk.findings_for(self, generator: Size) -> Text {
  marked(review_report.findings(@app.plan.value, Review.of(@app.plan.value, generator)))
}

// Returns the part of the screen that's inside the findings' border.
pub fn findings_part(screen: Str) -> Text { between(screen, "╮", "╰") }

// Returns the name at the top of the findings, which has to be a single word.
pub fn findings_subject(screen: Str) -> Text { between(screen, "╭ ", " ") }

pub fn Desk.can_read_findings(edit self, said: Str) -> Bool {
  @can_read(said, "m", screen => findings_part(screen))
}

// Reading the rewiring dialog

pub const nothing_to_change = "✓ There's nothing to change."

// Presses r, and returns the rows of the proposal that are in sight.
pub fn Desk.rewire(edit self) -> List<Text> {
  proposal_part(@press("r")).lines().map(line => copy line)
}

pub fn Desk.offered(self) -> List<Finding> {
  :rewire(offer) = @app.dialog else panic("the dialog isn't open")
  offer.findings
}

pub fn Desk.can_read_proposal(edit self, key: Str) -> Bool {
  @can_read(marked(@offered()), key, screen => proposal_part(screen))
}

// Returns the part of the screen that's inside the rewiring dialog, above its keys.
fn proposal_part(screen: Str) -> Text {
  lines = screen.lines()
  top = lines.find_where(line => line.contains("╭ Rewire")) else panic("the dialog isn't open")
  left = unicode.display_width(lines[top].cut_text("╭ Rewire").0)
  inside = lines[top + 1..].map(line => copy from_column(line, left + 1).cut_text("│").0.trim())
  copy inside.join("\n").cut_text("\nEnter ").0
}

fn from_column(line: Str, column: Int) -> Text {
  var skipped = ""
  for char in line.chars {
    if unicode.display_width(skipped) < column { skipped.push_char(char) }
  }

  line[skipped.size..]
}
