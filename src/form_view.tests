import unicode
import ./checklist
import ./desk { Desk, clear_field, down, end, escape }
import ./plan { Plan }
import ./samples { cord, essential, generator, kitchen, optional, two_appliances }

test "items are entered from their labels" {
  var desk = Desk.new(Plan.empty())
  _ = desk.press("aFridge\r200\r1200\r \r" + "cBlue\r13A 120V\r3\r" + "gHonda\r3000\r3500\r4\r")
  expect desk.app.plan.rows.map(row => row.item)
    == [generator("Honda", 3000, 3500), essential("Fridge", 200, surge: 1200), cord("Blue", 1560)]
  expect desk.app.dialog is :closed and desk.app.selected == 0
}

test "a changed rating is checked at once, and can be undone" {
  var desk = Desk.new(kitchen())
  expect desk.press(down + "e\r" + clear_field + "2400\r\r").contains("Honda passes")
  expect desk.press("z").contains("Honda needs") and desk.app.plan.value == kitchen()
}

test "a mistake keeps the form open, on the field to correct" {
  var desk = Desk.new(kitchen())
  expect desk.press("curn\rlots\r3\r").contains("Enter whole watts")
  expect desk.session.focused_name() == "running"
  expect desk.press(clear_field + "900\r\r").contains("Something else is already called")
  expect desk.session.focused_name() == "name"
  expect not desk.press(escape).contains("New cord") and desk.app.plan.value == kitchen()
}

test "0 volts, or amps with an exponent, keep the form open on any rating's field" {
  typed = each("15A 0V", "1e1A 120V")
  (keys, field) = each(
    ("aX\r{typed}\r\r\r", "running"),
    ("aX\r100\r{typed}\r\r", "surge"),
    ("cX\r{typed}\r3\r", "running"),
    ("gX\r{typed}\r\r3\r", "running"),
    ("gX\r0\r{typed}\r3\r", "surge"),
  )
  var desk = Desk.new(kitchen())
  expect desk.press(keys).contains("Enter whole watts")
  expect desk.session.focused_name() == field and desk.app.plan.value == kitchen()
}

test "a cord can't be given fewer outlets than it has plugs" {
  var desk = Desk.new(kitchen())
  expect desk.press(down + "e\r\r" + clear_field + "1\r").contains("more plugs than outlets")
  expect desk.session.focused_name() == "outlets" and desk.app.plan.value == kitchen()
}

// The keys that give this name to a new appliance, or to the last one.
fn naming(name: Str, is_new: Bool) -> Text {
  if is_new { "a{name}\r200\r\r\r" } else { end + "e" + clear_field + "{name}\r\r\r\r" }
}

test "the form refuses a name that looks like another, or like nothing" {
  (name, complaint) = each(
    ("fridge  1", "already called"),
    ("Fridge\u{a0}1", "already called"),
    ("Fri\u{200b}dge 1", "already called"),
    ("\u{200b}", "Give it a name"),
    ("\u{301}", "Give it a name"),
  )
  plan = two_appliances("Fridge 1", "Fan")
  var desk = Desk.new(plan)
  expect desk.press(naming(name, is_new: each(true, false))).contains(complaint)
  expect desk.session.focused_name() == "name" and desk.app.plan.value == plan
}

test "the form takes names that can be told apart, and those that differ by alphabet" {
  name = each("Fridge1", "Fridge 11", "Fridg\u{435} 1", "Big\u{a0} fri\u{200b}dge")
  var desk = Desk.new(two_appliances("Fridge 1", "Fan"))
  _ = desk.press(naming(name, is_new: each(true, false)))
  expect desk.app.dialog is :closed and desk.app.plan.name(desk.app.selected) == name
}

test "an item's new name may look like its old one" {
  var desk = Desk.new(two_appliances("Fan", "Fridge 1"))
  _ = desk.press(naming("FRIDGE 1", is_new: false))
  expect desk.app.plan.value == two_appliances("Fan", "FRIDGE 1")
}

test "a plan saved with names that the form refuses opens, prints and can be edited" {
  name = each("Fridge  1", "Fri\u{200b}dge 1", "\u{200b}", " Fridge  1 ")
  plan = two_appliances("Fridge 1", name)
  expect checklist.document(plan).contains("  - Fridge 1\n  - {name.trim_end()}\n")
  var desk = Desk.new(plan)
  _ = desk.press(end + "e\r" + clear_field + "250\r\r\r" + "aKettle\r900\r\r\r")
  expect desk.app.plan.rows.map(row => row.item)
    == [optional("Fridge 1", 200), optional(name.trim(), 250), optional("Kettle", 900)]
}

// The ways to type each Sign.
const ways_to_type: List<List<Text>> = [
  ["f", "F"],
  ["é", "É", "e\u{301}", "e\u{34f}\u{301}"],
  [" ", "\u{a0}", "\u{2003}", "\u{202f}", "\u{3000}", "\u{2800}"],
  ["\u{200b}", "\u{200d}", "\u{ad}", "\u{2060}", "\u{fe0f}", "\u{feff}", "\u{3164}", "\u{fff9}"],
]

type Sign = letter | accented | space | invisible
type Spelling = List<(Sign, u8)> where it.size <= 5

fn typed(spelling: Spelling) -> Text {
  spelling
    .map(((sign, way)) => copy ways_to_type[Int(sign)][way % ways_to_type[Int(sign)].size])
    .join("")
}

// What the crew would read out. It comes from the signs, and not from any table of Unicode's.
fn read_out(spelling: Spelling) -> Text {
  spelling.map(((sign, _)) => copy ["f", "e", " ", ""][Int(sign)]).join("").words().list().join(" ")
}

test "the form takes a name just if it can be seen, and reads unlike each of the others" (
  spellings: List<(Spelling, Bool)>,
) {
  var desk = Desk.new(Plan.empty()), heard = List<Text>()
  for (spelling, wants_new) in spellings.first_items(12) {
    is_new = wants_new or heard.is_empty()
    others = if is_new { copy heard } else { copy heard[..heard.size - 1] }
    before = copy desk.app.plan.value
    _ = desk.press(naming(typed(spelling), is_new))
    if read_out(spelling).is_empty() or others.has(read_out(spelling)) {
      expect desk.app.plan.value == before and desk.session.focused_name() == "name"
      _ = desk.press(escape)
    } else {
      expect desk.app.dialog is :closed
      expect desk.app.plan.name(others.size) == unicode.trim(typed(spelling))
      heard = others + [read_out(spelling)]
    }
  }
}
