import /test/example { example }
import ./disk { plan_from }
import ./item { max_watts }
import ./model {
  Camp, Kitchen, generator_rows, order_below, reading, rows_above, tripped, tripped_by_restart,
  with_locks,
}
import ./samples { cord, essential, generator, kitchen, outline }

test "a generator that passes gets its steps" {
  var plan = kitchen()
  plan.set_order([4, 2, 5])
  expect page(plan, Review.of(plan, 0)) == """
    Checklist for Honda
    ===================

    Before starting
      [ ] Switch every appliance off. If one has no switch, leave it unplugged
          until its turn below.
      [ ] Plug Orange cord into Honda.
      [ ] Plug Urn into Orange cord.
      [ ] Plug Strip into Orange cord.
      [ ] Plug Fridge into Strip.
      [ ] Plug Lights into Honda.
      [ ] Start Honda, and let it settle.

    Switch on in this order, and let each one settle before the next
      [ ] 1. Fridge (200 W + 1,200 W surge, essential)
      [ ] 2. Urn (1,000 W)
      [ ] 3. Lights (300 W, essential)

    Caution: If Fridge restarts with everything on, Orange cord reaches 2,400 W,
             and is rated for 1,800 W.

    Load on      Running    Rated  Startup peak    Rated
    Honda        1,500 W  3,000 W       1,500 W  3,500 W
    Orange cord  1,200 W  1,800 W       1,400 W  1,800 W
    Strip          200 W  1,500 W       1,400 W  1,500 W

    """
}

test "each generator has its own sheet, and so has what's left without power" {
  [honda, yamaha, loose] = document(kitchen()).split('\x0c').list() else panic("not three sheets")
  expect honda.contains("DO NOT START") and not honda.contains("[ ]")
  expect yamaha.contains("Start Yamaha") and yamaha.contains("nothing to switch on")
  expect loose.ends_with("  - Radio\n  - Freezer (ESSENTIAL)\n")
}

// Reads the numbered steps back from a page, as rows of the plan.
fn printed_order(plan: Plan, text: Str) -> List<Size> {
  text.lines().filter_map(printed => {
    (number, rest) = (try printed.strip_prefix("  [ ] ")).cut('.')
    _ = try number.to_int()
    name = try (try rest).words().first()
    plan.rows.find_where(row => row.item.name == name)
  })
}

test "a page either forbids starting, or has every appliance in a safe order" (random: Kitchen) {
  plan = random.plan()
  text = document(plan)
  order = printed_order(plan, text)
  if text.contains("DO NOT START") {
    expect not text.contains("[ ]")
  } else {
    expect tripped(plan, order).is_empty()
    expect Set.of(order).size == plan.rows.count(row => row.item.kind is :appliance(_))
  }
}

test "each generator's sheet has its own plugs, order and loads" (random: Camp) {
  plan = random.plan()
  sheets = document(plan).split('\x0c').list()
  for number, top in generator_rows(plan) {
    sheet = sheets[number]
    order = order_below(plan, top)
    passes = tripped(plan, order).is_empty()
    expect sheet.starts_with("Checklist for {plan.name(top)}\n")
    expect sheet.contains("DO NOT START") == not passes and sheet.contains("[ ]") == passes
    expect printed_order(plan, sheet) == if passes { order } else { [] }
    expect sheet.count("Caution:") == if passes { tripped_by_restart(plan, order).size } else { 0 }

    rows = sheet.lines().map(printed => printed.words().list().join(" "))
    for at, row in plan.rows {
      above = rows_above(plan, at)
      if above.first() is some(parent) {
        expect rows.has("[ ] Plug {row.item.name} into {plan.name(parent)}.")
          == (passes and above.has(top))
      }

      if (at == top or above.has(top)) and row.item.kind is not :appliance(_) {
        now = reading(plan, at, order)
        amounts = [now.running, now.rating, now.peak, now.surge_rating].map(
          amount => "{amount.with_commas()} W"
        )
        expect rows.has("{row.item.name} {amounts.join(" ")}")
      }
    }
  }
}

test "locks change no sheet that passes" (random: Camp, locks: Int) {
  sheets = document(with_locks(random.plan(), locks)).split('\x0c').list()
  for number, sheet in document(random.plan()).split('\x0c').list() {
    expect sheets[number].contains("DO NOT START") == sheet.contains("DO NOT START")
    if not sheet.contains("DO NOT START") { expect sheets[number] == sheet }
  }
}

test "the last sheet lists just the appliances that no generator reaches" (random: Camp) {
  plan = random.plan()
  generators = generator_rows(plan)
  var listed = ""
  for at, row in plan.rows {
    if row.item.kind is :appliance(appliance)
        and not rows_above(plan, at).any(top => generators.has(top)) {
      listed.add("  - {row.item.name}{if appliance.is_essential { " (ESSENTIAL)" } else { "" }}\n")
    }
  }

  (_, sheet) = document(plan).cut_text("Appliances with no power\n{"=".repeat(24)}\n\n")
  expect sheet == if listed.is_empty() { none } else { listed }
}

test "a sheet that forbids starting says why, and what to do" {
  expect document(kitchen()).contains("""
    DO NOT START. Change the plan, and print this again.

      - A better order would pass: Fridge, Urn, Lights.
      - Orange cord reaches 2,400 W as Fridge starts, and is rated for 1,800 W.
    """)
}

fn fridge_on(generator_name: Str, cord_name: Str) -> Plan {
  outline([
    (0, generator(generator_name, 3000, 3500)),
    (1, cord(cord_name, 1800)),
    (2, essential("Fridge", 200, surge: 1200)),
  ])
}

fn fits(text: Str) -> Bool {
  text.lines().all(printed => unicode.display_width(printed) <= 76)
}

test "a long name wraps in its own column, with its figures on its first line" {
  text = document(fridge_on("Honda", "Orange 50 ft cord from the Honda to the wash tent"))
  expect fits(text) and text.ends_with("""
    Load on                              Running    Rated  Startup peak    Rated
    Honda                                  200 W  3,000 W       1,400 W  3,500 W
    Orange 50 ft cord from the Honda to    200 W  1,800 W       1,400 W  1,800 W
    the wash tent

    """)
}

test "a name with no spaces is broken, in the heading too" {
  text = document(fridge_on("G".repeat(100), "Cord"))
  expect fits(text)
  expect text.starts_with("Checklist for {"G".repeat(62)}\n{"G".repeat(38)}\n{"=".repeat(76)}\n\n")
}

// Words, a word that's longer than a line, wide letters and spaces, emoji, and what Unicode counts
// as one character though it's wider than a line.
const name_parts: List<Text> = [
  " by the",
  " dishwashing-tent",
  "x",
  "x".repeat(80),
  "冷蔵庫".repeat(5),
  " ".repeat(30),
  "\u{3000}".repeat(20),
  "\u{a0}".repeat(20),
  "❤\u{fe0f}".repeat(9),
  "e\u{301}\u{200b}",
  "क" + "\u{93e}".repeat(80),
]

type Tail = List<u8> where it.size <= 4

// Gives the items these endings to their names, in rotation. If `is_huge`, every appliance draws
// the most that it can, which widens the figures.
fn with_tails(plan: Plan, tails: [Tail], is_huge: Bool) -> Plan {
  var rows = copy plan.rows
  for at, edit row in rows {
    tail = tails.get(at % max(tails.size, 1)) else []
    ending = tail.map(part => copy name_parts[part % name_parts.size]).join("")
    row.item.name = row.item.name + ending
    if is_huge and edit row.item.kind is :appliance(appliance) { appliance.running = max_watts }
  }

  Plan.of(rows)
}

fn without_spaces(text: Str) -> Text { unicode.words(text).join("") }

test "no line passes 76 columns, and nothing is cut, whatever the names" (
  random: Camp,
  tails: List<Tail>,
  is_huge: Bool,
) {
  plan = with_tails(random.plan(), tails, is_huge)
  sheets = document(plan).split('\x0c').list()
  expect sheets.all(sheet => fits(sheet))
  for number, top in generator_rows(plan) {
    expect without_spaces(sheets[number])
      .starts_with(without_spaces("Checklist for {plan.name(top)}="))
    printed = (sheets[number].cut_text("\nLoad on").1 else panic("it has a table")).lines()
    table_columns = "Load on".size + printed[0].size
    name_columns = table_columns - printed[0].trim_start().size

    // Each row starts with a line that has its figures, flush with the headings.
    var rows = List<(Text, Text)>()
    for text in printed[1..] {
      if text.ends_with(" W") {
        expect unicode.display_width(text) == table_columns
        words = text.words().list()
        rows.push((without_spaces(words[..words.size - 8].join("")), words.last_items(8).join(" ")))
      } else {
        expect unicode.display_width(text) < name_columns
        rows[rows.size - 1].0.add(without_spaces(text))
      }
    }

    for at, row in plan.rows {
      if (at == top or rows_above(plan, at).has(top)) and row.item.kind is not :appliance(_) {
        now = reading(plan, at, order_below(plan, top))
        amounts = [now.running, now.rating, now.peak, now.surge_rating].map(
          amount => "{amount.with_commas()} W"
        )
        expect rows.remove(0) == (without_spaces(row.item.name), amounts.join(" "))
      }
    }

    expect rows.is_empty()
  }
}

test "a heading or a row that fits is left whole, even with a space at its end" {
  name = "G" + "x".repeat(each(0..70)) + " y" + each("", " ")
  text = document(fridge_on(name, "Cord"))
  title = "Checklist for {name}"
  expect fits(text)
  expect text.starts_with("{title}\n{"=".repeat(title.size)}\n\n") == (title.size <= 76)
  if name.size <= 35 {
    expect text.contains("\n{name.pad_end(7)}    200 W  3,000 W       1,400 W  3,500 W\nCord ")
  }
}

const example_sheets: [u8] = embed "golden/camp.txt"

test "the example's sheets are as they've always been" {
  expect document(plan_from(example)).bytes == example_sheets
}
