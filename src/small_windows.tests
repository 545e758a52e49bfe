// What stays in sight when a window is too narrow or too short for everything.
import /test/example { example }
import ./desk {
  Columns, Desk, Rows, down, end, findings_part, home, ink, stray_key, table_headings, table_rows,
}
import ./disk { plan_from }
import ./model {
  Camp, appliance_at, generator_rows, order_below, room, rows_above, tripped, with_locks,
}
import ./samples {
  NameWords, cord, crowded_cord, essential, generator, kitchen, locked, not_saved, optional,
  outline, with_longer_names,
}

test "each table leaves out some columns below 72, and more below 44" {
  (columns, outline_headings, startup_headings) = each(
    (
      72,
      "Item Outlets Running Startup peak Load",
      "Generator Step Appliance Running Surge Least room",
    ),
    (each(71, 44), "Item Running Load", "Generator Step Appliance Least room"),
    (43, "Item Load", "Step Appliance Least room"),
  )
  var desk = Desk.new(plan_from(example))
  desk.session.resize((columns, 24))
  expect table_headings(desk.press("1")) == outline_headings
  expect table_headings(desk.press("2")).starts_with(startup_headings)
}

test "a narrow screen keeps the names, the loads and the warnings" {
  var desk = Desk.new(kitchen())
  _ = desk.press("")
  desk.session.resize((44, 24))
  expect desk.press("").contains("├ Orange cord        1,200/1,800 W ✗ OVER")
  expect desk.press(end).contains("It isn't connected")
}

test "a narrow startup screen keeps the names and the room" {
  var desk = Desk.new(kitchen())
  desk.session.resize((44, 24))
  row = table_rows(desk.press("2"), 2)[1]
  expect row.contains("Fridge ★") and row.contains("✗ 600 W")
}

test "a long name doesn't push out the star of an essential appliance" {
  var desk = Desk.new(outline([
    (0, generator("Honda", 3000, 3500)),
    (1, essential("Walk-in refrigerator by the north tent", 200, surge: 1200)),
  ]))
  expect table_rows(desk.press(each("1", "2")), 2).any(row => row.contains("★"))
}

test "at 44 columns, a name of 40 letters keeps both its star and its diamond" {
  var desk = Desk.new(outline([
    (0, generator("Honda", 3000, 3500)),
    (1, locked(essential("F".repeat(40), 200, surge: 1200))),
  ]))
  desk.session.resize((44, 24))
  expect table_rows(desk.press(each("1", "2")), 2).any(row => row.contains("F… ★ ◆"))
}

type TableColumns = Int where 44 <= it <= 100

test "names give way to the stars, the diamonds and the figures, in both tables" (
  random: Camp,
  locks: Int,
  words: NameWords,
  columns: TableColumns,
) {
  plan = with_longer_names(with_locks(random.plan(), locks), words)
  var desk = Desk.new(plan)
  desk.session.resize((columns, 48))
  for at, row in table_rows(desk.press("1"), plan.rows.size) {
    expect row.contains("★") == plan.rows[at].item.is_essential()
    expect row.contains("◆") == plan.rows[at].item.is_locked()
  }

  var shown = desk.step_rows()
  for top in generator_rows(plan) {
    order = order_below(plan, top)
    for step, at in order {
      rooms = rows_above(plan, at).map(line => room(plan, line, order[..step + 1]))
      least = rooms.min() else panic("it's below a generator")
      row = shown.remove(0)

      // The narrowest column has 8 cells, so both marks leave a name 3 letters and its ellipsis.
      word = plan.name(at).cut(' ').0
      expect row.contains(" {step + 1} {word}") or row.contains(" {step + 1} {word[..3]}… ★ ◆")
      expect row.contains("★") == appliance_at(plan, at).is_essential
      expect row.contains("◆") == appliance_at(plan, at).is_locked
      expect row.contains("{if least < 0 { "✗" } else { "✓" }} {least.abs().with_commas()} W")
    }
  }
}

type Cords = Int where 0 <= it <= 40

test "neither a long chain of cords nor the widest figures push the selected name out of sight" (
  cords: Cords,
  columns: Columns,
) {
  most = 9_999_999
  var desk = Desk.new(
    outline(
      [(0, generator("Honda EU2200i number 1", most, most))]
        + List.filled_by(cords, at => (Size(at + 1), cord("Cord {at}", most)))
        + [(cords + 1, locked(essential("Fridge", most, surge: most)))]
    )
  )
  desk.session.resize((columns, 14))
  _ = desk.press(each("1", "2") + end)
  expect desk.highlighted().contains("Fri")
}

test "a small window shows each selected row of the example, and that 2 generators fail" {
  var desk = Desk.new(plan_from(example))
  desk.session.resize(each((30, 14), (40, 14), (40, 24)))
  steps = desk.app.reviews.value.flat_map(reviewed => reviewed.circuit.order.map(load => load.row))
  for (key, rows) in [("1", List.filled_by(16, at => Size(at))), ("2", steps)] {
    var screen = desk.press(key + home)
    for at in rows {
      expect desk.highlighted().contains(desk.app.plan.name(at).first_bytes(11))
      expect screen.contains("✗ 2 generators fail")
      screen = desk.press(down)
    }
  }

  expect desk.press("3").contains("✗ 2 generators fail")
}

test "the mention of r leaves room for the findings, even with every key on offer" {
  var desk = Desk.new(crowded_cord())
  desk.session.resize((30, 14))
  screen = desk.press("2+1")
  expect screen.contains("undo") and ink(screen).contains(ink("r to rewire"))
  expect desk.can_read_findings(desk.findings_for(0))
}

test "the key help for l leaves room for the findings in the smallest window" {
  var desk = Desk.new(crowded_cord())
  desk.session.resize((30, 14))
  expect ink(desk.lock("Insulin fridge")).contains(ink("l unlock"))
  expect desk.can_read_findings(desk.findings_for(0))
}

test "with nothing to start, a long notice and a warning still leave a row of findings" {
  name = "Walk-in refrigerator by the north tent ".repeat(3).trim_end()
  var desk = Desk.new(outline([(0, generator("Honda", 3000, 3500)), (1, optional(name, 200))]))
  desk.session.resize((30, 14))
  desk.warning = not_saved("full", rescue_name: none)
  screen = desk.press(end + "x2")
  expect screen.contains("Deleted Walk-in") and screen.contains("no rescue copy either.")
  expect desk.can_read_findings("✓ Every surge fits in this order.")
}

test "after any keys, a window from 30 by 14 up shows all that matters, and the findings" (
  random: Camp,
  locks: Int,
  words: NameWords,
  size: (Columns, Rows),
  rescue: u16?,
  choices: List<u8>,
) {
  var desk = Desk.new(with_longer_names(with_locks(random.plan(), locks), words))
  file = rescue.map(number => "power-plan-rescue-{number}.json")
  warning = file.map(name => not_saved("the disk is full, ".repeat(words * 3), name))
  desk.session.resize(each((30, 14), (size.0, size.1)))
  for step, choice in choices.first_items(12) {
    screen = if step == 2 {
      // A warning comes with no key pressed.
      desk.warning = warning
      desk.press("")
    } else {
      desk.press_and_close(stray_key(choice))
    }

    if step >= 2 and file is some(name) {
      expect screen.contains("NOT SAVED") and screen.contains(name)
    }

    plan = copy desk.app.plan.value
    failing =
      generator_rows(plan).count(top => not tripped(plan, order_below(plan, top)).is_empty())
    expect failing == 0 or screen.contains(failing.with_noun("generator fails", "generators fail"))
    if not desk.app.has_items() or desk.app.screen is :checklists { continue }

    steps = generator_rows(plan).flat_map(top => order_below(plan, top))
    if desk.app.screen is :outline or steps.has(desk.app.selected) {
      expect desk.highlighted().contains(plan.name(desk.app.selected).first_bytes(3))
    } else {
      expect desk.highlighted().is_blank() == steps.is_empty()
    }
  }

  if not desk.app.has_items() or desk.app.screen is :checklists { return }
  plan = copy desk.app.plan.value
  at = desk.app.subject()
  said = if plan.generator_of(at) is some(top) {
    desk.findings_for(top)
  } else if plan.rows[at].item.is_locked() {
    "! It isn't connected to a generator. → It's locked, so r leaves it as it is."
  } else if plan.rows[at].item.kind is :appliance(_) {
    "! It isn't connected to a generator. → Press r to rewire, and look for an outlet."
  } else {
    "! It isn't connected to a generator."
  }

  // A stray m may have paged on already.
  for _ in 0..said.size {
    if ink(said).starts_with(ink(findings_part(desk.press("")))) { break }
    _ = desk.press("m")
  }

  expect desk.can_read_findings(said)
}
