import ./desk { Columns, Desk, Rows, down, end, findings_part, ink, punctuation }
import ./model {
  Camp, can_shed, can_start, generator_rows, order_below, orders, tripped, wiring, with_locks,
}
import ./samples {
  NameWords, cord, crowded_cord, essential, generator, kitchen, outline, with_longer_names,
}

test "the better order is only taken when the lead says so" {
  var desk = Desk.new(kitchen())
  expect desk.press("s").contains("Press o to take the better order.")
  expect desk.app.plan.value == kitchen()
  screen = desk.press("o")
  expect screen.contains("Honda passes") and not screen.contains("Press o")
}

test "shedding unplugs just what was proposed" {
  var desk = Desk.new(kitchen())
  expect desk.press("aKettle\r1500\r\r\rp" + down + "\ro").contains("Unplug Kettle.")
  expect desk.press("s").contains("Honda passes")
  expect desk.app.plan.unpowered_appliances().map(at => copy desk.app.plan.name(at))
    == ["Radio", "Freezer", "Kettle"]
}

test "shedding one essential appliance leaves the others plugged in" {
  var desk = Desk.new(outline([
    (0, generator("G", 5000, 5000)),
    (1, cord("Thin", 1000)),
    (2, essential("Sterilizer", 1500)),
    (2, essential("Lamp", 10)),
    (1, essential("Fridge", 200, surge: 1200)),
  ]))
  expect desk.press("").contains("so unplug Sterilizer")
  expect desk.press("s").contains("G passes")
  expect orders(desk.app.plan.value)["G"] == ["Fridge", "Lamp"]
}

test "taking the advice unplugs what the screen names, and the rest can start" (
  random: Camp,
  locks: Int,
) {
  before = with_locks(random.plan(), locks)
  for top in generator_rows(before) {
    var desk = Desk.large(before)
    screen = desk.press(down.repeat(top))
    if not can_shed(before, top) {
      expect screen.contains("locks leave no way") and not screen.contains("Press s")
      expect not findings_part(screen).contains("nplug")
      _ = desk.press("so")
      expect desk.app.plan.value == before
      continue
    }

    (_, advice) = screen.cut_text("No order is enough.")
    expect (advice is none) == can_start(before, order_below(before, top))

    named = (advice else "").cut('\n').0.words().map(word => word.trim_chars(punctuation))
    var expected = wiring(before)
    for name, edit above in expected {
      if named.has(name) { above = none }
    }

    expect not desk.locked_names().any(name => named.has(name))
    _ = desk.press(if advice is none { "o" } else { "s" })
    after = desk.app.plan.value
    expect wiring(after) == expected
    expect tripped(after, order_below(after, top)).is_empty()
    expect orders(before)
      .all((name, order) => name == before.name(top) or orders(after)[name] == order)

    _ = desk.press("z")
    expect desk.app.plan.value == before
  }
}

test "the first screen says how many s unplugs, and how many of those are essential" (
  random: Camp,
  words: NameWords,
  size: (Columns, Rows),
) {
  before = with_longer_names(random.plan(), words)
  var desk = Desk.new(before)
  desk.session.resize((size.0, size.1))
  screen = ink(desk.press(""))
  _ = desk.press("s")
  plugs = wiring(desk.app.plan.value)
  cut = before.rows.filter(row => row.depth > 0 and plugs[row.item.name] is none)
  essentials = cut.count(row => row.item.is_essential())
  expect screen.contains(ink("Press s to unplug {cut.size} ({essentials} essential)"))
    == not cut.is_empty()
}

test "r is mentioned with s and with an appliance that has no power, and isn't for checklists" {
  var desk = Desk.large(crowded_cord())
  expect desk.press(each("1", "2")).contains("in the best order. Or r to rewire.")
  desk = Desk.new(kitchen())
  expect desk.press(end).contains("Press r to rewire")
  expect not desk.press("3r").contains("ewire") and desk.app.dialog is :closed
}
