import /test/example { example }
import ./desk { Columns, Desk, Rows, down, end, escape, ink, nothing_to_change, page_down }
import ./disk { plan_from }
import ./item { Item }
import ./layouts { random_plan }
import ./model { generator_rows, order_below, tripped_by_restart, wiring, with_locks }
import ./samples { NameWords, cord, essential, generator, optional, outline, with_longer_names }

test "the example is rewired with three plugs, and one z takes it back" {
  plan = plan_from(example)
  var desk = Desk.new(plan)
  _ = desk.press(each("1", "2"))
  expect desk.rewire() == [
    "✓ 3 plugs change (0 unplugged), and then every generator passes.",
    "→ Move Soup warmer from Orange cord to Black cord.",
    "→ Move Freezer ★ from Yellow cord to Orange cord.",
    "→ Plug Fan, now unplugged, into Black cord.",
  ]
  _ = desk.press(escape)
  expect desk.app.dialog is :closed and desk.app.plan.value == plan and not desk.app.can_undo()

  screen = desk.press("r\r1")
  expect screen.contains("✓ 3 generators pass") and screen.contains("1,560/1,560 W")
  expect desk.order("Red Honda") == "Fridge, Freezer, Work lights"
  expect desk.order("Old Champion") == "Water pump, Fan, Rice cooker, Soup warmer"
  expect wiring(desk.app.plan.value)["Spare cord"] is none
  expect desk.rewire() == [nothing_to_change]
  _ = desk.press("\rz")
  expect desk.app.plan.value == plan and not desk.app.can_undo()
}

test "r swaps two appliances, and the selection stays with its item" {
  var desk = Desk.new(outline([
    (0, generator("Big", 3000, 3500, outlets: 1)),
    (1, optional("Radio", 20)),
    (0, generator("Small", 1000, 1200, outlets: 1)),
    (1, essential("Pump", 750, surge: 1000)),
  ]))
  _ = desk.press(end)
  expect desk.rewire()[1..]
    == ["→ Move Radio from Big to Small.", "→ Move Pump ★ from Small to Big."]
  _ = desk.press("\r")
  expect desk.order("Big") == "Pump" and desk.order("Small") == "Radio"
  expect desk.app.plan.name(desk.app.selected) == "Pump"
}

test "r moves essential appliances to make room for another" {
  var desk = Desk.new(outline([
    (0, generator("Left", 1000, 1000, outlets: 2)),
    (1, essential("A", 500)),
    (1, essential("B", 400)),
    (0, generator("Right", 1000, 1000, outlets: 3)),
    (1, essential("C", 500)),
    (1, essential("D", 300)),
    (0, essential("E", 300)),
  ]))
  expect desk.rewire()[1..] == [
    "→ Move B ★ from Left to Right.",
    "→ Move C ★ from Right to Left.",
    "→ Plug E ★, now unplugged, into Right.",
  ]
  _ = desk.press("\r")
  expect desk.order("Left") == "A, C" and desk.order("Right") == "D, B, E"
}

test "an optional appliance makes way for an essential one, but not for two optional ones" {
  honda = generator("Honda", 2000, 2000, outlets: 3)
  urn = optional("Urn", 1500)
  var desk = Desk.new(outline([
    (0, honda),
    (1, urn),
    (1, optional("Lamp", 300)),
    (0, essential("Hot box", 900)),
  ]))
  expect desk.rewire() == [
    "✓ 2 plugs change (1 unplugged), and then every generator passes.",
    "→ Unplug Urn from Honda.",
    "→ Plug Hot box ★, now unplugged, into Honda.",
    "✗ Urn is left without power: not enough power.",
  ]
  _ = desk.press("\r")
  expect desk.order("Honda") == "Lamp, Hot box"

  desk = Desk.new(outline([
    (0, honda),
    (1, urn),
    (0, optional("Warmer", 800)),
    (0, optional("Toaster", 800)),
  ]))
  expect desk.rewire() == [
    nothing_to_change,
    "✗ Warmer is left without power: not enough power.",
    "✗ Toaster is left without power: not enough power.",
  ]
}

test "r removes a restart caution if it can, and otherwise lists it" {
  honda: List<(Size, Item)> = [
    (0, generator("Honda", 3000, 3500, outlets: 1)),
    (1, cord("Orange cord", 1800)),
  ]
  (fridge, warmer) = (essential("Fridge", 200, surge: 1200), optional("Warmer", 800))
  yamaha = generator("Yamaha", 1000, 1200, outlets: 1)
  var desk = Desk.new(outline(honda + [(2, fridge), (2, warmer), (0, yamaha)]))
  expect desk.rewire()[1..] == ["→ Move Warmer from Orange cord to Yamaha."]

  caution = [
    "! If Fridge restarts with everything on, Orange cord reaches 2,200 W,",
    "and is rated for 1,800 W.",
  ].join(" ")
  desk = Desk.new(outline(honda + [(2, fridge), (2, warmer)]))
  expect desk.rewire().join(" ") == "{nothing_to_change} {caution}"

  desk = Desk.new(outline(honda + [(2, warmer), (2, fridge)]))
  expect desk.rewire().join(" ")
    == "✓ Only orders change, and then every generator passes. → Honda gets a new order. {caution}"
  _ = desk.press("\r")
  expect desk.order("Honda") == "Fridge, Warmer"
}

test "with nothing to change, r gives each reason, and Enter adds no step to undo" {
  plan = outline([
    (0, generator("Honda", 2000, 2400, outlets: 1)),
    (1, essential("Hot box", 900)),
    (0, cord("Spare cord", 1800)),
    (1, optional("Radio", 20)),
    (0, optional("Urn", 1500)),
    (0, essential("Pump", 750, surge: 1700)),
  ])
  var desk = Desk.new(plan)
  expect desk.rewire() == [
    nothing_to_change,
    "✗ Radio is left without power: no free outlet.",
    "✗ Urn is left without power: not enough power.",
    "✗ Pump ★ is left without power: too big.",
  ]
  _ = desk.press("\r")
  expect desk.app.dialog is :closed and desk.app.plan.value == plan and not desk.app.can_undo()
}

test "if an essential appliance can't keep its power, r proposes nothing and points to s" {
  plan = outline([
    (0, generator("Honda", 3000, 3500, outlets: 2)),
    (1, essential("Oven", 5000)),
    (1, optional("Lamp", 60)),
  ])
  var desk = Desk.new(plan)
  said = desk.rewire().join(" ")
  expect said.starts_with("✗ Found no wiring") and said.contains("✗ Oven ★ is too big.")
  expect said.contains("press s")
  _ = desk.press("\r")
  expect desk.app.dialog is :closed and desk.app.plan.value == plan and not desk.app.can_undo()
  _ = desk.press("s")
  expect desk.order("Honda") == ""
  expect desk.rewire()[1..]
    == ["→ Plug Lamp, now unplugged, into Honda.", "✗ Oven ★ is left without power: too big."]
}

test "Enter changes just the plugs that were listed, and leaves the cautions that were" (
  seed: Int,
  locks: Int,
) {
  before = with_locks(random_plan(seed, 4, 7), locks)
  var desk = Desk.new(before)
  _ = desk.press("r")
  said = desk.offered()
  _ = desk.press("\r")
  after = desk.app.plan.value
  if said[0].text.starts_with("Found no wiring") {
    expect after == before
    return
  }

  for name in desk.locked_names() { expect wiring(after)[name] == wiring(before)[name] }
  dark = after.unpowered_appliances().map(at => copy after.name(at))
  var changes = List<Text>(), leftovers = List<Text>()
  for row in before.rows {
    name = if row.item.is_essential() { "{row.item.name} ★" } else { copy row.item.name }
    if dark.has(row.item.name) { leftovers.push("{name} is left without power") }
    match (wiring(before)[row.item.name], wiring(after)[row.item.name]) {
      (some(from), some(to)) => if from != to { changes.push("Move {name} from {from} to {to}.") }
      (some(from), none) => changes.push("Unplug {name} from {from}.")
      (none, some(to)) => changes.push("Plug {name}, now unplugged, into {to}.")
      (none, none) => {}
    }
  }

  advice = said.filter(found => found.tone is :advice).map(found => found.text)
  expect advice.filter(text => not text.ends_with("gets a new order.")) == changes
  expect said.filter(found => found.tone is :bad).map(found => copy found.text.cut(':').0)
    == leftovers
  at_risk =
    generator_rows(after).flat_map(top => tripped_by_restart(after, order_below(after, top)).keys())
  cautions = said.filter(found => found.tone is :caution)
  expect cautions.size == at_risk.size
  for line in at_risk {
    expect cautions.any(found => found.text.contains(" {after.name(line)} reaches"))
  }
}

test "all of a proposal can be read, whatever the window and the names" (
  seed: Int,
  words: NameWords,
  size: (Columns, Rows),
  is_by_page: Bool,
) {
  set_time_limit(120s)
  var desk = Desk.new(with_longer_names(random_plan(seed, 4, 8), words))
  desk.session.resize((size.0, size.1))
  _ = desk.press("r")
  expect desk.can_read_proposal(if is_by_page { page_down } else { down })
}

test "100 appliances all get an outlet, and each can be read in the smallest window" {
  set_time_limit(120s)
  plan = outline(
    List.filled_by(5, number => (Size(0), generator("G{number}", 2000, 2000, outlets: 20)))
      + List.filled_by(100, number => (Size(0), essential("A{number}", 100)))
  )
  var desk = Desk.new(plan)
  desk.session.resize((30, 14))
  expect ink(desk.press("r")).contains(ink("It may not be the best"))
  expect desk.offered().count(found => found.text.starts_with("Plug A")) == 100
  expect desk.can_read_proposal(page_down)
  _ = desk.press("\r")
  expect desk.app.reviews.value.map(
    reviewed => (reviewed.verdict is :passes, reviewed.draws[0].running)
  ) == List.filled(5, (true, 2000))
  _ = desk.press("z")
  expect desk.app.plan.value == plan
}

test "a large plan with no wiring found says that there may be one, unless something is too big" {
  set_time_limit(120s)
  watts = each(100, 1001)
  var desk = Desk.new(
    outline(
      [(0, generator("G", 1000, 1000, outlets: 15)), (1, essential("First", watts))]
        + List.filled_by(14, number => (Size(1), essential("A{number}", 100)))
    )
  )
  said = desk.rewire().join(" ")
  expect said.contains("Found no wiring")
    and said.contains("There may still be one") == (watts == 100)
  expect said.contains("too big") == (watts == 1001)
}
