// Locks on the screen: the key for them, and what s and r then do.
import /test/example { example }
import ./checklist
import ./desk { Desk, clear_field, down, escape, nothing_to_change }
import ./disk { plan_from }
import ./model { wiring }
import ./plan { Plan }
import ./plan_file
import ./samples { cord, essential, generator, kitchen, locked, optional, outline, radio_on_big }

test "l locks and unlocks an appliance, and each press is a step to undo" {
  var desk = Desk.new(kitchen())
  expect desk.press(desk.going_to("Fridge")).contains("l lock")
  screen = desk.press("l")
  expect screen.contains("Fridge ★ ◆") and screen.contains("l unlock")
  expect desk.lock("Urn").contains("Urn ◆")

  // It's only a key of the outline.
  screen_2 = desk.press("2l")
  expect screen_2.contains("Urn ◆") and screen_2.contains("Fridge ★ ◆")
  expect not desk.press("3l").contains("◆") and desk.locked_names() == ["Urn", "Fridge"]

  expect not desk.lock("Urn").contains("Urn ◆")
  for names in [["Urn", "Fridge"][..], ["Fridge"][..]] {
    _ = desk.press("z")
    expect desk.locked_names().join(" ") == names.join(" ")
  }

  _ = desk.press("z")
  expect desk.app.plan.value == kitchen() and not desk.app.can_undo()
}

test "l does nothing on a generator, a cord or an empty plan" {
  (plan, keys) = each((kitchen(), "l"), (kitchen(), down + "l"), (Plan.empty(), "l"))
  var desk = Desk.new(plan)
  _ = desk.press(keys)
  expect desk.app.plan.value == plan and not desk.app.can_undo() and desk.app.screen is :outline
}

test "a locked appliance can be moved, renamed, unplugged and deleted, and keeps its lock" {
  var desk = Desk.new(radio_on_big())
  _ = desk.lock("Radio")
  _ = desk.press("p\r")
  expect desk.order("Small") == "Radio" and desk.locked_names() == ["Radio"]
  _ = desk.press("e" + clear_field + "Wireless\r\r\r\r")
  expect desk.order("Small") == "Wireless" and desk.locked_names() == ["Wireless"]
  _ = desk.press("u")
  expect desk.order("Small") == "" and desk.locked_names() == ["Wireless"]
  _ = desk.press("aKettle\r900\r\r\r")
  expect desk.app.plan.rows.size == 5 and desk.locked_names() == ["Wireless"]
  _ = desk.press(desk.going_to("Wireless") + "x")
  expect desk.app.plan.rows.size == 4 and desk.locked_names().is_empty()
}

test "with the urn locked, the warmer is unplugged instead, and the urn takes its turn" {
  var desk = Desk.new(outline([
    (0, generator("Honda", 2000, 2400)),
    (1, optional("Urn", 1200)),
    (1, optional("Warmer", 800)),
    (1, optional("Lamp", 60)),
    (1, essential("Fridge", 200, surge: 1200)),
  ]))
  expect desk.press("").contains("No order is enough. Unplug Urn.")
  expect desk.lock("Urn").contains("No order is enough. Unplug Warmer.")
  sheet = checklist.document(desk.app.plan.value)
  expect sheet.contains("DO NOT START") and sheet.contains("Unplug Warmer.")
  expect not sheet.contains("Urn")
  expect desk.press("s").contains("Honda passes") and desk.order("Honda") == "Fridge, Urn, Lamp"
}

test "of two essential appliances, s keeps the locked one" {
  var desk = Desk.new(outline([
    (0, generator("Honda", 2000, 2000, outlets: 2)),
    (1, essential("Oven", 1500)),
    (1, essential("Hot box", 900)),
  ]))
  _ = desk.press("s")
  expect desk.order("Honda") == "Hot box"
  _ = desk.press("z")
  _ = desk.lock("Oven")
  expect desk.press("s").contains("Honda passes") and desk.order("Honda") == "Oven"
}

test "a locked optional appliance never costs an essential one its plug" {
  plan = outline([
    (0, generator("Honda", 2000, 2000)),
    (1, locked(optional("Urn", 1500))),
    (1, optional("Lamp", 60)),
    (1, essential("Hot box", 900, surge: 100)),
  ])
  var desk = Desk.new(plan)
  screen = desk.press(each("1", "2") + "so")
  expect desk.app.plan.value == plan and not desk.app.can_undo()
  expect screen.contains("Honda is overloaded") and screen.contains("Locked: Urn.")
  expect not screen.contains("Press s") and screen.contains("Press r")
  sheet = checklist.document(plan)
  expect sheet.contains("DO NOT START") and sheet.contains("Locked: Urn.")
  expect not sheet.contains("nplug")
}

test "with the freezer locked, the example is rewired around it" {
  var desk = Desk.new(plan_from(example))
  plan = copy desk.app.plan.value
  expect desk.lock("Freezer").contains("Freezer ★ ◆")
  said = desk.rewire()
  changes = said[1..]
  expect said[0] == "✓ 4 plugs change (0 unplugged), and then every generator passes."
  expect changes.size == 4
    and changes.all(text => text.starts_with("→") and not text.contains("Freezer"))
  expect ["Move Coffee urn", "Plug Fan"].all(change => changes.any(text => text.contains(change)))
  screen = desk.press("\r")
  expect screen.contains("✓ 3 generators pass") and not screen.contains("without power")
  expect wiring(desk.app.plan.value)["Freezer"] == "Yellow cord"
  _ = desk.press("z")
  expect wiring(desk.app.plan.value) == wiring(plan) and desk.locked_names() == ["Freezer"]
  _ = desk.press("z")
  expect desk.app.plan.value == plan
}

test "a locked spare stays in its box until it's unlocked" {
  var desk = Desk.new(plan_from(example))
  screen = desk.lock("Fan")
  expect screen.contains("It's locked") and not screen.contains("look for an outlet")
  expect desk.rewire()[1..] == [
    "→ Move Soup warmer from Orange cord to Black cord.",
    "→ Move Freezer ★ from Yellow cord to Orange cord.",
    "✗ Fan is left without power: locked.",
  ]

  desk = Desk.new(plan_from(plan_file.encode(desk.app.plan.value)))
  expect desk.locked_names() == ["Fan"] and desk.lock("Fan").contains("look for an outlet")
  expect desk.rewire().has("→ Plug Fan, now unplugged, into Black cord.")
}

test "a locked radio keeps the outlet that the pump needs" {
  var desk = Desk.new(radio_on_big())
  expect desk.rewire()[1..]
    == ["→ Move Radio from Big to Small.", "→ Plug Pump ★, now unplugged, into Big."]
  _ = desk.press(escape)
  _ = desk.lock("Radio")
  expect desk.rewire() == [nothing_to_change, "✗ Pump ★ is left without power: no free outlet."]
}

test "with no generator, r gives that as its reason, unless the appliance is locked" {
  var desk = Desk.new(outline([(0, optional("Lamp", 60))]))
  expect desk.rewire() == [nothing_to_change, "✗ Lamp is left without power: no generator."]
  _ = desk.press("\rl")
  expect desk.rewire() == [nothing_to_change, "✗ Lamp is left without power: locked."]
}

test "if locks leave r no wiring, it names them, and only points to s where that works" {
  (urn, refusal) = each(
    (1500, "and keeps power to every essential appliance that has it."),
    (2001, "and passes. ✗ The locked appliances alone are too much for Honda."),
  )
  kettle = each(1000, 1001)
  plan = outline([
    (0, generator("Honda", 2000, 2000)),
    (1, locked(optional("Urn", urn))),
    (1, essential("Hot box", 1100)),
    (0, generator("Small", 1000, 1000)),
    (1, optional("Kettle", kettle)),
  ])
  var desk = Desk.new(plan)
  advice =
    " → Close this, select another overloaded generator, and press s to unplug what's too much."
  expect desk.rewire().join(" ")
    == "✗ Found no wiring that leaves the locked plugs alone, {refusal} "
      + "! On Honda, locks leave no way to shed load. Locked: Urn."
      + if kettle == 1001 { advice } else { "" }
  _ = desk.press("\r")
  expect desk.app.dialog is :closed and desk.app.plan.value == plan and not desk.app.can_undo()
}

test "r names each line that the locks overload, and then the locks that stop s" {
  var desk = Desk.new(outline([
    (0, generator("Honda", 2000, 2000, outlets: 2)),
    (1, cord("Thin", 1000, outlets: 2)),
    (2, locked(optional("Urn", 1500))),
    (1, locked(essential("Oven", 900))),
  ]))
  expect desk.rewire() == [
    "✗ Found no wiring that leaves the locked plugs alone, and passes.",
    "✗ The locked appliances alone are too much for Honda.",
    "✗ The locked appliances alone are too much for Thin.",
    "! On Honda, locks leave no way to shed load. Locked: Urn, Oven.",
  ]
}

test "an appliance that's locked into a loose cord stays in it, and gets power with it" {
  var desk = Desk.new(outline([
    (0, generator("Honda", 2000, 2000, outlets: 2)),
    (0, cord("Spare", 1200)),
    (1, locked(optional("Radio", 20))),
    (1, optional("Fan", 100, surge: 150)),
  ]))
  expect desk.rewire()[1..]
    == ["→ Move Fan from Spare to Honda.", "✗ Radio is left without power: locked."]
  _ = desk.press("\r")
  _ = desk.press(desk.going_to("Spare") + "p\r")
  expect desk.locked_names() == ["Radio"] and wiring(desk.app.plan.value)["Radio"] == "Spare"
  expect desk.step_rows()
    == ["Honda 1 Fan 100 W +150 W ✓ 1,750 W on Honda", "Honda 2 Radio ◆ 20 W ✓ 1,180 W on Spare"]
}
