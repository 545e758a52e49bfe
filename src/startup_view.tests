import /test/example { example }
import ./desk {
  Desk, delete, down, end, findings_subject, home, left_arrow, right_arrow, table_rows, up,
}
import ./disk { plan_from }
import ./model { Camp, appliance_at, generator_rows, order_below, orders, room, rows_above }
import ./plan { Plan }
import ./samples { cord, essential, generator, kitchen, optional, outline }

test "the startup screen shows the step that fails, and steps can be moved" {
  var desk = Desk.new(kitchen())
  expect desk.press("2").contains("✗ 600 W over Orange cord")
  expect desk.press("-").contains("Honda needs a better order") and not desk.app.can_undo()
  screen = desk.press("+")
  expect screen.contains("Honda passes") and screen.contains("✓ 100 W on Strip")
  expect desk.app.plan.name(desk.app.selected) == "Urn"
}

test "the startup screen has every step, with the least room on the lines above it" (random: Camp) {
  plan = random.plan()
  var desk = Desk.large(plan)
  var shown = desk.step_rows()
  for top in generator_rows(plan) {
    order = order_below(plan, top)
    for step, at in order {
      rooms =
        rows_above(plan, at).reversed().map(line => (line, room(plan, line, order[..step + 1])))
      (line, least) = rooms.min_by(((_, watts)) => watts) else panic("it's below a generator")
      mark = if least >= 0 {
        "✓ {least.with_commas()} W on"
      } else {
        "✗ {(-least).with_commas()} W over"
      }

      row = shown.remove(0)
      appliance = appliance_at(plan, at)
      star = if appliance.is_essential { " ★" } else { "" }
      surge = if appliance.surge > 0 { " +{appliance.surge} W" } else { "" }
      expect row
        == "{plan.name(top)} {step + 1} {plan.name(at)}{star} {appliance.running} W{surge} {mark} {plan.name(line)}"
    }
  }
}

test "minus and plus move an appliance by one step, and stop at the ends" {
  var desk = Desk.new(kitchen())
  _ = desk.press("2" + end)
  for (key, expected) in [
    ("+", "Urn Fridge Lights"),
    ("-", "Urn Lights Fridge"),
    ("-", "Lights Urn Fridge"),
    ("-", "Lights Urn Fridge"),
    ("=", "Urn Lights Fridge"),
  ] {
    _ = desk.press(key)
    expect orders(desk.app.plan.value)["Honda"].join(" ") == expected
  }
}

test "the startup screen's keys are for the selected generator, or else for the first step" {
  var desk = Desk.new(plan_from(example))
  _ = desk.press(desk.going_to("Blue Yamaha") + "2")
  expect desk.highlighted().contains("Freezer")
  _ = desk.press("s")
  expect desk.order("Blue Yamaha") == "Freezer, Phone chargers"

  expect desk.press(desk.going_to("Fan") + "2").contains("Red Honda needs a better order")
  expect desk.highlighted().contains("Soup warmer")
  expect desk.press(each("o", "+")).contains("Red Honda passes")
  expect desk.highlighted().contains("Soup warmer")
}

test "a second s on the startup screen stays with the generator that the first emptied" {
  var desk = Desk.new(outline([
    (0, generator("Honda", 2000, 2000, outlets: 2)),
    (1, essential("Oven", 1500)),
    (1, essential("Hot box", 900)),
    (0, generator("Small", 1000, 1000, outlets: 2)),
    (1, optional("Urn", 1500)),
  ]))
  screen = desk.press("2" + end + each("ss", "s12s", "1s2s") + "-+")
  expect desk.order("Honda") == "Oven, Hot box" and desk.order("Small") == ""
  expect screen.contains("Small passes") and desk.highlighted().contains("Small")

  _ = desk.press(each(home[..], up + up))
  expect desk.highlighted().contains("Oven")
  _ = desk.press("s")
  expect desk.order("Honda") == "Hot box"
}

test "a generator with nothing to start has a row just while it or its cord is selected" {
  var desk = Desk.new(outline([
    (0, generator("Honda", 2000, 2000, outlets: 2)),
    (1, optional("Urn", 1500)),
    (0, generator("Small", 1000, 1000, outlets: 2)),
    (1, cord("Lead", 1200)),
  ]))
  screen = desk.press(desk.going_to("Lead") + "2")
  expect table_rows(screen, 2)[1] == "Small no appliances" and screen.contains("Small passes")
  expect desk.press("-+") == screen and not desk.app.can_undo()

  _ = desk.press("1" + delete)
  expect desk.names() == ["Honda", "Urn", "Small"]
  expect not desk.press("z2" + up).contains("Small")
  expect desk.app.plan.name(desk.app.selected) == "Urn"
}

test "x deletes what was selected before a look at the startup screen" {
  name = each("Fan", "Blue Yamaha")
  var desk = Desk.new(plan_from(example))
  names = desk.names()
  _ = desk.press(desk.going_to(name) + "21x")
  expect names.filter(known => not desk.names().has(known)) == [name]
}

test "looking at other screens never changes the outline's selection" (
  random: Camp,
  row: u8,
  choices: List<u8>,
) {
  var desk = Desk.large(random.plan())
  name = copy desk.app.plan.name(row % desk.app.plan.rows.size)
  _ = desk.press(desk.going_to(name))
  before = desk.highlighted()
  looks: List<Text> = ["1", "2", "3", left_arrow, right_arrow, "m", "3" + down + end, "r"]
  for choice in choices.first_items(8) { _ = desk.press_and_close(looks[choice % looks.size]) }
  _ = desk.press("1")
  expect desk.highlighted() == before and desk.app.plan.name(desk.app.selected) == name
}

type UrnWatts = Int where 0 <= it <= 3000

test "until the selection is moved, the findings' keys leave every other generator alone" (
  random: Camp,
  urn: UrnWatts,
  row: u8,
  choices: List<u8>,
) {
  // Shedding often leaves this generator with nothing to start.
  small = outline([(0, generator("Small", 1000, 1000)), (1, optional("Urn", urn))])
  before = Plan.of(random.plan().rows + small.rows)
  var desk = Desk.large(before)
  name = before.name(row % before.rows.size)
  chosen = findings_subject(desk.press(desk.going_to(name) + each("1", "2", "2" + end)))
  if not orders(before).has(chosen) { return }
  is_loose = before.generator_of(desk.app.selected) is none
  for choice in [u8(0)] + choices.first_items(6) {
    shown = findings_subject(desk.press(["s", "o", "-", "+", "1", "2"][choice % 6]))

    // What has no power is still selected on the outline, if the lead has only looked elsewhere.
    is_back = is_loose and desk.app.screen is :outline and not desk.app.has_changed
    expect shown == if is_back { copy name } else { copy chosen }
    after = orders(desk.app.plan.value)
    expect orders(before).all((other, order) => other == chosen or after[other] == order)
  }
}
