import /test/example { example }
import ./desk { Desk, down, end, outlet_rows }
import ./disk { plan_from }
import ./model { Camp, generator_rows, rows_above, wiring }
import ./samples { cord, kitchen }

test "each outlet is previewed before the plug goes in" {
  var desk = Desk.new(kitchen())
  expect desk.press(end + "p" + down).contains("✗ With it there, Honda needs a better order.")
  expect desk.press(down).contains("✗ With it there, Honda is overloaded.")
  expect desk.press(down).contains("✓ With it there, Yamaha passes.")
  expect desk.app.plan.value == kitchen()
  expect desk.press("\r").contains("└ Freezer") and desk.app.plan.parent(desk.app.selected) == 6
  _ = desk.press("u")
  expect desk.app.selected == 9 and desk.app.plan.name(9) == "Freezer"
}

test "the plug dialog gives each target's free outlets, and the generator that powers it" {
  var desk = Desk.new(plan_from(example))
  expect outlet_rows(desk.press(end + "p"), 5) == [
    "Orange cord 1 Red Honda",
    "Blue Yamaha 1 Blue Yamaha",
    "Black cord 2 Old Champion",
    "Spare cord 3 no power",
    "",
  ]
}

test "in any camp, the plug dialog gives each target's free outlets and its generator" (
  random: Camp,
) {
  var plan = random.plan(), expected = List<Text>()
  _ = plan.add(cord("Spare", 900, outlets: 8))
  for at, row in plan.rows {
    if row.item.kind is :appliance(_) { continue }
    free = 8 - wiring(plan).count((_, above) => above == row.item.name)
    top = rows_above(plan, at).last() else at
    source = if generator_rows(plan).has(top) { plan.name(top) } else { "no power" }
    if free > 0 { expected.push("{row.item.name} {free} {source}") }
  }

  var desk = Desk.large(plan)
  screen = desk.press("aFan\r50\r\r\rp")
  expect outlet_rows(screen, min(expected.size, 10)) == expected.first_items(10)
}

test "p says so when the outlets have run out" {
  var desk = Desk.new(Plan.empty())
  expect desk.press("aFan\r50\r\r\rp").contains("There's no free outlet for Fan.")
  expect not desk.press(down).contains("no free outlet")
}
