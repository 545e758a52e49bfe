import ./desk { Columns, Desk, Rows, down, end }
import ./model { Camp }
import ./samples { NameWords, crowded_cord, kitchen, with_longer_names }

test "the findings follow the selection" {
  var desk = Desk.new(kitchen())
  expect desk.press(down.repeat(4)).contains("Honda needs a better order")
  expect desk.press(down.repeat(2)).contains("Yamaha passes")
  expect desk.press(end).contains("It isn't connected to a generator.")
}

test "a proposal that's too long for its panel doesn't hide the essential appliance" {
  var desk = Desk.new(crowded_cord())
  desk.session.resize((40, 24))
  screen = desk.press("")
  expect screen.contains("unplug 13 (1 essential)") and screen.contains("m more")
  expect desk.press("m").contains("unplug Insulin")
}

test "m is only offered if there's more, and comes back to the top, as new advice does" {
  var desk = Desk.new(crowded_cord())
  expect not desk.press("s").contains("m more")
  desk.session.resize((40, 24))
  expect not desk.press("zm").contains("No order is enough.")
  expect desk.press(each("mm", down + down + "x")).contains("No order is enough.")
}

test "every finding can be read to its end, whatever the window and the names" (
  random: Camp,
  words: NameWords,
  size: (Columns, Rows),
  is_startup: Bool,
) {
  plan = with_longer_names(random.plan(), words)
  var desk = Desk.new(plan)
  desk.session.resize((size.0, size.1))
  _ = desk.press(if is_startup { "2" } else { "1" })
  top = plan.generator_of(desk.app.selected) else return
  expect desk.can_read_findings(desk.findings_for(top))
}
