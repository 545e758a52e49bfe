import ./desk { Columns, Desk, Rows, end, page_down }
import ./model { Camp }
import ./samples { NameWords, crowded_cord, kitchen, with_longer_names }

test "the checklists scroll from the first generator to what has no power" {
  var desk = Desk.new(kitchen())
  expect desk.press("3").contains("DO NOT START")
  expect desk.press("1o3").contains("[ ] 1. Fridge")
  expect desk.press(end).contains("Freezer (ESSENTIAL)")
}

test "a narrow screen doesn't cut the names off a checklist" {
  var desk = Desk.new(crowded_cord())
  desk.session.resize((40, 24))
  screen = desk.press("3")
  expect screen.contains("Insulin") and screen.contains("cabinet")
}

test "every checklist can be read to its end, whatever the window and the names" (
  random: Camp,
  words: NameWords,
  size: (Columns, Rows),
) {
  plan = with_longer_names(random.plan(), words)
  var desk = Desk.new(plan)
  desk.session.resize((size.0, size.1))
  _ = desk.press("3")
  printed = checklist.document(plan).replace("\x0c", "")
  expect desk.can_read(
    printed,
    page_down,
    screen => copy screen.lines()[2..].join("\n").cut_text("w write").0,
  )
}
