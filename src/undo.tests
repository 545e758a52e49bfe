// Undo and redo, and the notices that say what was deleted, undone or redone.
import /test/example { example }
import ./desk {
  Desk, clear_field, down, end, escape, left_arrow, punctuation, right_arrow, stray_key, up,
}
import ./disk { plan_from }
import ./model { Camp }
import ./plan { Plan }
import ./samples { kitchen, two_appliances }

test "everything can be deleted, and brought back" {
  var desk = Desk.new(kitchen())
  expect desk.press(end + "x".repeat(11)).contains("g for a generator")
  _ = desk.press("z".repeat(11))
  expect desk.app.plan.value == kitchen()
}

test "a rewiring is redone, and undone again, as one change" {
  var desk = Desk.new(plan_from(example))
  before = copy desk.app.plan.value
  _ = desk.press("r\r")
  rewired = copy desk.app.plan.value
  expect desk.press("zy").contains("Redid the rewiring.") and desk.app.plan.value == rewired
  _ = desk.press("z")
  expect desk.app.plan.value == before and not desk.app.can_undo()
}

test "z and y go back and forth through just the plans that the lead has had" (
  random: Camp,
  choices: List<u8>,
) {
  var desk = Desk.large(random.plan()), plans: List<Plan> = [random.plan()], at = 0
  for choice in choices.first_items(20) {
    keys = if choice % 2 == 0 { stray_key(choice / 2) } else { ["z", "y"][choice / 2 % 2] }

    screen = desk.press_and_close(keys)
    if keys == "z" {
      at = max(at - 1, 0)
    } else if keys == "y" {
      at = min(at + 1, plans.size - 1)
    } else if desk.app.plan.value != plans[at] {
      at += 1
      plans = plans[..at] + [desk.app.plan.value]
      expect not screen.contains("Undid") and not screen.contains("Redid")
    }

    expect desk.app.plan.value == plans[at]
    expect screen.contains("z undo") == (at > 0)
      and screen.contains("y redo") == (at < plans.size - 1)
  }
}

test "a deletion is announced" {
  var desk = Desk.new(kitchen())
  expect desk.press("x").contains("Deleted Honda. Press z to undo.")
}

test "z and y say which change they took back or made again" {
  (keys, change) = each(
    ("e\r" + clear_field + "3100\r\r\r", "changing Honda"),
    ("e 2\r\r\r\r", "changing Honda to Honda 2"),
    (end + "p\r", "plugging Freezer into Honda"),
    (down + "u", "unplugging Orange cord"),
    ("x", "deleting Honda"),
    (end + "l", "locking Freezer"),
    (end + "ll", "unlocking Freezer"),
    ("2+", "starting Urn later"),
    ("2" + end + "-", "starting Lights earlier"),
    ("o", "the better order on Honda"),
    ("e\r" + clear_field + "900\r\r\rs", "shedding load on Honda"),
  )
  var desk = Desk.new(kitchen())
  expect desk.press(keys + "z").contains("Undid {change}. Press y to redo.")
  expect desk.press("y").contains("Redid {change}. Press z to undo.")
}

test "a name that's typed with no form open says what it undid, and y brings that back" {
  var desk = Desk.new(Plan.empty())
  _ = desk.press("gHonda\r2000\r2000\r4\r" + "aFridge\r200\r1200\r\r" + "aUrn\r1500\r\r\r")
  before = copy desk.app.plan.value
  screen = desk.press("Pizza oven" + escape)
  expect desk.names() == ["Honda"] and screen.contains("Undid adding Fridge, which removed it.")
  expect screen.contains("y redo")
  expect desk.press("y").contains("Redid adding Fridge.") and desk.names() == ["Honda", "Fridge"]
  screen_2 = desk.press("y")
  expect desk.app.plan.value == before and not screen_2.contains("redo")
  expect desk.press("y") == screen_2 and desk.app.plan.value == before

  expect not desk.press("zaKettle\r900\r\r\ry").contains("redo")
  expect desk.names() == ["Honda", "Fridge", "Kettle"]
}

test "the notice of a deletion outlasts the rest of a name that's typed with no form open" {
  var desk = Desk.new(plan_from(example))
  before = copy desk.app.plan.value
  expect desk.press(desk.going_to("Fridge") + "Mixer" + escape).contains("Deleted Fridge.")
  expect not desk.press(down).contains("Deleted")
  _ = desk.press("z")
  expect desk.app.plan.value == before
}

test "a notice that isn't from x, z or y goes at the next key, even if it replaced one" {
  var desk = Desk.new(two_appliances("Fan", "Lamp"))
  screen = desk.press("xp")
  expect screen.contains("no free outlet") and not screen.contains("Deleted")
  screen_2 = desk.press("k")
  expect not screen_2.contains("no free outlet") and not screen_2.contains("Deleted")
}

test "no key takes an item away unless it's named, until an arrow, a change or another notice" (
  random: Camp,
  choices: List<u8>,
) {
  var desk = Desk.large(random.plan()), gone = List<Text>()
  for choice in choices.first_items(20) {
    keys = stray_key(choice)
    (before, names) = (copy desk.app.plan.value, desk.names())
    screen = desk.press_and_close(keys)
    if desk.app.plan.value != before {
      // A name that's changed in its form is no item gone.
      is_renamed = desk.names().size == names.size and keys is not "z" | "y"
      gone = names.filter(name => not is_renamed and not desk.names().has(name))
    } else if [up, down, left_arrow, right_arrow].any(arrow => arrow == keys) {
      expect not screen.contains(". Press z") and not screen.contains(". Press y")
      gone.clear()
    } else if screen.contains("no free outlet") {
      gone.clear()
    }

    notice =
      screen.lines().first_where(line => line.contains(". Press z") or line.contains(". Press y"))
    expect gone.all(
      name => notice is some(line)
        and line.words().any(word => word.trim_chars(punctuation) == name)
    )
  }
}
