// What holds across the screens. Each screen and dialog has its own tests beside it.
import ./desk { Desk, down, end, escape, home, table_rows }
import ./model { Camp, orders, tripped, wiring }
import ./plan { Plan }
import ./samples { essential, generator, kitchen, outline }

test "an empty plan says how to begin" {
  var desk = Desk.new(Plan.empty())
  expect desk.press("").contains("g for a generator")
}

test "a key with nothing to do changes nothing" {
  var desk = Desk.new(kitchen())
  _ = desk.press(each(down.repeat(7) + "u", end + "p" + escape, "e\r\r\r\r", "u"))
  expect desk.app.dialog is :closed and not desk.app.can_undo()
}

test "an exact fit is ticked on every screen, and one watt more is crossed" {
  (running, surge) = each((1000, 0), (200, 1300))
  over = each(0, 1)
  var desk = Desk.new(outline([
    (0, generator("G", 1000, 1500)),
    (1, essential("Pump", running + over, surge)),
  ]))
  outline_row = table_rows(desk.press(""), 1)[0]
  expect outline_row.ends_with(
    if over == 1 { "✗ OVER" } else if surge == 0 { "████████" } else { "██▒▒▒▒▒▒" }
  )
  screen = desk.press("2")
  expect screen.contains(if over == 1 { "✗ 1 W over G" } else { "✓ 0 W on G" })
  expect screen.contains("✗") == (over == 1)
  expect desk.press("3").contains("DO NOT START") == (over == 1)
}

test "after any keys at any size, the verdicts are those of the plan" (
  choices: List<u8>,
  size: (u8, u8),
) {
  var desk = Desk.new(kitchen())
  desk.session.resize((size.0, size.1 / 4))
  _ = desk.press("")
  for choice in choices.first_items(40) {
    events = desk.session.active_events()
    desk.session.send_event(events[choice % events.size])
    _ = desk.press("")
  }

  plan = desk.app.plan.value
  expect desk.app.reviews.value.size == plan.rows.count(row => row.item.kind is :generator(_))
  for reviewed in desk.app.reviews.value {
    order = reviewed.circuit.order.map(load => load.row)
    expect (reviewed.verdict is :passes) == tripped(plan, order).is_empty()
  }
}

// Keys that are pressed together, with a number that picks a row or an outlet.
type Action =
  | select(u8)
  | screen(u8)
  | add
  | plug(u8)
  | unplug
  | delete
  | reorder
  | shed
  | rewire
  | lock
  | earlier
  | later

type Actions = List<Action> where it.size <= 12

fn Action.keys(self, step: Size) -> Text {
  match self {
    :select(row) => home + down.repeat(row % 12)
    :screen(number) => "{number % 3 + 1}"
    :add => "1aNew{step}\r400\r300\r\r"
    :plug(outlet) => "1p" + down.repeat(outlet % 4) + "\r"
    :unplug => "1u"
    :delete => "1x"
    :reorder => "o"
    :shed => "s"
    :rewire => "r\r"
    :lock => "1l"
    :earlier => "2-"
    :later => "2+"
  }
}

test "each key changes only what it's for, and undo retraces every change" (
  random: Camp,
  actions: Actions,
) {
  var desk = Desk.new(random.plan()), history = List<Plan>()
  for step, action in actions {
    before = copy desk.app.plan.value
    _ = desk.press(action.keys(step))

    // With nothing to plug in, Enter opens the item's form instead.
    desk.app.dialog = :closed
    after = desk.app.plan.value
    if after != before { history.push(before) }

    if action is :lock {
      var rows = copy before.rows
      if edit rows.get(desk.app.selected) is some(row)
          and edit row.item.kind is :appliance(appliance) {
        appliance.is_locked = not appliance.is_locked
      }

      expect after.rows == rows
      continue
    }

    lost = before.rows.count(row => not after.rows.any(kept => kept.item == row.item))
    expect lost == if action is :delete { min(before.rows.size, 1) } else { 0 }
    expect after.rows.size == before.rows.size - lost + Int(action is :add)
    if action is :select(_) | :screen(_) { expect after == before }
    if action is :reorder | :earlier | :later { expect wiring(after) == wiring(before) }
    if action is :add | :unplug | :delete {
      for name, order in orders(after) {
        expect order == orders(before)[name].filter(appliance => order.has(appliance))
      }
    }
  }

  for earlier in history.reversed() {
    _ = desk.press("z")
    expect desk.app.plan.value == earlier
  }

  expect not desk.app.can_undo()
}
