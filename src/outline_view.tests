import ./desk { Desk, down, end, home, table_rows }
import ./model { Camp, generator_rows, order_below, reading, rows_above, tripped }
import ./samples { essential, generator, kitchen, outline }

test "the outline shows the load on every cord" {
  var desk = Desk.new(kitchen())
  screen = desk.press("")
  expect screen.contains("✗ 1 generator fails  ! 2 without power")
  expect screen.contains("""
    Item                               Outlets       Running  Startup peak Load
    Honda                                  2/4 1,500/3,000 W 2,400/3,500 W ████▒▒··
    ├ Orange cord                          2/3 1,200/1,800 W 2,400/1,800 W ✗ OVER
    │ ├ Urn                                          1,000 W
    │ └ Strip                              1/2   200/1,500 W 1,400/1,500 W ██▒▒▒▒▒▒
    │   └ Fridge ★                                     200 W      +1,200 W
    └ Lights ★                                         300 W
    Yamaha                                 0/1     0/2,000 W     0/2,000 W ········
    Spare cord                             1/3     0/1,200 W     0/1,200 W no power
    └ Radio                                             20 W               no power
    Freezer ★                                          300 W      +1,500 W no power
    """)
}

test "the outline has the load on every line, and marks just those that trip" (random: Camp) {
  plan = random.plan()
  var desk = Desk.large(plan)
  screen = desk.press("")
  var failing = Set<Size>(), stranded = 0
  for at, row in table_rows(screen, plan.rows.size) {
    top = rows_above(plan, at).last() else at
    has_power = generator_rows(plan).has(top)
    expect row.words().has(plan.name(at)) and row.ends_with("no power") == not has_power
    if plan.rows[at].item.kind is :appliance(_) {
      if not has_power { stranded += 1 }
    } else if has_power {
      order = order_below(plan, top)
      now = reading(plan, at, order)
      expect row.contains(
        " {now.running.with_commas()}/{now.rating.with_commas()} W {now.peak.with_commas()}/{now.surge_rating.with_commas()} W "
      )
      expect row.ends_with("✗ OVER") == tripped(plan, order).has(at)
      if row.ends_with("✗ OVER") { failing.add(top) }
    }
  }

  summary = screen.lines()[0]
  expect if failing.is_empty() {
    not summary.contains("✗")
  } else {
    summary.contains("✗ {failing.size} generator")
  }

  expect summary.contains("✓") == (failing.is_empty() and not generator_rows(plan).is_empty())
  expect summary.ends_with("! {stranded} without power") == (stranded > 0)
}

test "a load is red only once it's past its rating" {
  over = each(0, 1)
  var desk =
    Desk.new(outline([(0, generator("G", 1000, 1500)), (1, essential("Pump", 1000 + over))]))
  frame = desk.frame()
  red = frame.runs()[3].filter(run => run.style.color == :red).map(run => copy run.text.trim())
  expect red == if over == 1 { ["1,001/1,000 W", "✗ OVER"] } else { [] }
}

// The next key acts on the selection, so it mustn't stray to another item or generator.
test "the selection stays with the item that was changed" {
  (keys, selected) = each(
    (down + "u", "Orange cord"),
    (down.repeat(7) + "u", "Spare cord"),
    (down.repeat(2) + "x", "Strip"),
    (end + "x", "Radio"),
    (down.repeat(4) + "o", "Fridge"),
    (down.repeat(4) + "x" + home + "z", "Fridge"),
    ("aKettle\r2500\r\r\rp" + down.repeat(3) + "\rs", "Yamaha"),
    (end + "p" + down.repeat(3) + "\r" + home + down.repeat(6) + "2", "Yamaha"),
  )
  var desk = Desk.new(kitchen())
  _ = desk.press(keys)
  expect desk.app.plan.name(desk.app.selected) == selected
}
