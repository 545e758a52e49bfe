import ./model { Camp, orders, order_below, rows_above, wiring }
import ./samples { cord, essential, generator, kitchen, optional, outline }

test "an item is plugged into the nearest row before it that's less deep" {
  plan = kitchen()
  expect plan.parent(4) == 3 and plan.parent(3) == 1 and plan.parent(5) == 0
  expect plan.parent(0) is none and plan.parent(7) is none
  expect plan.branch_end(0) == 6 and plan.branch_end(1) == 5 and plan.branch_end(9) == 10
}

test "only what's plugged in directly takes an outlet" {
  expect kitchen().plug_count(0) == 2 and kitchen().plug_count(1) == 2
  expect kitchen().plug_count(6) == 0
}

test "what's on a loose cord has no power" {
  expect kitchen().generator_of(4) == 0 and kitchen().generator_of(6) == 6
  expect kitchen().generator_of(8) is none
}

test "rows that can't be wired up are refused" {
  lamp = optional("Lamp", 60)
  fan = optional("Fan", 60)
  expect outline([(0, cord("C", 900, outlets: 1)), (1, lamp), (1, fan)]) fails :too_few_outlets("C")
  expect outline([(0, lamp), (1, fan)]) fails :too_few_outlets("Lamp")
  expect outline([(1, lamp)]) fails :too_deep("Lamp")
  expect outline([(0, cord("C", 900)), (2, lamp)]) fails :too_deep("Lamp")
  expect outline([(0, cord("C", 900)), (1, generator("G", 9, 9))]) fails :generator_plugged_in("G")
  expect outline([(0, lamp), (0, cord("lamp", 900))]) fails :name_taken("lamp")
}

fn Plan.sketch(self) -> Text {
  @rows.map(row => ">".repeat(row.depth) + row.item.name).join(", ")
}

test "a new generator goes before the loose items, and anything else after them" {
  var plan = Plan.empty()
  expect plan.add(optional("Lamp", 60)) == 0
  expect plan.add(generator("G", 900, 900)) == 0
  expect plan.add(cord("C", 900)) == 2
  expect plan.sketch() == "G, Lamp, C"
}

test "a new generator comes between no plug and its outlet" {
  var plan = kitchen(), expected = wiring(kitchen())
  expected["G"] = none
  expect plan.add(generator("G", 900, 900)) == 7 and wiring(plan) == expected
}

test "a cord takes its branch with it" {
  var plan = kitchen()
  expect plan.plug(3, 6) == 5
  expect plan.sketch().starts_with("Honda, >Orange cord, >>Urn, >Lights, Yamaha, >Strip, >>Fridge,")
  plan.unplug([5])
  expect plan.sketch().ends_with("Yamaha, Spare cord, >Radio, Freezer, Strip, >Fridge")
}

test "nothing goes into a full item, an appliance or its own branch" {
  var plan = kitchen()
  _ = plan.plug(9, 6)
  expect plan.name(9) == "Radio" and not plan.can_plug(9, 6) and not plan.can_plug(9, 2)
  expect not plan.can_plug(1, 1) and not plan.can_plug(1, 3) and not plan.can_plug(6, 0)
}

test "removing a cord leaves what was on it" {
  var plan = kitchen()
  plan.remove(1)
  expect plan.sketch() == "Honda, >Lights, Yamaha, Spare cord, >Radio, Freezer, Urn, Strip, >Fridge"
}

test "an edit that's refused changes nothing" {
  var plan = kitchen()
  expect plan.replace(1, cord("Orange cord", 1800, outlets: 1)) fails :too_few_outlets(_)
  expect plan.add(essential("FRIDGE", 1)) fails :name_taken(_)
  expect plan == kitchen()
}

test "an appliance keeps its turn on the same generator, and goes last on another" {
  var plan = kitchen()
  urn = plan.plug(2, 0)
  expect turn_order(plan.rows)[2] == urn
  moved = plan.plug(urn, 6)
  expect turn_order(plan.rows).last() == moved
}

test "an appliance keeps its place among equal turns when it moves to another cord" {
  var plan = Plan.of(kitchen().rows.map(row => Row { ..row, turn: 0 }))
  _ = plan.plug(2, 0)
  expect orders(plan)["Honda"] == ["Urn", "Fridge", "Lights"]
}

type Pick = Int where 0 <= it < 10
type Change = plug(Pick, Pick) | unplug(Pick) | remove(Pick)

test "each edit changes just the plugs that it names, and loses no item" (changes: List<Change>) {
  var plan = kitchen(), expected = wiring(kitchen())
  for change in changes {
    match change {
      :plug(at, target) => if max(at, target) < plan.rows.size and plan.can_plug(at, target) {
        name = copy plan.name(at)
        expected[name] = copy plan.name(target)
        place = plan.plug(at, target)
        expect plan.name(place) == name
      }
      :unplug(at) => if at < plan.rows.size {
        expected[plan.name(at)] = none
        plan.unplug([at])
      }
      :remove(at) => if at < plan.rows.size {
        _ = expected.swap_remove(plan.name(at))
        for _, edit above in expected {
          if above == plan.name(at) { above = none }
        }

        plan.remove(at)
      }
    }

    expect wiring(plan) == expected
    expect plan.rows.all(row => kitchen().rows.any(first => first.item == row.item))
  }
}

test "a move keeps each startup order, and what's new to a generator starts last" (
  random: Camp,
  picks: List<(u8, u8)>,
) {
  var plan = random.plan()
  for (first, second) in picks.first_items(6) {
    (at, target) = (first % plan.rows.size, second % plan.rows.size)
    if not plan.can_plug(at, target) { continue }
    top = rows_above(plan, target).last() else target
    var expected = orders(plan), plugs = wiring(plan)
    plugs[plan.name(at)] = copy plan.name(target)
    if not rows_above(plan, at).has(top) {
      branch = if plan.rows[at].item.kind is :appliance(_) { [at] } else { order_below(plan, at) }
      moved = branch.map(row => plan.rows[row].item.name)
      for name, edit order in expected {
        order.retain(appliance => not moved.has(appliance))
        if name == plan.name(top) { order.extend(moved) }
      }
    }

    _ = plan.plug(at, target)
    expect wiring(plan) == plugs and orders(plan) == expected
  }
}

test "a plug can go in just where there's a free outlet that it doesn't feed" {
  plan = kitchen()
  expect [0, 1, 2, 3, 4, 5, 6, 7, 8, 9].map(
    at => [0, 1, 2, 3, 4, 5, 6, 7, 8, 9].filter(target => plan.can_plug(at, target))
  )
    == [
      [],
      [6, 7],
      [0, 3, 6, 7],
      [0, 6, 7],
      [0, 1, 6, 7],
      [1, 3, 6, 7],
      [],
      [0, 1, 3, 6],
      [0, 1, 3, 6],
      [0, 1, 3, 6, 7],
    ]
}

test "two appliances swap, though no outlet is free" {
  big = generator("Big", 3000, 3500, outlets: 1)
  small = generator("Small", 1000, 1200, outlets: 1)
  var plan =
    outline([(0, big), (1, optional("Radio", 20)), (0, small), (1, essential("Pump", 750))])
  expect plan.replug([Move { appliance: 1, to: 2 }, Move { appliance: 3, to: 0 }]) == [0, 3, 2, 1]
  expect plan.rows.map(row => (row.depth, row.item.name[..]))
    == [(0, "Big"), (1, "Pump"), (0, "Small"), (1, "Radio")]
}

test "moves that would overfill an outlet are refused" {
  var plan = kitchen()
  expect plan.replug([
    Move { appliance: 2, to: 6 },
    Move { appliance: 9, to: 6 },
  ]) fails :too_few_outlets("Yamaha")
  expect plan == kitchen()
}

test "moving several appliances changes just their plugs" (random: Camp, picks: List<(u8, u8)>) {
  before = random.plan()
  var plan = copy before, expected = wiring(before), moves = List<Move>()
  for (first, second) in picks.first_items(8) {
    (at, target) = (first % before.rows.size, second % before.rows.size)
    if before.rows[at].item.kind is not :appliance(_) or moves.any(move => move.appliance == at) {
      continue
    }

    to: Size? = if before.rows[target].item.kind is :appliance(_) { none } else { target }
    moves.push(Move { appliance: at, to })
    expected[before.name(at)] = to.map(line => copy before.name(line))
  }

  if before.rows.any(row => expected.count((_, above) => above == row.item.name) > 8) { return }

  places = plan.replug(moves)
  expect wiring(plan) == expected and plan.rows.size == before.rows.size
  for at, row in before.rows {
    expect plan.rows[places[at]].item == row.item and plan.rows[places[at]].turn == row.turn
  }
}
