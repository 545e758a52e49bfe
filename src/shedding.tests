import ./model { Kitchen, can_shed, can_start, rows_above, with_locks }
import ./plan { Plan }
import ./samples { cord, essential, generator, kitchen, locked, optional, outline }

fn to_unplug(plan: Plan) -> List<Text> {
  proposal = propose(Circuit.of(plan, 0))
  (proposal.optional + proposal.essential).map(load => copy plan.name(load.row))
}

test "nothing is unplugged if a better order is enough" { expect to_unplug(kitchen()).is_empty() }

test "several optional appliances go before one essential one" {
  plan = outline([
    (0, generator("G", 2000, 2000)),
    (1, essential("Sterilizer", 1800)),
    (1, optional("Fan", 300)),
    (1, optional("Radio", 20)),
    (1, optional("Blender", 400)),
  ])
  expect to_unplug(plan) == ["Fan", "Blender"]
}

test "an essential appliance goes only after every optional one on its cord" {
  plan = outline([
    (0, generator("G", 5000, 5000)),
    (1, cord("Thin", 1000)),
    (2, essential("Fridge", 200, surge: 1200)),
    (2, optional("Lamp", 10)),
    (1, optional("Radio", 20)),
  ])
  expect to_unplug(plan) == ["Lamp", "Fridge"]
}

test "the generator keeps room for an essential appliance that its cord can't carry" {
  plan = outline([
    (0, generator("G", 3000, 3000)),
    (1, cord("Thin", 1000)),
    (2, essential("Sterilizer", 1500)),
    (1, optional("Urn", 2000)),
  ])
  expect to_unplug(plan) == ["Urn", "Sterilizer"]
}

test "the smaller draw at starting is kept, whichever has less running or less surge" {
  (small, large) = each(((600, 0), (500, 200)), ((500, 100), (700, 0)))
  is_essential = each(true, false)
  items = [("Large", large), ("Small", small)].map(((name, (running, surge))) => {
    if is_essential { essential(name, running, surge) } else { optional(name, running, surge) }
  })

  expect to_unplug(outline([(0, generator("G", 1000, 1000)), (1, items[0]), (1, items[1])]))
    == ["Large"]
}

test "the smallest draws are kept even where that unplugs more appliances" {
  fridges: List<Text> = ["Fridge 1", "Fridge 2", "Fridge 3"]
  plan = outline(
    [(0, generator("G", 1600, 2400)), (1, essential("Sterilizer", 1500))]
      + fridges.map(name => (Size(1), essential(name, 250, surge: 1300)))
  )
  expect to_unplug(plan) == fridges
}

test "optional appliances go even for an essential one that could never run there" {
  plan = outline([
    (0, generator("G", 3000, 3000)),
    (1, essential("Oven", 5000)),
    (1, optional("Radio", 20)),
  ])
  expect to_unplug(plan) == ["Radio", "Oven"]
}

test "proposals hold up against trying every order" (random: Kitchen, locks: Int) {
  plan = with_locks(random.plan(), locks)
  circuit = Circuit.of(plan, 0)
  if not locks_in_the_way(circuit).is_empty() { return }
  proposal = propose(circuit)
  expect not (proposal.optional + proposal.essential).any(
    cut => plan.rows[cut.row].item.is_locked()
  )
  with_essential = circuit.order.filter(load => not proposal.optional.has(load))
  left = with_essential.filter(load => not proposal.essential.has(load))
  expect can_start(plan, left.map(load => load.row))

  // None of them could have stayed.
  for cut in proposal.optional {
    expect not can_start(plan, (with_essential + [cut]).map(load => load.row))
  }

  for cut in proposal.essential {
    expect not can_start(plan, (left + [cut]).map(load => load.row))
    expect rows_above(plan, cut.row).any(line => {
      left.all(load => load.is_essential or not rows_above(plan, load.row).has(line))
    })
  }
}

fn in_the_way(plan: Plan) -> List<Text> {
  locks_in_the_way(Circuit.of(plan, 0)).map(load => copy plan.name(load.row))
}

test "locked appliances that are too much by themselves are in the way, from one watt over" {
  over = each(0, 1)
  plan = outline([
    (0, generator("G", 5000, 5000)),
    (1, cord("Thin", 1000)),
    (2, locked(essential("Fridge", 200, surge: 700))),
    (2, locked(essential("Oven", 800 + over))),
    (2, optional("Lamp", 10)),
    (1, locked(optional("Radio", 20))),
  ])
  expect in_the_way(plan) == if over == 1 { ["Fridge", "Oven"] } else { [] }
}

test "a locked optional appliance is in the way of an essential one only on an overloaded line" {
  watts = each(1500, 1501)
  plan = outline([
    (0, generator("G", 3000, 3000)),
    (1, cord("Thin", 1000)),
    (2, essential("Sterilizer", 1500)),
    (1, locked(optional("Urn", watts))),
  ])
  expect in_the_way(plan) == if watts == 1501 { ["Urn"] } else { [] }
  if watts == 1500 { expect to_unplug(plan) == ["Sterilizer"] }
}

test "locks are in the way just when no choice of plugs to pull keeps the rules" (
  random: Kitchen,
  locks: Int,
) {
  plan = with_locks(random.plan(), locks)
  expect in_the_way(plan).is_empty() == can_shed(plan, 0)
}
