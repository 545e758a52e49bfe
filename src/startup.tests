import ./model {
  Camp, Kitchen, appliance_at, can_start, generator_rows, order_below, reading, rows_above, tripped,
}
import ./samples { essential, generator, kitchen, optional, outline }

fn rows(order: [Load]) -> List<Size> { order.map(load => load.row) }

test "the fridge is moved ahead of the urn" {
  offer = better_order(Circuit.of(kitchen(), 0)) else panic("there's no offer")
  expect rows(offer) == [4, 2, 5]
}

test "it's the surge that decides, and not the total at starting" {
  plan = outline([
    (0, generator("G", 2000, 2000)),
    (1, optional("Mixer", 1500, surge: 100)),
    (1, essential("Fridge", 200, surge: 600)),
  ])
  expect rows(best_order(Circuit.of(plan, 0).order)) == [2, 1]
}

test "an order that's as good as the best is left alone" {
  plan = outline([
    (0, generator("G", 3000, 3000)),
    (1, optional("Lamp", 50)),
    (1, essential("Fridge", 200, surge: 600)),
    (1, optional("Urn", 1500)),
  ])
  expect better_order(Circuit.of(plan, 0)) is none
}

test "an order passes just when switching it on trips nothing" (random: Kitchen) {
  plan = random.plan()
  circuit = Circuit.of(plan, 0)
  expect circuit.passes() == tripped(plan, rows(circuit.order)).is_empty()
}

test "the offer works whenever trying every order finds one that does" (random: Kitchen) {
  plan = random.plan()
  circuit = Circuit.of(plan, 0)
  offer = better_order(circuit) else circuit.order
  expect tripped(plan, rows(offer)).is_empty() == can_start(plan, rows(circuit.order))
}

test "an order is offered just when it lowers a peak, and ties keep the lead's order" (
  random: Camp,
) {
  plan = random.plan()
  for top in generator_rows(plan) {
    order = order_below(plan, top)
    best = order.sorted_by(at => -Int(appliance_at(plan, at).surge))
    helps = order
      .flat_map(at => rows_above(plan, at))
      .any(line => reading(plan, line, best).peak < reading(plan, line, order).peak)
    expect better_order(Circuit.of(plan, top)).map(offer => rows(offer))
      == if helps { best } else { none }
  }
}
