import random
import ./layouts { free_outlets, keeping, powered_lines, present_layout, random_plan, would_carry }
import ./samples { kitchen }

test "a site has the lines with power, and every appliance with the largest surge first" {
  site = Site.of(kitchen())
  expect site.supplies.map(supply => (supply.row, supply.outlets))
    == [(0, 3), (1, 2), (3, 2), (6, 1)]
  expect site.supplies.map(supply => supply.parent) == [none, 0, 1, none]
  expect site.loads.map(load => load.row) == [9, 4, 2, 5, 8]
  expect site.present == [none, 2, 1, 0, none]
}

test "a load's carriers are the lines that would take it, as a site fills up" (seed: Int) {
  plan = random_plan(seed, 5, 8)
  site = Site.of(plan)
  lines = powered_lines(plan)
  empty = keeping(present_layout(plan), _ => false)
  var rng = random.new(seed), layout = copy empty, wiring: Wiring = site.loads.map(_ => none)
  var order = List.filled_by(site.loads.size, at => Size(at))
  rng.shuffle(edit order)
  for at in order {
    row = site.loads[at].row
    carriers = site.carriers(wiring, at)
    expect carriers.map(carrier => (site.supplies[carrier.supply].row, carrier.has_free_outlet))
      == lines
        .filter(line => would_carry(plan, layout, row, line))
        .map(line => (line, free_outlets(plan, layout, line) > 0))
    expect site.is_too_big(at) == not lines.any(line => would_carry(plan, empty, row, line))
    if rng.choice(carriers.filter(carrier => carrier.has_free_outlet)) is some(chosen) {
      wiring[at] = chosen.supply
      layout[row] = site.supplies[chosen.supply].row
    }
  }
}
