import ./model { Kitchen, tripped }
import ./samples { cord, essential, generator, kitchen, optional, outline }

test "a load counts against every cord and generator above it" {
  circuit = Circuit.of(kitchen(), 0)
  draws = circuit.lines.map(line => line.draw(circuit.order))
  expect circuit.lines.map(line => line.row) == [0, 1, 3]
  expect draws.map(draw => draw.running) == [1500, 1200, 200]
  expect draws.map(draw => draw.peak) == [2400, 2400, 1400]
  expect draws.all(draw => draw.peak_load?.row == 4)
}

test "the order decides whether a surge fits" {
  var plan = kitchen()
  expect not Circuit.of(plan, 0).passes()
  plan.set_order([4, 2, 5])
  expect Circuit.of(plan, 0).order.map(load => load.row) == [4, 2, 5]
  expect Circuit.of(plan, 0).passes()
}

test "a generator with nothing on it passes" { expect Circuit.of(kitchen(), 6).passes() }

test "a rating may be reached but not passed" {
  over = each(0, 1)
  running = outline([(0, generator("G", 1000, 5000)), (1, optional("Urn", 1000 + over))])
  surging = outline([(0, generator("G", 1000, 1500)), (1, essential("Fridge", 200, 1300 + over))])
  on_cord = outline([
    (0, generator("G", 5000, 5000)),
    (1, cord("C", 1500)),
    (2, essential("Fridge", 200, 1300 + over)),
  ])
  for plan in [running, surging, on_cord] { expect Circuit.of(plan, 0).passes() == (over == 0) }
}

test "the first step with no room is the first that trips something" (random: Kitchen) {
  plan = random.plan()
  circuit = Circuit.of(plan, 0)
  for step in 0..circuit.order.size {
    (line, room) = circuit.tightest_line(step)
    over = tripped(plan, circuit.order[..step + 1].map(load => load.row))
    expect if room < 0 { over.has(line.row) } else { over.is_empty() }
    if room < 0 { return }
  }
}
