import codec
import sha256
import ./layouts {
  best_rank, free_outlets, keeping, locked_alone, passes, powered_lines, present_layout,
  random_plan, rank, unlocked_rows, would_carry,
}
import ./model {
  appliance_at, generator_rows, order_below, orders, rows_above, tripped, wiring, with_locks,
}
import ./review_report
import ./samples { cord, essential, generator, kitchen, locked, optional, outline }

fn rewired(plan: Plan) -> Rewiring? {
  :found(rewiring) = propose(plan, review.all(plan)).outcome else return none
  rewiring
}

type Lines = Int where 0 <= it <= 6
type Appliances = Int where 0 <= it <= 9

test "just the listed plugs change, no essential loses power, and every generator passes" (
  seed: Int,
  lines: Lines,
  appliances: Appliances,
  locks: Int,
) {
  before = with_locks(random_plan(seed, lines, appliances), locks)
  rewiring = rewired(before) else return
  after = rewiring.after
  var expected = wiring(before)
  for move in rewiring.moves {
    expect before.rows[move.appliance].item.kind is :appliance(moved) and not moved.is_locked
    to = move.to.map(line => copy before.name(line))
    expect expected[before.name(move.appliance)] != to
    expected[before.name(move.appliance)] = to
  }

  expect wiring(after) == expected
  expect rewiring.places.map(at => after.rows[at].item) == before.rows.map(row => row.item)
  for top in generator_rows(after) { expect tripped(after, order_below(after, top)).is_empty() }
  for at, plug in present_layout(before) {
    if present_layout(after)[rewiring.places[at]] is not none { continue }
    expect plug is none or not before.rows[at].item.is_essential()
    expect wiring(after)[before.name(at)]
      == if plug is none { wiring(before)[before.name(at)] } else { none }
  }

  // There's nothing more to gain.
  expect rewired(after)?.after == after
}

test "the proposal is the best wiring, or else no wiring keeps the essentials running" (
  seed: Int,
  locks: Int,
) {
  set_time_limit(120s)
  plan = with_locks(random_plan(seed, 3, 5), locks)
  var layout = present_layout(plan)
  empty = keeping(layout, _ => false)
  best = best_rank(plan, locked_alone(plan), unlocked_rows(plan))
  answer = propose(plan, review.all(plan))
  expect answer.is_exact
    and (answer.outcome is :overloaded_by_locks(_)) == not passes(plan, locked_alone(plan))
  match answer.outcome {
    :overloaded_by_locks(lines) => {
      locked =
        layout.keys().filter(at => layout[at] is not none and appliance_at(plan, at).is_locked)
      expect lines
        == tripped(plan, locked.sorted_by(at => -Int(appliance_at(plan, at).surge))).keys().sorted()
    }
    :found(rewiring) => {
      for move in rewiring.moves { layout[move.appliance] = move.to }
      expect rank(plan, layout) == best and best[0] == 0
    }
    :not_found(too_big) => {
      expect best[0] > 0
      expect too_big == layout.keys().filter(
        at => layout[at] is not none
          and plan.rows[at].item.is_essential()
          and not powered_lines(plan).any(line => would_carry(plan, empty, at, line))
      )
    }
  }
}

test "a generator keeps its order if it passes untouched, and otherwise starts by surge" (
  seed: Int,
  lines: Lines,
  appliances: Appliances,
  locks: Int,
) {
  before = with_locks(random_plan(seed, lines, appliances), locks)
  rewiring = rewired(before) else return
  var reordered = List<Size>()
  for top in generator_rows(before) {
    own = order_below(before, top)
    now = present_layout(before)
      .keys()
      .filter(at => rows_above(rewiring.after, rewiring.places[at]).has(rewiring.places[top]))
    is_touched = rewiring.moves.any(move => (own + now).has(move.appliance))
    passed = tripped(before, own).is_empty()
    if not is_touched and not passed { reordered.push(top) }
    expected = if passed and not is_touched {
      copy own
    } else {
      now.sorted_by(at => (-Int(appliance_at(before, at).surge), own.find(at) else own.size, at))
    }

    expect orders(rewiring.after)[before.name(top)] == expected.map(at => copy before.name(at))
  }

  expect rewiring.reordered == reordered
  expect (rewiring.after == before) == (rewiring.moves.is_empty() and reordered.is_empty())
}

test "each appliance that's left without power has the first reason that holds" (
  seed: Int,
  lines: Lines,
  appliances: Appliances,
  locks: Int,
) {
  plan = with_locks(random_plan(seed, lines, appliances), locks)
  rewiring = rewired(plan) else return
  var layout = present_layout(plan)
  for move in rewiring.moves { layout[move.appliance] = move.to }
  empty = keeping(layout, _ => false)
  full = powered_lines(plan).filter(line => free_outlets(plan, layout, line) == 0)
  expect rewiring.leftovers == layout.keys().filter(at => layout[at] is none).map(at => Leftover {
    appliance: at,
    reason: if appliance_at(plan, at).is_locked {
      :locked
    } else if generator_rows(plan).is_empty() {
      :no_generator
    } else if not powered_lines(plan).any(line => would_carry(plan, empty, at, line)) {
      :too_big
    } else if full.any(line => would_carry(plan, layout, at, line)) {
      :no_free_outlet
    } else {
      :not_enough_power
    },
  })
}

test "a generator whose outlets all hold thin cords has no free outlet for a larger appliance" {
  plan = outline([
    (0, generator("G", 3000, 3000, outlets: 1)),
    (1, cord("Thin", 1000)),
    (0, essential("Oven", 1500)),
  ])
  expect rewired(plan)?.leftovers == [Leftover { appliance: 2, reason: :no_free_outlet }]
}

test "with no generator, that's why an appliance has no power, even on a cord" {
  plan = outline([(0, cord("Spare", 1000)), (1, optional("Radio", 20))])
  expect rewired(plan)?.leftovers == [Leftover { appliance: 1, reason: :no_generator }]
}

test "the checks refuse a move that's unlisted or not made, a dark essential and an overload" {
  before = kitchen()
  urn = Move { appliance: 2, to: 6 }
  lights = Move { appliance: 5, to: 7 }
  var after = copy before
  places = after.replug([urn, lights])
  expect check_moves(before, after, places, [urn, lights])
  expect not check_moves(before, after, places, [urn])
  expect not check_moves(before, after, places, [urn, Move { appliance: 5, to: none }])
  expect not check_essentials(before, after, places)
  expect check_generators(after) and not check_generators(before)
}

// Every verdict and offer, the plan after each generator's advice, and the plan after rewiring.
fn decisions(plan: Plan) -> Text {
  var text = "", results = List<Plan?>()
  for reviewed in review.all(plan) {
    offer = (reviewed.offer else []).map(load => load.row)
    text.add("{review_report.findings(plan, reviewed).map(finding => finding.text)} {offer}\n")
    var advised = copy plan
    reviewed.apply(edit advised)
    results.push(advised)
  }

  results.push(rewired(plan)?.after)
  for after in results {
    text.add("{(after?.rows else []).map(row => (row.item.name, row.depth, row.turn))}\n")
  }

  text
}

// The digests were taken before there were locks. The last two shapes need the larger search.
test "with nothing locked, every verdict, order and wiring is as it's always been" {
  set_time_limit(120s)
  digests = [(3, 5, 200), (6, 9, 50), (8, 16, 6), (12, 30, 4)].map(((lines, appliances, plans)) => {
    text = List.filled_by(plans, seed => decisions(random_plan(seed, lines, appliances))).join("")
    codec.hex(sha256.sha256(text)[..8])
  })

  expect digests == ["b0916c7754ea8794", "7a1afd7d1b8258fb", "5d6012317bb6681e", "e36f5e8bcbee61ca"]
}

test "the checks refuse a change to a locked appliance's plug" {
  var before = kitchen()
  before.replace(2, locked(optional("Urn", 1000)))
  move = Move { appliance: each(2, 5), to: each(some(6), none) }
  var after = copy before
  places = after.replug([move])
  expect check_locks(before, after, places) == (move.appliance != 2)
}
