import ./layouts {
  Layout, free_outlets, keeping, layout_of, locked_alone, passes, powered_lines, present_layout,
  random_plan, rank, would_carry,
}
import ./model { generator_rows, with_locks }
import ./plan { Plan }
import ./review
import ./samples { essential, generator, locked, optional, outline }

type Lines = Int where 0 <= it <= 8
type Appliances = Int where 0 <= it <= 20
type Rounds = Int where 0 <= it <= 4

// Searches as for a large plan, whatever this one's size.
fn searched(plan: Plan, rounds: Size) -> Layout {
  site = Site.of(plan)
  layout_of(site, improve(site, after_shedding(site, review.all(plan)), rounds))
}

fn has_place_for(plan: Plan, layout: Layout, at: Size) -> Bool {
  powered_lines(plan)
    .any(line => free_outlets(plan, layout, line) > 0 and would_carry(plan, layout, at, line))
}

test "however short the search, its wiring passes and leaves out nothing that has a place" (
  seed: Int,
  lines: Lines,
  appliances: Appliances,
  rounds: Rounds,
  locks: Int,
) {
  set_time_limit(120s)
  plan = with_locks(random_plan(seed, lines, appliances), locks)
  if not passes(plan, locked_alone(plan)) { return }
  found = searched(plan, rounds)
  expect keeping(found, at => plan.rows[at].item.is_locked()) == locked_alone(plan)
  expect passes(plan, found)
  without_optional =
    keeping(found, at => plan.rows[at].item.is_essential() or plan.rows[at].item.is_locked())
  for at, plug in found {
    if plug is not none or plan.rows[at].item.is_locked() { continue }
    expect not has_place_for(plan, found, at)
    if plan.rows[at].item.is_essential() { expect not has_place_for(plan, without_optional, at) }
  }
}

test "the search's wiring ranks at least as high as taking every generator's advice" (
  seed: Int,
  lines: Lines,
  appliances: Appliances,
  rounds: Rounds,
  locks: Int,
) {
  set_time_limit(120s)
  plan = with_locks(random_plan(seed, lines, appliances), locks)
  if review.all(plan).any(reviewed => reviewed.verdict is :cannot_shed(_)) { return }
  var advised = copy plan
  for number in 0..generator_rows(plan).size {
    reviewed = review.all(advised)[number]
    reviewed.apply(edit advised)
  }

  dark = advised.unpowered_appliances().map(at => copy advised.name(at))
  shed = keeping(present_layout(plan), at => not dark.has(plan.name(at)))
  expect rank(plan, searched(plan, rounds)) <= rank(plan, shed)
}

test "on a plan that's small enough to check, a longer search finds the best wiring" {
  set_time_limit(120s)
  plan = random_plan(each(0..12), 5, 11)
  site = Site.of(plan)
  expect is_exact(site)
  best = layout_of(site, find(site, review.all(plan)))
  expect rank(plan, searched(plan, 500)) == rank(plan, best)
}

test "in a large plan with no free outlet, it finds the one swap that keeps the pump running" {
  set_time_limit(120s)
  plan = outline(
    [(0, generator("Full", 3000, 3000, outlets: 30))]
      + List.filled_by(30, number => (Size(1), essential("Lamp {number}", 100)))
      + [
        (0, generator("Big", 3000, 3500, outlets: 1)),
        (1, optional("Radio", 200)),
        (0, generator("Small", 1000, 1200, outlets: 1)),
        (1, essential("Pump", 750, surge: 1000)),
      ]
  )
  site = Site.of(plan)
  var expected = present_layout(plan)
  expected[32] = 33
  expected[34] = 31
  expect not is_exact(site) and layout_of(site, find(site, review.all(plan))) == expected
}

test "in a large plan that s can't help, the essential appliance moves and the locked one stays" {
  set_time_limit(120s)
  plan = outline(
    [
      (0, generator("Honda", 2000, 2000, outlets: 22)),
      (1, locked(optional("Urn", 1500))),
      (1, essential("Hot box", 900)),
    ]
      + List.filled_by(20, number => (Size(1), optional("Lamp {number}", 20)))
      + [(0, generator("Yamaha", 3000, 3000, outlets: 22))]
  )
  var expected = present_layout(plan)
  expected[2] = 23
  expect not is_exact(Site.of(plan)) and searched(plan, each(0, default_rounds)) == expected
}

test "only the unlocked appliances count toward the size of a plan" {
  unlocked = each(14, 15)
  lamps = List.filled_by(30, number => {
    lamp = optional("Lamp {number}", 20)
    (Size(1), if number < unlocked { lamp } else { locked(lamp) })
  })

  plan = outline([(0, generator("G", 2000, 2000, outlets: 30))] + lamps)
  expect is_exact(Site.of(plan)) == (unlocked == 14)
}
