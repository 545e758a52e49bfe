import ./model { Kitchen, tripped }
import ./samples { kitchen }

test "a generator that passes gets its steps" {
  var plan = kitchen()
  plan.set_order([4, 2, 5])
  expect page(plan, Review.of(plan, 0)) == """
    Checklist for Honda
    ===================

    Before starting
      [ ] Switch every appliance off. If one has no switch, leave it unplugged
          until its turn below.
      [ ] Plug Orange cord into Honda.
      [ ] Plug Urn into Orange cord.
      [ ] Plug Strip into Orange cord.
      [ ] Plug Fridge into Strip.
      [ ] Plug Lights into Honda.
      [ ] Start Honda, and let it settle.

    Switch on in this order, and let each one settle before the next
      [ ] 1. Fridge (200 W + 1,200 W surge, essential)
      [ ] 2. Urn (1,000 W)
      [ ] 3. Lights (300 W, essential)

    Caution: If Fridge restarts with everything on, Orange cord reaches 2,400 W,
             and is rated for 1,800 W.

    Load on      Running    Rated  Startup peak    Rated
    Honda        1,500 W  3,000 W       1,500 W  3,500 W
    Orange cord  1,200 W  1,800 W       1,400 W  1,800 W
    Strip          200 W  1,500 W       1,400 W  1,500 W

    """
}

test "each generator has its own sheet, and so has what's left without power" {
  [honda, yamaha, loose] = document(kitchen()).split('\x0c').list() else panic("not three sheets")
  expect honda.contains("DO NOT START") and not honda.contains("[ ]")
  expect yamaha.contains("Start Yamaha") and yamaha.contains("nothing to switch on")
  expect loose.ends_with("  - Radio\n  - Freezer (ESSENTIAL)\n")
}

// Reads the numbered steps back from a page, as rows of the plan.
fn printed_order(plan: Plan, text: Str) -> List<Size> {
  text.lines().filter_map(printed => {
    (number, rest) = (try printed.strip_prefix("  [ ] ")).cut('.')
    _ = try number.to_int()
    name = try (try rest).words().first()
    plan.rows.find_where(row => row.item.name == name)
  })
}

test "a page either forbids starting, or has every appliance in a safe order" (random: Kitchen) {
  plan = random.plan()
  text = document(plan)
  order = printed_order(plan, text)
  if text.contains("DO NOT START") {
    expect not text.contains("[ ]")
  } else {
    expect tripped(plan, order).is_empty()
    expect Set.of(order).size == plan.rows.count(row => row.item.kind is :appliance(_))
  }
}
