import random
import ./layouts { best_rank, keeping, layout_of, passes, random_plan, rank }

type Lines = Int where 0 <= it <= 4
type Appliances = Int where 0 <= it <= 5

fn place_all(site: Site) -> Wiring {
  var wiring = copy site.present
  place(site, edit wiring, List.filled_by(site.loads.size, at => Size(at)))
  wiring
}

test "no wiring ranks above the one that's found" (
  seed: Int,
  lines: Lines,
  appliances: Appliances,
) {
  set_time_limit(120s)
  plan = random_plan(seed, lines, appliances)
  site = Site.of(plan)
  found = layout_of(site, place_all(site))
  expect passes(plan, found)
  expect rank(plan, found) == best_rank(plan, keeping(found, _ => false), found.keys())
}

test "a few guests get their best places around the loads that stay" (seed: Int) {
  set_time_limit(120s)
  plan = random_plan(seed, 4, 10)
  site = Site.of(plan)
  var rng = random.new(seed), wiring: Wiring = site.loads.map(_ => none)
  for _ in 0..5 {
    guests = rng.sample(List.filled_by(10, at => Size(at)), 3).sorted()
    rows = guests.map(at => site.loads[at].row)
    staying = keeping(layout_of(site, wiring), row => not rows.has(row))
    place(site, edit wiring, guests)
    found = layout_of(site, wiring)
    expect passes(plan, found) and keeping(found, row => not rows.has(row)) == staying
    expect rank(plan, found) == best_rank(plan, staying, rows)
  }
}
