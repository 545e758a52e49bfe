// Finds a wiring for a whole site: the best one if it's small, and otherwise a good one.
import random
import ./placement { max_guests, place }
import ./review { Review }
import ./site { Carrier, Site, Wiring }

// With this many lines, trying every wiring still takes well under a second.
const max_exact_supplies = 40

// The work is counted and not timed, so that a plan always gets the same wiring.
const default_rounds = 2000
const guests_per_round = 7

pub fn is_exact(site: Site) -> Bool {
  site.movable().size <= max_guests and site.supplies.size <= max_exact_supplies
}

// The locked loads stay where they are, and have to pass by themselves. The wiring then passes too,
// but it may take power from an essential load.
pub fn find(site: Site, reviews: [Review]) -> Wiring {
  if not is_exact(site) {
    return improve(site, after_shedding(site, reviews), default_rounds)
  }

  var wiring = copy site.present
  place(site, edit wiring, site.movable())
  wiring
}

// Returns the wiring that's left once every generator's advice has been taken. One whose locks
// leave no advice keeps those, and then what still fits where it is.
fn after_shedding(site: Site, reviews: [Review]) -> Wiring {
  var cut = Set<Size>(), in_doubt = Set<Size>()
  for reviewed in reviews {
    match reviewed.verdict {
      :overloaded(proposal) => cut.extend(proposal.rows())
      :cannot_shed(_) => in_doubt.extend(reviewed.circuit.order.map(load => load.row))
      :passes | :wrong_order => {}
    }
  }

  var wiring = copy site.present
  returning = site.movable().filter(at => in_doubt.has(site.loads[at].row))
  for at in site.movable().filter(at => cut.has(site.loads[at].row)) + returning {
    wiring[at] = none
  }

  for at in returning.sorted_by(at => (not site.loads[at].is_essential, site.loads[at].running)) {
    put_back(site, edit wiring, at, site.present[at])
  }

  wiring
}

// Plugs a load into the supply that it had, if any, provided that there's still room for it.
fn put_back(site: Site, edit wiring: Wiring, at: Size, had: Size?) {
  supply = had else return
  if site.carriers(wiring, at).has(Carrier { supply, has_free_outlet: true }) {
    wiring[at] = supply
  }
}

// Starts from a wiring that passes, and rewires a few loads at a time. No step ranks it lower.
fn improve(site: Site, wiring: Wiring, rounds: Size) -> Wiring {
  var current = fill(site, wiring), rng = random.new(0)
  for _ in 0..rounds {
    place(site, edit current, pick_guests(site, current, edit rng))
  }

  fill(site, current)
}

// Gives power to each essential load that would fit if the optional ones made way, and then to each
// optional one that still fits. Unless an essential one gains, the others all stay where they are.
fn fill(site: Site, wiring: Wiring) -> Wiring {
  // Those that have power now come first, and then the smallest.
  order = site.movable().sorted_by(at => (site.present[at] is none, site.loads[at].running))
  essential = order.filter(at => site.loads[at].is_essential)
  optional = order.filter(at => not site.loads[at].is_essential)
  var filled = copy wiring
  for at in optional { filled[at] = none }
  for at in essential {
    if filled[at] is none { place(site, edit filled, [at]) }
  }

  for at in optional { put_back(site, edit filled, at, wiring[at]) }
  for at in optional {
    if filled[at] is none { place(site, edit filled, [at]) }
  }

  filled
}

// Picks loads that might gain by trading places. Up to two have no power, with the neediest most
// likely. The others come with a few from their own line, and from the one that they came from.
fn pick_guests(site: Site, wiring: Wiring, edit rng: random.Rng) -> List<Size> {
  var shuffled = site.movable(), guests = List<Size>()
  rng.shuffle(edit shuffled)
  neediest_first = shuffled
    .filter(at => wiring[at] is none)
    .sorted_by(at => (not site.loads[at].is_essential, site.present[at] is none))
  for _ in 0..min(rng.below(3), neediest_first.size) {
    guests.push_unique(neediest_first[rng.below(1 + rng.below(neediest_first.size))])
  }

  for at in shuffled {
    if guests.size >= guests_per_round { break }
    guests.push_unique(at)
    for line in [wiring[at], site.present[at]] {
      if line is none { continue }
      neighbors = shuffled.filter(other => wiring[other] == line)
      for other in neighbors.first_items(rng.below(3)) { guests.push_unique(other) }
    }
  }

  guests.first_items(guests_per_round).sorted()
}
