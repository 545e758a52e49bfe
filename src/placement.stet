// Finds the best places for a few loads, the guests, while the others stay where they are.
//
// Whether a line passes, and whether it has a caution, depends only on the set of guests below it.
// So each line needs just the least cost of each set, which comes from those of its cords. A set is
// a number with a bit for each guest, and the work for each line triples with each guest.
import ./site { Room, Site, Wiring }

pub const max_guests = 14

// A move costs 1, and all of them together cost less than a caution.
const caution_cost = max_guests + 1
const impossible = 1 << 40

// Counts the loads that are left without power, and those of them that have it now and so lose it.
// The lowest is best, and each field only breaks ties in those before it.
data Shortfall {
  essential_lost: Int = 0,
  essential_unpowered: Int = 0,
  optional_lost: Int = 0,
  optional_unpowered: Int = 0,
}

Shortfall is Ordered

fn Shortfall.of(site: Site, unpowered: [Size]) -> Shortfall {
  var shortfall = Shortfall {}
  for at in unpowered {
    lost = Int(site.present[at] is not none)
    if site.loads[at].is_essential {
      shortfall.essential_lost += lost
      shortfall.essential_unpowered += 1
    } else {
      shortfall.optional_lost += lost
      shortfall.optional_unpowered += 1
    }
  }

  shortfall
}

// Rewires the guests for the least shortfall, then the fewest cautions, then the fewest moves.
// They have to be in rising order, and the loads that stay have to pass.
pub fn place(site: Site, edit wiring: Wiring, guests: [Size]) {
  require guests.size <= max_guests

  rooms = site.rooms(wiring, guests)
  count = site.supplies.size

  // After the supplies comes the whole site, which has the generators and no outlets of its own.
  var costs = List.filled_by(count + 1, line => {
    plug_costs(site, guests, line, if line < count { rooms[line].outlets } else { 0 })
  })

  var shares = List.filled(count, List<u16>())
  for line in reverse 0..count {
    add_load_costs(site, guests, line, rooms[line], edit costs[line])
    parent = site.supplies[line].parent else count
    (joined, share) = join(costs[parent], costs[line])
    costs[parent] = joined
    shares[line] = share
  }

  // Each line takes its share from its parent's set, which is left with what's plugged straight in.
  var sets = List.filled(count + 1, 0)
  sets[count] = best_set(site, guests, costs[count])
  for line, supply in site.supplies {
    parent = supply.parent else count
    sets[line] = shares[line][sets[parent]]
    sets[parent] -= sets[line]
  }

  for bit, at in guests { wiring[at] = sets.find_where(set => has_bit(set, bit)) }
}

fn has_bit(set: Int, bit: Int) -> Bool { (set >> bit) & 1 == 1 }

// Returns the cost of plugging each set straight into a line that has this many free outlets.
fn plug_costs(site: Site, guests: [Size], line: Size, outlets: Int) -> List<Int> {
  var costs: List<Int> = [0], plugs: List<Int> = [0]
  for at in guests {
    moves = Int(site.present[at] != line)
    for rest in 0..costs.size {
      plugs.push(plugs[rest] + 1)
      costs.push(if plugs[rest] < outlets { costs[rest] + moves } else { impossible })
    }
  }

  costs
}

// Rules out the sets that would overload a line, and charges for those that give it a caution.
fn add_load_costs(site: Site, guests: [Size], line: Size, room: Room, edit costs: [Int]) {
  surge_rating = site.supplies[line].surge_rating
  var running: List<Int> = [0], surges: List<Int> = [room.surge], fits: List<Bool> = [true]
  for bit, at in guests {
    load = site.loads[at]
    for rest in 0..running.size {
      running.push(running[rest] + load.running)
      surges.push(max(surges[rest], load.surge))
      fits.push(fits[rest] and running[rest] + load.running <= room.limits[bit])
    }
  }

  for set, edit cost in costs {
    if not fits[set] {
      cost = impossible
    } else if room.running + running[set] + surges[set] > surge_rating {
      cost += caution_cost
    }
  }
}

// Returns the least cost of dividing each set between a parent and its branch, and the branch's
// share of it.
fn join(parent: [Int], branch: [Int]) -> (List<Int>, List<u16>) {
  var costs = List.filled(parent.size, impossible), shares = List.filled(parent.size, u16(0))
  for share, branch_cost in branch {
    if branch_cost >= impossible { continue }
    others = parent.size - 1 - share
    var rest = others
    loop {
      cost = parent[rest] + branch_cost
      if cost < costs[rest | share] {
        costs[rest | share] = cost
        shares[rest | share] = u16(share)
      }

      if rest == 0 { break }
      rest = (rest - 1) & others
    }
  }

  (costs, shares)
}

// Chooses which guests get power. The plugs that are pulled needn't be counted as moves, since sets
// with equal shortfalls pull equally many.
fn best_set(site: Site, guests: [Size], costs: [Int]) -> Int {
  var best: (Shortfall, Int, Int)? = none, unpowered = List<Size>()
  for set, cost in costs {
    if cost >= impossible { continue }
    unpowered.clear()
    for bit, at in guests {
      if not has_bit(set, bit) { unpowered.push(at) }
    }

    candidate = (Shortfall.of(site, unpowered), cost, set)
    if best is not some(least) or candidate < least { best = candidate }
  }

  (best else panic("the loads that stay pass by themselves")).2
}
