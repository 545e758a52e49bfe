// Turns the wiring that the search found into changes to the plan.
import ./circuit { Circuit }
import ./plan { Move, Plan }
import ./review { Review }
import ./search
import ./shedding
import ./site { Site, Wiring }

pub table Reason   | text: Str {
  locked           | "locked"
  no_generator     | "no generator"
  too_big          | "too big"
  no_free_outlet   | "no free outlet"
  not_enough_power | "not enough power"
}

// An appliance that's left without power.
pub data Leftover { appliance: Size, reason: Reason }

// Its rows are those of `before`, and `places` says where each of them is in `after`. `reordered`
// has the generators that only get a new order.
pub type Rewiring {
  pub readonly before: Plan,
  pub readonly after: Plan,
  pub readonly places: List<Size>,
  pub readonly moves: List<Move>,
  pub readonly reordered: List<Size>,
  pub readonly leftovers: List<Leftover>,
}
  claim is_moved(@before, @after, @places, @moves)
  claim keeps_essentials_powered(@before, @after, @places)
  claim keeps_locked_plugs(@before, @after, @places)
  claim every_generator_passes(@after)

// Whether `after` has the same items, and has these moves of appliances as its only changed plugs.
pub spec fn is_moved(before: Plan, after: Plan, places: [Size], moves: [Move]) -> Bool {
  places.size == before.rows.size
    and after.rows.size == before.rows.size
    and (every at, place in places {
      place < after.rows.size and after.rows[place].item == before.rows[at].item
    })
    and (every move in moves {
      move.appliance < places.size
        and before.rows[move.appliance].item.kind is :appliance(_)
        and move.to != before.parent(move.appliance)
        and is_plugged_as(after, places, move.appliance, move.to)
    })
    and every at in 0..places.size {
      moves.any(move => move.appliance == at) or is_plugged_as(after, places, at, before.parent(at))
    }
}

// Whether the item from row `at` is now in the one from row `target`, or in none if that's none.
spec fn is_plugged_as(after: Plan, places: [Size], at: Int, target: Size?) -> Bool {
  match target {
    some(upper) => upper < places.size and after.parent(places[at]) == places[upper]
    none => after.parent(places[at]) is none
  }
}

pub spec fn keeps_essentials_powered(before: Plan, after: Plan, places: [Size]) -> Bool {
  places.size == before.rows.size and every at, row in before.rows {
    if row.item.is_essential() and before.has_power(at) { after.has_power(places[at]) }
  }
}

pub spec fn keeps_locked_plugs(before: Plan, after: Plan, places: [Size]) -> Bool {
  places.size == before.rows.size and every at, row in before.rows {
    if row.item.kind is :appliance(appliance) and appliance.is_locked {
      is_plugged_as(after, places, at, before.parent(at))
    }
  }
}

pub spec fn every_generator_passes(plan: Plan) -> Bool {
  every at, row in plan.rows {
    if row.item.kind is :generator(_) {
      Circuit.of(plan, at) returns _ and starts_safely(Circuit.of(plan, at))
    }
  }
}

spec fn starts_safely(circuit: Circuit) -> Bool {
  every line in circuit.lines { line.is_safe(circuit.order) }
}

pub fn Rewiring.has_changes(self) -> Bool { not (@moves.is_empty() and @reordered.is_empty()) }

// `not_found` has the essential appliances that have power, and are too big for any line.
// `overloaded_by_locks` has the lines that their locked appliances overload by themselves.
pub type Outcome =
  | found(Rewiring)
  | not_found(too_big: List<Size>)
  | overloaded_by_locks(lines: List<Size>)

// `is_exact` says that every wiring was tried.
pub data Answer { outcome: Outcome, is_exact: Bool }

pub fn propose(plan: Plan, reviews: [Review]) -> Answer {
  claim if result.outcome is :found(rewiring) { rewiring.before == plan }

  lines = reviews.flat_map(reviewed => shedding.lines_overloaded_by_locks(reviewed.circuit))
  if not lines.is_empty() {
    return Answer { outcome: :overloaded_by_locks(lines.map(line => line.row)), is_exact: true }
  }

  site = Site.of(plan)
  wiring = search.find(site, reviews)
  is_exact = search.is_exact(site)
  in_outline_order =
    List.filled_by(site.loads.size, at => Size(at)).sorted_by(at => site.loads[at].row)

  must_keep =
    in_outline_order.filter(at => site.loads[at].is_essential and site.present[at] is not none)
  if must_keep.any(at => wiring[at] is none) {
    too_big = must_keep.filter(at => site.is_too_big(at)).map(at => site.loads[at].row)
    return Answer { outcome: :not_found(too_big), is_exact }
  }

  moves = in_outline_order.filter(at => wiring[at] != site.present[at]).map(at => Move {
    appliance: site.loads[at].row,
    to: wiring[at].map(supply => site.supplies[supply].row),
  })

  leftovers = in_outline_order
    .filter(at => wiring[at] is none)
    .map(at => Leftover { appliance: site.loads[at].row, reason: reason(site, wiring, at) })
  Answer { outcome: :found(Rewiring.of(plan, reviews, moves, leftovers)), is_exact }
}

fn reason(site: Site, wiring: Wiring, at: Size) -> Reason {
  if site.loads[at].is_locked { return :locked }
  if site.supplies.is_empty() { return :no_generator }
  if site.is_too_big(at) { return :too_big }
  is_full = site.carriers(wiring, at).any(carrier => not carrier.has_free_outlet)
  if is_full { :no_free_outlet } else { :not_enough_power }
}

fn Rewiring.of(
  before: Plan,
  reviews: [Review],
  take moves: List<Move>,
  take leftovers: List<Leftover>,
) -> Rewiring {
  claim result.before == before

  var orders = List<Size>(), reordered = List<Size>()
  for reviewed in reviews {
    generator = reviewed.generator()
    own = reviewed.circuit.order.map(load => load.row)
    leaving =
      moves.filter(move => own.has(move.appliance) and not leads_to(before, move, generator))
    arriving = moves.filter(move => leads_to(before, move, generator)).map(move => move.appliance)
    if leaving.is_empty() and arriving.is_empty() {
      if reviewed.verdict is :passes { continue }
      reordered.push(generator)
    }

    staying = own.filter(at => not leaving.any(move => move.appliance == at))
    newcomers = arriving.filter(at => not own.has(at))
    orders.append((staying + newcomers).sorted_by(at => -surge(before, at)))
  }

  // Setting an order renumbers every turn, which would count as a change.
  var after = copy before
  if not orders.is_empty() { after.set_order(orders) }
  places = after.replug(moves) catch _ { panic("the search only uses free outlets") }

  // The search isn't proved, so what it found is checked against the plan itself.
  if not check_moves(before, after, places, moves) { panic("only the listed plugs change") }
  if not check_essentials(before, after, places) { panic("no essential appliance loses power") }
  if not check_locks(before, after, places) { panic("no locked appliance's plug changes") }
  if not check_generators(after) { panic("every generator passes") }
  Rewiring { before, after, places, moves, reordered, leftovers }
}

fn check_moves(before: Plan, after: Plan, places: [Size], moves: [Move]) -> Bool {
  claim if result { is_moved(before, after, places, moves) }

  if places.size != before.rows.size or after.rows.size != before.rows.size { return false }
  for at, place in places {
    if place >= after.rows.size or after.rows[place].item != before.rows[at].item { return false }
  }

  for move in moves {
    if before.rows[move.appliance].item.kind is not :appliance(_)
        or move.to == before.parent(move.appliance)
        or not check_plug(after, places, move.appliance, move.to) {
      return false
    }
  }

  for at in 0..places.size {
    is_listed = moves.any(move => move.appliance == at)
    if not is_listed and not check_plug(after, places, at, before.parent(at)) { return false }
  }

  true
}

fn check_plug(after: Plan, places: [Size], at: Size, target: Size?) -> Bool {
  claim result == is_plugged_as(after, places, at, target)

  after.parent(places[at]) == target.map(upper => places[upper])
}

fn check_essentials(before: Plan, after: Plan, places: [Size]) -> Bool {
  require places.size == before.rows.size
  claim result == keeps_essentials_powered(before, after, places)

  for at, row in before.rows {
    had_power = before.generator_of(at) is not none
    if row.item.is_essential() and had_power and after.generator_of(places[at]) is none {
      return false
    }
  }

  true
}

fn check_locks(before: Plan, after: Plan, places: [Size]) -> Bool {
  require places.size == before.rows.size
  claim result == keeps_locked_plugs(before, after, places)

  for at, row in before.rows {
    if row.item.is_locked() and not check_plug(after, places, at, before.parent(at)) {
      return false
    }
  }

  true
}

fn check_generators(plan: Plan) -> Bool {
  claim result == every_generator_passes(plan)

  for at, row in plan.rows {
    if row.item.kind is :generator(_) and not Circuit.of(plan, at).passes() { return false }
  }

  true
}

fn leads_to(plan: Plan, move: Move, generator: Size) -> Bool {
  move.to is some(target) and generator <= target < plan.branch_end(generator)
}

fn surge(plan: Plan, at: Size) -> Int {
  :appliance(appliance) = plan.rows[at].item.kind else panic("only appliances are started")
  appliance.surge
}
