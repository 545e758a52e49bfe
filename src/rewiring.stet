// Turns the wiring that the search found into changes to the plan.
import ./plan { Move, Plan }
import ./review { Review }
import ./search
import ./site { Site, Wiring }

pub table Reason   | text: Str {
  too_big          | "too big"
  no_free_outlet   | "no free outlet"
  not_enough_power | "not enough power"
}

// An appliance that's left without power.
pub data Leftover { appliance: Size, reason: Reason }

// Its rows are those of `before`, and `places` says where each of them is in `after`. `reordered`
// has the generators that only get a new order.
pub type Rewiring {
  pub readonly before: Plan,
  pub readonly after: Plan,
  pub readonly places: List<Size>,
  pub readonly moves: List<Move>,
  pub readonly reordered: List<Size>,
  pub readonly leftovers: List<Leftover>,
}

pub fn Rewiring.has_changes(self) -> Bool { not (@moves.is_empty() and @reordered.is_empty()) }

// `not_found` has the essential appliances that have power, and are too big for any line.
pub type Outcome = found(Rewiring) | not_found(too_big: List<Size>)

// `is_exact` says that every wiring was tried.
pub data Answer { outcome: Outcome, is_exact: Bool }

pub fn propose(plan: Plan, reviews: [Review]) -> Answer {
  site = Site.of(plan)
  wiring = search.find(site, reviews)
  is_exact = search.is_exact(site)
  in_outline_order =
    List.filled_by(site.loads.size, at => Size(at)).sorted_by(at => site.loads[at].row)

  must_keep =
    in_outline_order.filter(at => site.loads[at].is_essential and site.present[at] is not none)
  if must_keep.any(at => wiring[at] is none) {
    too_big = must_keep.filter(at => site.is_too_big(at)).map(at => site.loads[at].row)
    return Answer { outcome: :not_found(too_big), is_exact }
  }

  moves = in_outline_order.filter(at => wiring[at] != site.present[at]).map(at => Move {
    appliance: site.loads[at].row,
    to: wiring[at].map(supply => site.supplies[supply].row),
  })

  leftovers = in_outline_order
    .filter(at => wiring[at] is none)
    .map(at => Leftover { appliance: site.loads[at].row, reason: reason(site, wiring, at) })
  Answer { outcome: :found(Rewiring.of(plan, reviews, moves, leftovers)), is_exact }
}

fn reason(site: Site, wiring: Wiring, at: Size) -> Reason {
  if site.is_too_big(at) { return :too_big }
  is_full = site.carriers(wiring, at).any(carrier => not carrier.has_free_outlet)
  if is_full { :no_free_outlet } else { :not_enough_power }
}

fn Rewiring.of(
  before: Plan,
  reviews: [Review],
  take moves: List<Move>,
  take leftovers: List<Leftover>,
) -> Rewiring {
  var orders = List<Size>(), reordered = List<Size>()
  for reviewed in reviews {
    generator = reviewed.generator()
    own = reviewed.circuit.order.map(load => load.row)
    leaving =
      moves.filter(move => own.has(move.appliance) and not leads_to(before, move, generator))
    arriving = moves.filter(move => leads_to(before, move, generator)).map(move => move.appliance)
    if leaving.is_empty() and arriving.is_empty() {
      if reviewed.verdict is :passes { continue }
      reordered.push(generator)
    }

    staying = own.filter(at => not leaving.any(move => move.appliance == at))
    newcomers = arriving.filter(at => not own.has(at))
    orders.append((staying + newcomers).sorted_by(at => -surge(before, at)))
  }

  // Setting an order renumbers every turn, which would count as a change.
  var after = copy before
  if not orders.is_empty() { after.set_order(orders) }
  places = after.replug(moves) catch _ { panic("the search only uses free outlets") }
  Rewiring { before, after, places, moves, reordered, leftovers }
}

fn leads_to(plan: Plan, move: Move, generator: Size) -> Bool {
  move.to is some(target) and generator <= target < plan.branch_end(generator)
}

fn surge(plan: Plan, at: Size) -> Int {
  :appliance(appliance) = plan.rows[at].item.kind else panic("only appliances are started")
  appliance.surge
}
