// The verdict on one generator's circuit, and the taking of its advice.
part proofs/review

import ./circuit { Circuit }
import ./line { Draw, Load }
import ./plan { Plan, Row, has_same_wiring, is_selection, takes_turns, unplugged }
import ./shedding { Proposal }
import ./startup

// `draws` has one for each of the circuit's lines. `offer` is a better order, if there is one.
pub data Review { circuit: Circuit, draws: List<Draw>, verdict: Verdict, offer: List<Load>? }

// `cannot_shed` is an overload with no proposal, and has the locked loads that are in the way of
// one.
pub type Verdict = passes | wrong_order | overloaded(Proposal) | cannot_shed(List<Load>)

pub fn Review.of(plan: Plan, generator: Size) -> Review {
  claim result.circuit == Circuit.of(plan, generator)
  claim result.draws.size == result.circuit.lines.size
  claim every at, line in result.circuit.lines {
    result.draws[at] == line.draw(result.circuit.order)
  }

  claim result.offer == startup.better_order(result.circuit)
  claim if result.verdict is :overloaded(proposal) {
    (every load in result.circuit.order { not shedding.is_in_the_way(result.circuit, load) })
      and proposal == shedding.propose(result.circuit)
  }

  // A proposal is only withheld if some lock is in its way.
  claim if result.verdict is :cannot_shed(locks) {
    locks.size > 0 and locks == shedding.locks_in_the_way(result.circuit)
  }

  claim (result.verdict is :passes)
    == every line in result.circuit.lines { line.is_safe(result.circuit.order) }

  // The order is only blamed if there's one on offer that passes.
  claim if result.verdict is :wrong_order {
    result.offer is some(offer) and every line in result.circuit.lines { line.is_safe(offer) }
  }

  // Unplugging is only proposed if the best order fails.
  claim if result.verdict is :overloaded(_) | :cannot_shed(_) {
    any line in result.circuit.lines { not line.is_safe(startup.best_order(result.circuit.order)) }
  }

  circuit = Circuit.of(plan, generator)
  verdict: Verdict = if circuit.passes() {
    :passes
  } else if Circuit { ..circuit, order: startup.best_order(circuit.order) }.passes() {
    :wrong_order
  } else {
    locks = shedding.locks_in_the_way(circuit)
    if locks.is_empty() { :overloaded(shedding.propose(circuit)) } else { :cannot_shed(locks) }
  }

  draws = circuit.lines.map(line => line.draw(circuit.order))
  offer = startup.better_order(circuit)
  Review { circuit, draws, verdict, offer }
}

// Whether this is the review of one of the plan's generators, as the plan now stands.
pub spec fn Review.is_of(self, plan: Plan) -> Bool {
  @circuit.lines.size > 0
    and @circuit.lines[0].row < plan.rows.size
    and plan.rows[@circuit.lines[0].row].item.kind is :generator(_)
    and Review.of(plan, @circuit.lines[0].row) returns _
    and self == Review.of(plan, @circuit.lines[0].row)
}

// Whether each generator has one review, and none is out of date.
pub spec fn are_current(reviews: [Review], plan: Plan) -> Bool {
  (every reviewed in reviews { reviewed.is_of(plan) }) and every at, row in plan.rows {
    if row.item.kind is :generator(_) { reviews.count(reviewed => reviewed.generator() == at) == 1 }
  }
}

// Reviews each generator, from the top of the outline down.
pub fn all(plan: Plan) -> List<Review> {
  claim are_current(result, plan)

  var reviews = List<Review>()
  for at, row in plan.rows {
    invariant every reviewed in reviews { reviewed.is_of(plan) and reviewed.generator() < at }
    invariant every done in 0..at {
      if plan.rows[done].item.kind is :generator(_) {
        reviews.count(reviewed => reviewed.generator() == done) == 1
      }
    }

    if row.item.kind is :generator(_) { reviews.push(Review.of(plan, at)) }
  }

  reviews
}

pub fn Review.generator(self) -> Size { @circuit.lines[0].row }

// The rows of the appliances that the lead is told to unplug.
pub spec fn Review.proposed_rows(self) -> [Size] {
  :overloaded(proposal) = @verdict else return []
  (proposal.optional + proposal.essential).map(load => load.row)
}

// Whether none of the appliances that the lead is told to unplug is locked.
pub spec fn Review.spares_locks(self, plan: Plan) -> Bool {
  every at in @proposed_rows() {
    at < plan.rows.size
      and plan.rows[at].item.kind is :appliance(appliance)
      and not appliance.is_locked
  }
}

// Whether `after` is `before` with just what's proposed unplugged, and the best order taken.
pub spec fn Review.is_carried_out(self, before: Plan, after: Plan) -> Bool {
  has_same_wiring(after.rows, unplugged(before.rows, @proposed_rows()))
    and starts_in_order(after, before, @best_rows())
}

pub spec fn Review.best_rows(self) -> [Size] {
  startup.best_order(@circuit.order).map(load => load.row)
}

// Whether the items in these rows of `before` start in this order in `after`, wherever they now
// are.
pub spec fn starts_in_order(after: Plan, before: Plan, order: [Size]) -> Bool {
  every later in 0..order.size {
    every earlier in 0..later {
      every first in after.rows {
        every second in after.rows {
          if before.rows.get(order[earlier])?.item == first.item
              and before.rows.get(order[later])?.item == second.item {
            first.turn < second.turn
          }
        }
      }
    }
  }
}

// Unplugs what's proposed, if anything is, and puts the rest in the best order.
pub fn Review.apply(self, edit plan: Plan) {
  proved require @is_of(plan)
  claim @is_carried_out(old plan, plan)

  spec before = plan
  proof advice_names_appliances(self, before)
  plan.set_order(startup.best_order(@circuit.order).map(load => load.row))
  spec reordered = plan
  if @verdict is :overloaded(proposal) { plan.unplug(proposal.rows()) }

  proof unplugging_nothing(reordered.rows)
  proof unplugging_ignores_turns(reordered.rows, before.rows, @proposed_rows())
  proof unplugging_keeps_order(before, reordered, plan, @proposed_rows(), @best_rows())
}
