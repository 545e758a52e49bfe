// The verdict on one generator's circuit, and how it's put to the lead.
part proofs/review

import ./circuit { Circuit }
import ./line { Draw, Line, Load }
import ./plan { Plan, Row, has_same_wiring, is_selection, takes_turns, unplugged }
import ./shedding { Proposal }
import ./startup

// `draws` has one for each of the circuit's lines. `offer` is a better order, if there is one.
pub data Review { circuit: Circuit, draws: List<Draw>, verdict: Verdict, offer: List<Load>? }

// `cannot_shed` is an overload with no proposal, and has the locked loads that are in the way of
// one.
pub type Verdict = passes | wrong_order | overloaded(Proposal) | cannot_shed(List<Load>)

pub type Tone = good | bad | advice | caution
pub data Finding { tone: Tone, text: Text }

pub fn Review.of(plan: Plan, generator: Size) -> Review {
  claim result.circuit == Circuit.of(plan, generator)
  claim result.draws.size == result.circuit.lines.size
  claim every at, line in result.circuit.lines {
    result.draws[at] == line.draw(result.circuit.order)
  }

  claim result.offer == startup.better_order(result.circuit)
  claim if result.verdict is :overloaded(proposal) {
    (every load in result.circuit.order { not shedding.is_in_the_way(result.circuit, load) })
      and proposal == shedding.propose(result.circuit)
  }

  // A proposal is only withheld if some lock is in its way.
  claim if result.verdict is :cannot_shed(locks) {
    locks.size > 0 and locks == shedding.locks_in_the_way(result.circuit)
  }

  claim (result.verdict is :passes)
    == every line in result.circuit.lines { line.is_safe(result.circuit.order) }

  // The order is only blamed if there's one on offer that passes.
  claim if result.verdict is :wrong_order {
    result.offer is some(offer) and every line in result.circuit.lines { line.is_safe(offer) }
  }

  // Unplugging is only proposed if the best order fails.
  claim if result.verdict is :overloaded(_) | :cannot_shed(_) {
    any line in result.circuit.lines { not line.is_safe(startup.best_order(result.circuit.order)) }
  }

  circuit = Circuit.of(plan, generator)
  verdict: Verdict = if circuit.passes() {
    :passes
  } else if Circuit { ..circuit, order: startup.best_order(circuit.order) }.passes() {
    :wrong_order
  } else {
    locks = shedding.locks_in_the_way(circuit)
    if locks.is_empty() { :overloaded(shedding.propose(circuit)) } else { :cannot_shed(locks) }
  }

  draws = circuit.lines.map(line => line.draw(circuit.order))
  offer = startup.better_order(circuit)
  Review { circuit, draws, verdict, offer }
}

// Whether this is the review of one of the plan's generators, as the plan now stands.
pub spec fn Review.is_of(self, plan: Plan) -> Bool {
  @circuit.lines.size > 0
    and @circuit.lines[0].row < plan.rows.size
    and plan.rows[@circuit.lines[0].row].item.kind is :generator(_)
    and Review.of(plan, @circuit.lines[0].row) returns _
    and self == Review.of(plan, @circuit.lines[0].row)
}

// Whether each generator has one review, and none is out of date.
pub spec fn are_current(reviews: [Review], plan: Plan) -> Bool {
  (every reviewed in reviews { reviewed.is_of(plan) }) and every at, row in plan.rows {
    if row.item.kind is :generator(_) { reviews.count(reviewed => reviewed.generator() == at) == 1 }
  }
}

// Reviews each generator, from the top of the outline down.
pub fn all(plan: Plan) -> List<Review> {
  claim are_current(result, plan)

  var reviews = List<Review>()
  for at, row in plan.rows {
    invariant every reviewed in reviews { reviewed.is_of(plan) and reviewed.generator() < at }
    invariant every done in 0..at {
      if plan.rows[done].item.kind is :generator(_) {
        reviews.count(reviewed => reviewed.generator() == done) == 1
      }
    }

    if row.item.kind is :generator(_) { reviews.push(Review.of(plan, at)) }
  }

  reviews
}

pub fn Review.generator(self) -> Size { @circuit.lines[0].row }

// The rows of the appliances that the lead is told to unplug.
pub spec fn Review.proposed_rows(self) -> [Size] {
  :overloaded(proposal) = @verdict else return []
  (proposal.optional + proposal.essential).map(load => load.row)
}

// Whether none of the appliances that the lead is told to unplug is locked.
pub spec fn Review.spares_locks(self, plan: Plan) -> Bool {
  every at in @proposed_rows() {
    at < plan.rows.size
      and plan.rows[at].item.kind is :appliance(appliance)
      and not appliance.is_locked
  }
}

// Whether `after` is `before` with just what's proposed unplugged, and the best order taken.
pub spec fn Review.is_carried_out(self, before: Plan, after: Plan) -> Bool {
  has_same_wiring(after.rows, unplugged(before.rows, @proposed_rows()))
    and starts_in_order(after, before, @best_rows())
}

pub spec fn Review.best_rows(self) -> [Size] {
  startup.best_order(@circuit.order).map(load => load.row)
}

// Whether the items in these rows of `before` start in this order in `after`, wherever they now
// are.
pub spec fn starts_in_order(after: Plan, before: Plan, order: [Size]) -> Bool {
  every later in 0..order.size {
    every earlier in 0..later {
      every first in after.rows {
        every second in after.rows {
          if before.rows.get(order[earlier])?.item == first.item
              and before.rows.get(order[later])?.item == second.item {
            first.turn < second.turn
          }
        }
      }
    }
  }
}

// Unplugs what's proposed, if anything is, and puts the rest in the best order.
pub fn Review.apply(self, edit plan: Plan) {
  proved require @is_of(plan)
  claim @is_carried_out(old plan, plan)

  spec before = plan
  proof advice_names_appliances(self, before)
  plan.set_order(startup.best_order(@circuit.order).map(load => load.row))
  spec reordered = plan
  if @verdict is :overloaded(proposal) { plan.unplug(proposal.rows()) }

  proof unplugging_nothing(reordered.rows)
  proof unplugging_ignores_turns(reordered.rows, before.rows, @proposed_rows())
  proof unplugging_keeps_order(before, reordered, plan, @proposed_rows(), @best_rows())
}

pub fn watts(amount: Int) -> Text { "{amount.with_commas()} W" }

fn names(plan: Plan, loads: [Load]) -> Text {
  loads.map(load => copy plan.name(load.row)).join(", ")
}

// What to do comes first, since a small screen shows only the first few rows.
pub fn Review.findings(self, plan: Plan) -> List<Finding> {
  proved require @is_of(plan)

  // Each overloaded line is reported.
  claim result.count(finding => finding.tone is :bad)
    == @circuit.lines.count(line => not line.is_safe(@circuit.order))

  // In a plan that passes, so is each line that a restart would take past its rating.
  claim result.count(finding => finding.tone is :caution)
    == if @verdict is :passes {
      @circuit.lines.count(line => not line.survives_restarts(@circuit.order))
    } else {
      0
    }

  var findings = List<Finding>()
  match @verdict {
    :passes => {
      findings.push(Finding { tone: :good, text: "Every surge fits in this order." })
      if @offer is some(offer) {
        findings.push(Finding { tone: :advice, text: @gain(plan, offer) })
      }
    }
    :wrong_order => {
      offer = @offer else panic("a wrong order comes with an offer")
      findings.push(Finding {
        tone: :advice,
        text: "A better order would pass: {names(plan, offer)}.",
      })
    }
    :overloaded(proposal) => findings.push(Finding { tone: :advice, text: cuts(plan, proposal) })
    :cannot_shed(locks) => findings.push(Finding {
      tone: :advice,
      text: "No order is enough, and {lock_words(plan, locks)}",
    })
  }

  for at, line in @circuit.lines {
    invariant findings.count(finding => finding.tone is :bad)
      == @circuit.lines[..at].count(done => not done.is_safe(@circuit.order))
    invariant findings.count(finding => finding.tone is :caution)
      == if @verdict is :passes {
        @circuit.lines[..at].count(done => not done.survives_restarts(@circuit.order))
      } else {
        0
      }

    if overload(plan, line, @draws[at]) is some(text) {
      findings.push(Finding { tone: :bad, text })
    }

    if @verdict is :passes and @restart_risk(plan, line, @draws[at]) is some(text) {
      findings.push(Finding { tone: :caution, text })
    }
  }

  findings
}

// Says how much room there is at this step of the order. An exact fit is good.
pub fn Review.step_finding(self, plan: Plan, step: Size) -> Finding {
  spec order = @circuit.order
  spec fits = every line in @circuit.lines {
    if line.feeds(order[step]) { line.room(order, step) >= 0 }
  }

  claim result.tone == if fits { :good } else { :bad }

  (line, room) = @circuit.tightest_line(step)
  name = plan.name(line.row)
  if room < 0 {
    Finding { tone: :bad, text: "{watts(-room)} over {name}" }
  } else {
    Finding { tone: :good, text: "{watts(room)} on {name}" }
  }
}

fn cuts(plan: Plan, proposal: Proposal) -> Text {
  var text = "No order is enough."
  if not proposal.optional.is_empty() { text.add(" Unplug {names(plan, proposal.optional)}.") }
  if not proposal.essential.is_empty() {
    text.add(" The essentials alone are too much, so unplug {names(plan, proposal.essential)}")
    text.add(" and find another outlet.")
  }

  text
}

// Ends a sentence about a generator that can't shed load.
pub fn lock_words(plan: Plan, locks: [Load]) -> Text {
  "locks leave no way to shed load. Locked: {names(plan, locks)}."
}

fn overload(plan: Plan, line: Line, draw: Draw) -> Text? {
  name = plan.name(line.row)
  if draw.running > line.rating {
    return "{name} carries {watts(draw.running)}, and is rated for {watts(line.rating)}."
  }

  if draw.peak <= line.surge_rating { return none }
  motor = draw.peak_load else panic("a peak above 0 has a load")
  "{name} reaches {watts(draw.peak)} as {plan.name(motor.row)} starts, "
    + "and is rated for {watts(line.surge_rating)}."
}

// Describes the line that the offer helps most.
fn Review.gain(self, plan: Plan, offer: [Load]) -> Text {
  order = @circuit.order
  line = @circuit.lines.max_by(each_line => each_line.draw(order).peak - each_line.draw(offer).peak)
    else panic("a circuit has its generator")
  "A better order lowers the peak on {plan.name(line.row)} "
    + "from {watts(line.draw(order).peak)} to {watts(line.draw(offer).peak)}."
}

// A thermostat starts its motor again later, on top of everything, whatever the order was.
fn Review.restart_risk(self, plan: Plan, line: Line, draw: Draw) -> Text? {
  claim if draw.running == line.total(@circuit.order) {
    (result is none) == line.survives_restarts(@circuit.order)
  }

  motor = try @circuit.order.filter(load => line.feeds(load)).max_by(load => load.surge)
  peak = draw.running + motor.surge
  if peak <= line.surge_rating { return none }
  "If {plan.name(motor.row)} restarts with everything on, {plan.name(line.row)} reaches "
    + "{watts(peak)}, and is rated for {watts(line.surge_rating)}."
}
