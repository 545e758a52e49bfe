// How a generator's review is put to the lead.
import ./circuit { Circuit }
import ./line { Draw, Line, Load }
import ./plan { Plan }
import ./review { Review, Verdict }
import ./shedding { Proposal }
import ./wording { Finding, Tone, watts }

pub table verdict_words(verdict: Verdict) -> (Tone, Str) {
  :passes         => (:good, "passes")
  :wrong_order    => (:bad, "needs a better order")
  :overloaded(_)  => (:bad, "is overloaded")
  :cannot_shed(_) => (:bad, "is overloaded")
}

// What to do comes first, since a small screen shows only the first few rows.
pub fn findings(plan: Plan, reviewed: Review) -> List<Finding> {
  proved require reviewed.is_of(plan)

  // Each overloaded line is reported.
  claim result.count(finding => finding.tone is :bad)
    == reviewed.circuit.lines.count(line => not line.is_safe(reviewed.circuit.order))

  // In a plan that passes, so is each line that a restart would take past its rating.
  claim result.count(finding => finding.tone is :caution)
    == if reviewed.verdict is :passes {
      reviewed.circuit.lines.count(line => not line.survives_restarts(reviewed.circuit.order))
    } else {
      0
    }

  circuit = reviewed.circuit
  var found = List<Finding>()
  match reviewed.verdict {
    :passes => {
      found.push(Finding { tone: :good, text: "Every surge fits in this order." })
      if reviewed.offer is some(offer) {
        found.push(Finding { tone: :advice, text: gain(plan, circuit, offer) })
      }
    }
    :wrong_order => {
      offer = reviewed.offer else panic("a wrong order comes with an offer")
      found.push(Finding {
        tone: :advice,
        text: "A better order would pass: {names(plan, offer)}.",
      })
    }
    :overloaded(proposal) => found.push(Finding { tone: :advice, text: cuts(plan, proposal) })
    :cannot_shed(locks) => found.push(Finding {
      tone: :advice,
      text: "No order is enough, and {lock_words(plan, locks)}",
    })
  }

  for at, line in circuit.lines {
    invariant found.count(finding => finding.tone is :bad)
      == circuit.lines[..at].count(done => not done.is_safe(circuit.order))
    invariant found.count(finding => finding.tone is :caution)
      == if reviewed.verdict is :passes {
        circuit.lines[..at].count(done => not done.survives_restarts(circuit.order))
      } else {
        0
      }

    if overload(plan, line, reviewed.draws[at]) is some(text) {
      found.push(Finding { tone: :bad, text })
    }

    if reviewed.verdict is :passes
        and restart_risk(plan, circuit.order, line, reviewed.draws[at]) is some(text) {
      found.push(Finding { tone: :caution, text })
    }
  }

  found
}

// Says how much room there is at this step of the order. An exact fit is good.
pub fn step_finding(plan: Plan, circuit: Circuit, step: Size) -> Finding {
  spec order = circuit.order
  spec fits = every line in circuit.lines {
    if line.feeds(order[step]) { line.room(order, step) >= 0 }
  }

  claim result.tone == if fits { :good } else { :bad }

  (line, room) = circuit.tightest_line(step)
  name = plan.name(line.row)
  if room < 0 {
    Finding { tone: :bad, text: "{watts(-room)} over {name}" }
  } else {
    Finding { tone: :good, text: "{watts(room)} on {name}" }
  }
}

fn cuts(plan: Plan, proposal: Proposal) -> Text {
  var text = "No order is enough."
  if not proposal.optional.is_empty() { text.add(" Unplug {names(plan, proposal.optional)}.") }
  if not proposal.essential.is_empty() {
    text.add(" The essentials alone are too much, so unplug {names(plan, proposal.essential)}")
    text.add(" and find another outlet.")
  }

  text
}

// Ends a sentence about a generator that can't shed load.
pub fn lock_words(plan: Plan, locks: [Load]) -> Text {
  "locks leave no way to shed load. Locked: {names(plan, locks)}."
}

fn overload(plan: Plan, line: Line, draw: Draw) -> Text? {
  name = plan.name(line.row)
  if draw.running > line.rating {
    return "{name} carries {watts(draw.running)}, and is rated for {watts(line.rating)}."
  }

  if draw.peak <= line.surge_rating { return none }
  motor = draw.peak_load else panic("a peak above 0 has a load")
  "{name} reaches {watts(draw.peak)} as {plan.name(motor.row)} starts, "
    + "and is rated for {watts(line.surge_rating)}."
}

// Describes the line that the offer helps most.
fn gain(plan: Plan, circuit: Circuit, offer: [Load]) -> Text {
  order = circuit.order
  line = circuit.lines.max_by(each_line => each_line.draw(order).peak - each_line.draw(offer).peak)
    else panic("a circuit has its generator")
  "A better order lowers the peak on {plan.name(line.row)} "
    + "from {watts(line.draw(order).peak)} to {watts(line.draw(offer).peak)}."
}

// A thermostat starts its motor again later, on top of everything, whatever the order was.
fn restart_risk(plan: Plan, order: [Load], line: Line, draw: Draw) -> Text? {
  claim if draw.running == line.total(order) { (result is none) == line.survives_restarts(order) }

  motor = try order.filter(load => line.feeds(load)).max_by(load => load.surge)
  peak = draw.running + motor.surge
  if peak <= line.surge_rating { return none }
  "If {plan.name(motor.row)} restarts with everything on, {plan.name(line.row)} reaches "
    + "{watts(peak)}, and is rated for {watts(line.surge_rating)}."
}

fn names(plan: Plan, loads: [Load]) -> Text {
  loads.map(load => copy plan.name(load.row)).join(", ")
}
