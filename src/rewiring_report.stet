// How a rewiring is put to the lead.
import ./plan { Move, Plan }
import ./review { Review }
import ./review_report
import ./rewiring { Answer, Rewiring }
import ./wording { Finding }

// The summary comes first, since a small screen shows only the first few rows.
pub fn findings(plan: Plan, reviews: [Review], answer: Answer) -> List<Finding> {
  match answer.outcome {
    :found(rewiring) => proposal(rewiring, answer.is_exact)
    :not_found(too_big) => refusal(plan, too_big, answer.is_exact) + ways_out(plan, reviews)
    :overloaded_by_locks(lines) => lock_refusal(plan, lines) + ways_out(plan, reviews)
  }
}

fn proposal(rewiring: Rewiring, is_exact: Bool) -> List<Finding> {
  plan = rewiring.before
  var found: List<Finding> = [Finding { tone: :good, text: summary(rewiring) }]
  if not is_exact {
    found.push(Finding {
      tone: :caution,
      text: "It may not be the best wiring: the plan is large.",
    })
  }

  for move in rewiring.moves {
    found.push(Finding { tone: :advice, text: instruction(plan, move) })
  }

  for generator in rewiring.reordered {
    found.push(Finding { tone: :advice, text: "{plan.name(generator)} gets a new order." })
  }

  for reviewed in review.all(rewiring.after) {
    found.append(
      review_report.findings(rewiring.after, reviewed).filter(finding => finding.tone is :caution)
    )
  }

  for leftover in rewiring.leftovers {
    text = "{starred(plan, leftover.appliance)} is left without power: {leftover.reason.text}."
    found.push(Finding { tone: :bad, text })
  }

  found
}

fn summary(rewiring: Rewiring) -> Text {
  if not rewiring.has_changes() { return "There's nothing to change." }
  if rewiring.moves.is_empty() {
    return "Only orders change, and then every generator passes."
  }

  changes = rewiring.moves.size.with_noun("plug changes", "plugs change")
  "{changes} ({rewiring.moves.count(move => move.to is none)} unplugged), and then every generator passes."
}

fn instruction(plan: Plan, move: Move) -> Text {
  name = starred(plan, move.appliance)
  match (plan.parent(move.appliance), move.to) {
    (some(from), some(to)) => "Move {name} from {plan.name(from)} to {plan.name(to)}."
    (some(from), none) => "Unplug {name} from {plan.name(from)}."
    (none, some(to)) => "Plug {name}, now unplugged, into {plan.name(to)}."
    (none, none) => panic("a move changes a plug")
  }
}

fn refusal(plan: Plan, too_big: [Size], is_exact: Bool) -> List<Finding> {
  has_locks = plan.rows.any(row => row.item.is_locked())
  locks = if has_locks { "leaves the locked plugs alone, and " } else { "" }
  text = "Found no wiring that {locks}keeps power to every essential appliance that has it."
  var found: List<Finding> = [Finding { tone: :bad, text }]
  if not is_exact and too_big.is_empty() {
    found.push(Finding { tone: :caution, text: "There may still be one: the plan is large." })
  }

  for at in too_big {
    found.push(Finding { tone: :bad, text: "{starred(plan, at)} is too big." })
  }

  found
}

fn lock_refusal(plan: Plan, lines: [Size]) -> List<Finding> {
  [Finding { tone: :bad, text: "Found no wiring that leaves the locked plugs alone, and passes." }]
    + lines.map(at => Finding {
      tone: :bad,
      text: "The locked appliances alone are too much for {plan.name(at)}.",
    })
}

fn ways_out(plan: Plan, reviews: [Review]) -> List<Finding> {
  var found = List<Finding>()
  for reviewed in reviews {
    :cannot_shed(locks) = reviewed.verdict else continue
    text = "On {plan.name(reviewed.generator())}, {review_report.lock_words(plan, locks)}"
    found.push(Finding { tone: :caution, text })
  }

  if reviews.any(reviewed => reviewed.verdict is :overloaded(_)) {
    which = if found.is_empty() { "an" } else { "another" }
    text = "Close this, select {which} overloaded generator, and press s to unplug what's too much."
    found.push(Finding { tone: :advice, text })
  }

  found
}

fn starred(plan: Plan, at: Size) -> Text {
  if plan.rows[at].item.is_essential() { "{plan.name(at)} ★" } else { plan.name(at) }
}
