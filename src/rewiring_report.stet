// How a rewiring is put to the lead.
import ./plan { Move, Plan }
import ./review { Finding }
import ./rewiring { Answer, Rewiring }

// The summary comes first, since a small screen shows only the first few rows.
pub fn findings(plan: Plan, answer: Answer) -> List<Finding> {
  match answer.outcome {
    :found(rewiring) => proposal(rewiring, answer.is_exact)
    :not_found(too_big) => refusal(plan, too_big, answer.is_exact)
  }
}

fn proposal(rewiring: Rewiring, is_exact: Bool) -> List<Finding> {
  plan = rewiring.before
  var found: List<Finding> = [Finding { tone: :good, text: summary(rewiring) }]
  if not is_exact {
    found.push(Finding {
      tone: :caution,
      text: "It may not be the best wiring: the plan is large.",
    })
  }

  for move in rewiring.moves {
    found.push(Finding { tone: :advice, text: instruction(plan, move) })
  }

  for generator in rewiring.reordered {
    found.push(Finding { tone: :advice, text: "{plan.name(generator)} gets a new order." })
  }

  for reviewed in review.all(rewiring.after) {
    found.append(reviewed.findings(rewiring.after).filter(finding => finding.tone is :caution))
  }

  for leftover in rewiring.leftovers {
    text = "{starred(plan, leftover.appliance)} is left without power: {leftover.reason.text}."
    found.push(Finding { tone: :bad, text })
  }

  found
}

fn summary(rewiring: Rewiring) -> Text {
  if not rewiring.has_changes() { return "There's nothing to change." }
  if rewiring.moves.is_empty() {
    return "Only orders change, and then every generator passes."
  }

  changes = rewiring.moves.size.with_noun("plug changes", "plugs change")
  "{changes} ({rewiring.moves.count(move => move.to is none)} unplugged), and then every generator passes."
}

fn instruction(plan: Plan, move: Move) -> Text {
  name = starred(plan, move.appliance)
  match (plan.parent(move.appliance), move.to) {
    (some(from), some(to)) => "Move {name} from {plan.name(from)} to {plan.name(to)}."
    (some(from), none) => "Unplug {name} from {plan.name(from)}."
    (none, some(to)) => "Plug {name}, now unplugged, into {plan.name(to)}."
    (none, none) => panic("a move changes a plug")
  }
}

fn refusal(plan: Plan, too_big: [Size], is_exact: Bool) -> List<Finding> {
  text = "Found no wiring that keeps power to every essential appliance that has it."
  var found: List<Finding> = [Finding { tone: :bad, text }]
  if not is_exact and too_big.is_empty() {
    found.push(Finding { tone: :caution, text: "There may still be one: the plan is large." })
  }

  for at in too_big {
    found.push(Finding { tone: :bad, text: "{starred(plan, at)} is too big." })
  }

  advice = "Close this, select an overloaded generator, and press s to unplug what's too much."
  found + [Finding { tone: :advice, text: advice }]
}

fn starred(plan: Plan, at: Size) -> Text {
  if plan.rows[at].item.is_essential() { "{plan.name(at)} ★" } else { plan.name(at) }
}
