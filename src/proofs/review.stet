// Lemmas for taking the advice.
part of review

proof fn advice_names_appliances(reviewed: Review, plan: Plan) {
  require reviewed.is_of(plan)
  claim every at in reviewed.proposed_rows() {
    at < plan.rows.size and plan.rows[at].item.kind is :appliance(_)
  }

  claim is_selection(reviewed.best_rows(), plan.rows.size)

  order = reviewed.circuit.order
  best = startup.best_order(order)
  prove every load in order {
    load.row < plan.rows.size and plan.rows[load.row].item.kind is :appliance(_)
  }

  prove every load in order { order.count(other => other.row == load.row) == 1 }
  prove every load in best { order.has(load) }

  // What's proposed comes from the circuit's own appliances.
  if reviewed.verdict is :overloaded(proposal) {
    prove every load in proposal.optional + proposal.essential { best.has(load) }
    prove every load in proposal.optional + proposal.essential {
      load.row < plan.rows.size and plan.rows[load.row].item.kind is :appliance(_)
    }
  }

  prove every load in best { best.count(other => other.row == load.row) == 1 }
}

pub proof fn advice_spares_locks(reviewed: Review, plan: Plan) {
  require reviewed.is_of(plan)
  claim reviewed.spares_locks(plan)

  order = reviewed.circuit.order
  prove every load in startup.best_order(order) { order.has(load) }
  if reviewed.verdict is :overloaded(proposal) {
    prove every load in proposal.optional + proposal.essential {
      order.has(load) and not load.is_locked
    }
  }
}

proof fn unplugging_keeps_order(
  before: Plan,
  reordered: Plan,
  after: Plan,
  appliances: [Size],
  order: [Size],
) {
  require has_same_wiring(reordered.rows, before.rows), takes_turns(reordered.rows, order)
  require after.rows == unplugged(reordered.rows, appliances)
  claim starts_in_order(after, before, order)

  prove every row in after.rows {
    any source in reordered.rows { source.item == row.item and source.turn == row.turn }
  }

  prove every row in reordered.rows {
    every other in reordered.rows {
      if other.item == row.item { other.turn == row.turn }
    }
  }
}

proof fn unplugging_ignores_turns(rows: [Row], others: [Row], appliances: [Size]) {
  require has_same_wiring(rows, others)
  claim has_same_wiring(unplugged(rows, appliances), unplugged(others, appliances))
}

proof fn unplugging_nothing(rows: [Row]) { claim unplugged(rows, []) == rows }
