// Chooses what to unplug when no startup order is enough.
part proofs/shedding

import ./circuit { Circuit }
import ./line { Line, Load }
import ./startup { best_order }

// The optional appliances are to be unplugged first, and then the essential ones.
pub data Proposal { optional: List<Load>, essential: List<Load> }

// Returns the plan's rows for all of the appliances that are to be unplugged.
pub fn Proposal.rows(self) -> List<Size> { (@optional + @essential).map(load => load.row) }

spec fn is_on_overloaded_line(lines: [Line], order: [Load], load: Load) -> Bool {
  any line in lines { line.feeds(load) and not line.is_safe(order) }
}

// A lock rules out every proposal if its line can't carry even the locked loads. So does one on an
// optional load whose line can't carry the essential loads too, since they mustn't go before it.
pub spec fn is_in_the_way(circuit: Circuit, load: Load) -> Bool {
  best = best_order(circuit.order)
  load.is_locked
    and (is_on_overloaded_line(circuit.lines, best.filter(other => other.is_locked), load)
      or (not load.is_essential
        and is_on_overloaded_line(
          circuit.lines,
          best.filter(other => other.is_locked or other.is_essential),
          load,
        )))
}

pub fn locks_in_the_way(circuit: Circuit) -> List<Load> {
  claim every load in result { circuit.order.has(load) }
  claim every load in circuit.order { result.has(load) == is_in_the_way(circuit, load) }

  by_locks = lines_overloaded_by_locks(circuit)
  first_call = best_order(circuit.order).filter(load => load.is_locked or load.is_essential)
  with_essential = circuit.lines.filter(line => not line.carries(first_call))
  circuit.order.filter(
    load => load.is_locked
      and (by_locks.any(line => line.feeds(load))
        or (not load.is_essential and with_essential.any(line => line.feeds(load))))
  )
}

// Returns the lines that no order could save, even with all but the locked loads unplugged.
pub fn lines_overloaded_by_locks(circuit: Circuit) -> List<Line> {
  locked = best_order(circuit.order).filter(load => load.is_locked)
  circuit.lines.filter(line => not line.carries(locked))
}

// The proposal is empty if the best order passes.
pub fn propose(circuit: Circuit) -> Proposal {
  proved require every load in circuit.order { not is_in_the_way(circuit, load) }
  spec best = best_order(circuit.order)
  claim every cut in result.optional { not cut.is_locked }
  claim every cut in result.essential { not cut.is_locked }
  claim every load in result.optional { not load.is_essential and best.has(load) }
  claim every load in result.essential { load.is_essential and best.has(load) }

  // Once the optional ones are unplugged, no line that's still overloaded has an optional one left.
  claim every line in circuit.lines {
    line.is_safe(best.filter(load => not result.optional.has(load))) or every load in best {
      if line.feeds(load) { load.is_essential or result.optional.has(load) }
    }
  }

  // An essential one only goes if it's on such a line.
  claim every cut in result.essential {
    is_on_overloaded_line(circuit.lines, best.filter(load => not result.optional.has(load)), cut)
  }

  // An optional one only goes if it's on a line that no order can save.
  claim every cut in result.optional { is_on_overloaded_line(circuit.lines, best, cut) }

  // Nothing goes needlessly. An essential one wouldn't fit even with just the essential ones that
  // stay, and an optional one wouldn't fit with the optional ones that stay and all the essential
  // ones.
  claim every cut in result.essential {
    is_on_overloaded_line(
      circuit.lines,
      best.filter(load => (load.is_essential and not result.essential.has(load)) or load == cut),
      cut,
    )
  }

  claim every cut in result.optional {
    is_on_overloaded_line(
      circuit.lines,
      best.filter(load => not result.optional.has(load) or load == cut),
      cut,
    )
  }

  // What's left can be started.
  claim every line in circuit.lines {
    line.is_safe(
      best.filter(load => not result.optional.has(load) and not result.essential.has(load))
    )
  }

  order = best_order(circuit.order)
  essential = order.filter(load => load.is_essential and not load.is_locked)
  optional = order.filter(load => not load.is_essential and not load.is_locked)
  first_call = order.filter(load => load.is_locked or load.is_essential)
  locked_essential = order.filter(load => load.is_locked and load.is_essential)

  // Optional appliances get the room that's left by all of the essential ones, and not just by
  // those that stay. Otherwise a lamp could keep its place on a cord that the fridge has lost.
  with_optional = admit(circuit.lines, order, Set.of(first_call), optional)
  essential_alone = admit(circuit.lines, order, Set.of(locked_essential), essential)

  proposal = Proposal {
    optional: optional.filter(load => not with_optional.has(load)),
    essential: essential.filter(load => not essential_alone.has(load)),
  }

  // The rest is proof. It restates the two sets in the proposal's terms, and applies the lemmas.
  prove every load in order {
    if load.is_essential { with_optional.has(load) }
  }

  prove every load in order {
    if proposal.essential.has(load) { load.is_essential }
  }

  prove every cut in proposal.optional {
    order.has(cut) and not cut.is_essential and not cut.is_locked
  }

  prove every cut in proposal.essential {
    order.has(cut) and cut.is_essential and not cut.is_locked
  }

  prove every load in order { with_optional.has(load) == not proposal.optional.has(load) }
  prove every load in order {
    essential_alone.has(load) == (load.is_essential and not proposal.essential.has(load))
  }

  prove every line in circuit.lines {
    line.is_safe(only(order, essential_alone))
      or every load in order { not (line.feeds(load) and essential_alone.has(load)) }
  } by {
    locked_loads_fit(circuit, line, essential_alone)
  }

  prove order.filter(load => not proposal.optional.has(load)) == only(order, with_optional)
  prove order.filter(load => not proposal.optional.has(load) and not proposal.essential.has(load))
    == left_on(order, with_optional, essential_alone)
  prove every line in circuit.lines {
    line.is_safe(only(order, with_optional)) or every load in order {
      if line.feeds(load) and with_optional.has(load) { load.is_essential }
    }
  } by {
    locked_optional_loads_fit(circuit, line, with_optional)
  }

  prove every line in circuit.lines {
    line.is_safe(left_on(order, with_optional, essential_alone))
  } by {
    what_is_left_is_safe(line, order, with_optional, essential_alone)
  }

  prove every cut in proposal.essential {
    is_on_overloaded_line(circuit.lines, only(order, with_optional), cut)
  } by {
    refused_load_is_on_overloaded_line(
      circuit.lines,
      order,
      essential_alone,
      cut,
      load => with_optional.has(load),
    )
  }

  prove order.filter(_ => true) == order
  prove every cut in proposal.optional { is_on_overloaded_line(circuit.lines, order, cut) } by {
    refused_load_is_on_overloaded_line(circuit.lines, order, with_optional, cut, _ => true)
  }

  prove every cut in proposal.essential {
    order.filter(load => (load.is_essential and not proposal.essential.has(load)) or load == cut)
      == order.filter(load => essential_alone.has(load) or load == cut)
  }

  prove every cut in proposal.optional {
    order.filter(load => not proposal.optional.has(load) or load == cut)
      == order.filter(load => with_optional.has(load) or load == cut)
  }

  proposal
}

// Adds to `given` each candidate that still fits on every line above it. The smallest are tried
// first, so that few are left out.
fn admit(lines: [Line], order: [Load], given: Set<Load>, candidates: [Load]) -> Set<Load> {
  claim every load in given { result.has(load) }
  claim every load in result { given.has(load) or candidates.has(load) }
  claim every line in lines {
    line.is_safe(only(order, result)) or every load in result {
      if line.feeds(load) { given.has(load) }
    }
  }

  claim every candidate in candidates {
    result.has(candidate) or is_refused(lines, order, result, candidate)
  }

  var admitted = copy given
  smallest_first = candidates.sorted_by(load => Int(load.running) + load.surge)
  for at, candidate in smallest_first {
    invariant every load in given { admitted.has(load) }
    invariant every load in admitted { given.has(load) or candidates.has(load) }
    invariant every line in lines {
      line.is_safe(only(order, admitted)) or every load in admitted {
        if line.feeds(load) { given.has(load) }
      }
    }

    invariant every tried in smallest_first[..at] {
      admitted.has(tried) or is_refused(lines, order, admitted, tried)
    }

    trial = order.filter(load => admitted.has(load) or load == candidate)
    if lines.all(line => not line.feeds(candidate) or line.carries(trial)) {
      spec before = admitted
      admitted.add(candidate)
      prove only(order, admitted) == trial
      prove every line in lines {
        if line.is_safe(only(order, before)) and not line.feeds(candidate) { line.is_safe(trial) }
      } by {
        fewer_loads_are_safe(line, order, load => admitted.has(load), load => before.has(load))
      }

      prove every tried in smallest_first[..at] {
        if is_refused(lines, order, before, tried) { is_refused(lines, order, admitted, tried) }
      } by {
        refused_load_stays_refused(lines, order, before, admitted, tried)
      }
    }
  }

  admitted
}
