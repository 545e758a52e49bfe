// Lemmas for `propose`. They all rest on one fact, that unplugging never overloads a line.
part of shedding

spec fn only(order: [Load], chosen: Set<Load>) -> [Load] { order.filter(load => chosen.has(load)) }

// Whether adding `extra` to the chosen loads would overload a line above it.
spec fn is_refused(lines: [Line], order: [Load], chosen: Set<Load>, extra: Load) -> Bool {
  is_on_overloaded_line(lines, order.filter(load => chosen.has(load) or load == extra), extra)
}

spec fn left_on(order: [Load], with_optional: Set<Load>, essential_alone: Set<Load>) -> [Load] {
  order.filter(load => if load.is_essential {
    essential_alone.has(load)
  } else {
    with_optional.has(load)
  })
}

proof fn refused_load_is_on_overloaded_line(
  lines: [Line],
  order: [Load],
  chosen: Set<Load>,
  extra: Load,
  more: fn(Load) -> Bool,
) {
  require is_refused(lines, order, chosen, extra)
  require every load in order {
    if chosen.has(load) or load == extra { more(load) }
  }

  claim is_on_overloaded_line(lines, order.filter(more), extra)

  prove every line in lines {
    if line.is_safe(order.filter(more)) {
      line.is_safe(order.filter(load => chosen.has(load) or load == extra))
    }
  } by {
    fewer_loads_are_safe(line, order, load => chosen.has(load) or load == extra, more)
  }
}

proof fn refused_load_stays_refused(
  lines: [Line],
  order: [Load],
  fewer: Set<Load>,
  more: Set<Load>,
  extra: Load,
) {
  require every load in fewer { more.has(load) }
  claim if is_refused(lines, order, fewer, extra) { is_refused(lines, order, more, extra) }

  if is_refused(lines, order, fewer, extra) {
    refused_load_is_on_overloaded_line(
      lines,
      order,
      fewer,
      extra,
      load => more.has(load) or load == extra,
    )
  }
}

// With no lock in the way, a line that has only locked loads isn't overloaded.
proof fn locked_loads_fit(circuit: Circuit, line: Line, chosen: Set<Load>) {
  spec order = best_order(circuit.order)

  require circuit.lines.has(line)
  require every load in circuit.order { not is_in_the_way(circuit, load) }
  require line.is_safe(only(order, chosen)) or every load in order {
    if line.feeds(load) and chosen.has(load) { load.is_locked }
  }

  claim line.is_safe(only(order, chosen))
    or every load in order { not (line.feeds(load) and chosen.has(load)) }

  fewer_loads_are_safe(line, order, load => chosen.has(load), load => load.is_locked)
}

// Nor is one that has a locked optional load, and otherwise only locked and essential ones.
proof fn locked_optional_loads_fit(circuit: Circuit, line: Line, chosen: Set<Load>) {
  spec order = best_order(circuit.order)

  require circuit.lines.has(line)
  require every load in circuit.order { not is_in_the_way(circuit, load) }
  require line.is_safe(only(order, chosen)) or every load in order {
    if line.feeds(load) and chosen.has(load) { load.is_locked or load.is_essential }
  }

  claim line.is_safe(only(order, chosen)) or every load in order {
    if line.feeds(load) and chosen.has(load) { load.is_essential }
  }

  fewer_loads_are_safe(
    line,
    order,
    load => chosen.has(load),
    load => load.is_locked or load.is_essential,
  )
}

// A line either has room for all of its essential loads, or has only essential ones left.
proof fn what_is_left_is_safe(
  line: Line,
  order: [Load],
  with_optional: Set<Load>,
  essential_alone: Set<Load>,
) {
  require every load in order {
    if load.is_essential { with_optional.has(load) }
  }

  require line.is_safe(only(order, with_optional)) or every load in order {
    if line.feeds(load) and with_optional.has(load) { load.is_essential }
  }

  require line.is_safe(only(order, essential_alone))
    or every load in order { not (line.feeds(load) and essential_alone.has(load)) }
  claim line.is_safe(left_on(order, with_optional, essential_alone))

  if line.is_safe(only(order, with_optional)) {
    fewer_loads_are_safe(
      line,
      order,
      load => if load.is_essential { essential_alone.has(load) } else { with_optional.has(load) },
      load => with_optional.has(load),
    )
  } else if line.is_safe(only(order, essential_alone)) {
    fewer_loads_are_safe(
      line,
      order,
      load => if load.is_essential { essential_alone.has(load) } else { with_optional.has(load) },
      load => essential_alone.has(load),
    )
  }
}

// Unplugging never overloads a line.
proof fn fewer_loads_are_safe(
  line: Line,
  order: [Load],
  fewer: fn(Load) -> Bool,
  more: fn(Load) -> Bool,
) {
  claim if every load in order {
    if line.feeds(load) and fewer(load) { more(load) }
  } {
    line.total(order.filter(fewer)) <= line.total(order.filter(more))
      and if line.is_safe(order.filter(more)) { line.is_safe(order.filter(fewer)) }
  }

  if order.last() is some(last) {
    rest = order[..order.size - 1]
    fewer_loads_are_safe(line, rest, fewer, more)
    one_more_is_safe(line, rest.filter(fewer), last)
    one_more_is_safe(line, rest.filter(more), last)
  }
}

proof fn one_more_is_safe(line: Line, order: [Load], next: Load) {
  spec total = line.total(order) + next.running
  claim line.is_safe(order + [next])
    == (line.is_safe(order)
      and if line.feeds(next) {
        total <= line.rating and total + next.surge <= line.surge_rating
      })
}
