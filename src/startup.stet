// Finds the best startup order, which needs no search. Starting the largest surges first gives the
// lowest possible peak, on every line at once.
import ./circuit { Circuit }
import ./line { Line, Load }

// Loads whose surges are equal keep the order that the lead gave them.
pub fn best_order(loads: [Load]) -> List<Load> {
  claim is_permutation(result, loads) and has_largest_surges_first(result)

  loads.sorted_by(load => -Int(load.surge))
}

// Returns the best order if it lowers the peak on some line.
pub fn better_order(circuit: Circuit) -> List<Load>? {
  claim if result is some(offer) { offer == best_order(circuit.order) }

  // An offer never raises the peak on any line.
  claim if result is some(offer) {
    every line in circuit.lines {
      every limit: Int {
        if stays_within(line, circuit.order, limit) { stays_within(line, offer, limit) }
      }
    }
  }

  // There's one exactly when it lowers some line's peak, even if the present order passes.
  claim (result is not none) == any line in circuit.lines {
    line.draw(best_order(circuit.order)).peak < line.draw(circuit.order).peak
  }

  // Without an offer, the best order wouldn't put any line right.
  claim if result is none {
    every line in circuit.lines {
      if line.is_safe(best_order(circuit.order)) { line.is_safe(circuit.order) }
    }
  }

  best = best_order(circuit.order)
  prove every line in circuit.lines {
    every limit: Int {
      if stays_within(line, circuit.order, limit) { stays_within(line, best, limit) }
    }
  } by {
    if stays_within(line, circuit.order, limit) {
      largest_first_is_lowest(line, best, circuit.order, limit)
    }
  }

  helps = circuit.lines.any(line => line.draw(best).peak < line.draw(circuit.order).peak)
  if helps { best } else { none }
}

// If any order of these loads is safe on a line, then so is the best order.
pub proof fn best_order_is_safe_if_any_is(line: Line, loads: List<Load>, other: List<Load>) {
  require is_permutation(other, loads), line.is_safe(other)
  claim line.is_safe(best_order(loads))

  largest_first_is_lowest(line, best_order(loads), other, line.surge_rating)
}

spec fn has_largest_surges_first(order: [Load]) -> Bool {
  every later in 0..order.size {
    every earlier in 0..later { order[earlier].surge >= order[later].surge }
  }
}

spec fn stays_within(line: Line, order: [Load], limit: Int) -> Bool {
  every step in 0..order.size {
    if line.feeds(order[step]) { line.starting_total(order, step) <= limit }
  }
}

// What the line's loads draw when running, counting only those with at least this surge.
spec fn total_from_surge(line: Line, loads: [Load], surge: Int) -> Int {
  loads.sum(load => if line.feeds(load) and load.surge >= surge { load.running } else { 0 })
}

// In any order, one of the loads with at least this surge starts on top of all the others.
proof fn some_surge_comes_last(line: Line, order: [Load], surge: Int, limit: Int) {
  require stays_within(line, order, limit)
  require any load in order { line.feeds(load) and load.surge >= surge }
  claim total_from_surge(line, order, surge) + surge <= limit

  last = order.size - 1
  if line.feeds(order[last]) and order[last].surge >= surge {
    // The last load is the one.
    prove line.starting_total(order, last) <= limit
  } else {
    some_surge_comes_last(line, order[..last], surge, limit)
  }
}

// With the largest surges first, a load starts on top of no more than that.
proof fn largest_first_is_lowest(line: Line, best: [Load], other: [Load], limit: Int) {
  require has_largest_surges_first(best), is_permutation(best, other)
  require stays_within(line, other, limit)
  claim stays_within(line, best, limit)

  prove every step in 0..best.size {
    if line.feeds(best[step]) { line.starting_total(best, step) <= limit }
  } by {
    if line.feeds(best[step]) {
      surge = best[step].surge
      some_surge_comes_last(line, other, surge, limit)

      // Both orders have the same loads, so that bound carries over to the best one.
      prove total_from_surge(line, best, surge) == total_from_surge(line, other, surge)
      prove line.total(best[..step + 1]) == total_from_surge(line, best[..step + 1], surge)
    }
  }
}
