// One generator and all that's plugged in below it, as numbers.
import ./item { Kind }
import ./line { Line, Load, Role }
import ./plan { Plan }

// `lines` has the generator and then its cords, as in the outline. `order` has its appliances, as
// they're to be switched on.
pub data Circuit { lines: List<Line>, order: List<Load> }

// Whether a line has the ratings that were entered for this item.
spec fn is_line_for(line: Line, kind: Kind) -> Bool {
  match kind {
    :generator(entered) =>
      line.rating == entered.rating and line.surge_rating == entered.surge_rating
    :cord(entered) => line.rating == entered.rating and line.surge_rating == entered.rating
    :appliance(_) => false
  }
}

// Whether a load has the ratings that were entered for this item.
spec fn is_load_for(load: Load, kind: Kind) -> Bool {
  kind is :appliance(entered)
    and load.running == entered.running
    and load.surge == entered.surge
    and load.is_essential == entered.is_essential
    and load.is_locked == entered.is_locked
}

pub fn Circuit.of(plan: Plan, generator: Size) -> Circuit {
  require generator < plan.rows.size

  // Each appliance below the generator is there once, and so is each cord and the generator itself.
  claim every at, row in plan.rows {
    if at == generator or plan.is_above(generator, at) {
      if row.item.kind is :appliance(_) {
        result.order.count(load => load.row == at) == 1
      } else {
        result.lines.count(line => line.row == at) == 1
      }
    }
  }

  claim if plan.rows[generator].item.kind is :generator(_) {
    result.lines.size > 0 and result.lines[0].row == generator
  }

  claim every load in result.order { plan.is_above(generator, load.row) or load.row == generator }
  claim every line in result.lines { plan.is_above(generator, line.row) or line.row == generator }
  claim every load in result.order { is_load_for(load, plan.rows[load.row].item.kind) }
  claim every line in result.lines { is_line_for(line, plan.rows[line.row].item.kind) }

  claim every step in 1..result.order.size {
    plan.rows[result.order[step - 1].row].turn <= plan.rows[result.order[step].row].turn
  }

  // A load counts against every line above it, and no other.
  claim every line in result.lines {
    every load in result.order { line.feeds(load) == plan.is_above(line.row, load.row) }
  }

  var lines = List<Line>(), loads = List<Load>()
  for row in generator..plan.branch_end(generator) {
    invariant every load in loads { generator <= load.row < row }
    invariant every line in lines { generator <= line.row < row }

    // Each row so far has become a load or a line.
    invariant every at in generator..row {
      if plan.rows[at].item.kind is :appliance(_) {
        loads.count(load => load.row == at) == 1
      } else {
        lines.count(line => line.row == at) == 1
      }
    }

    invariant every line in lines {
      every at in 0..plan.rows.size { plan.is_above(line.row, at) == (line.row < at < line.end) }
    }

    end = plan.branch_end(row)
    match Role.of(plan.rows[row].item, row) {
      :line(rating, surge_rating) => lines.push(Line { row, end, rating, surge_rating })
      :load(load) => loads.push(load)
    }
  }

  Circuit { lines, order: loads.sorted_by(load => plan.rows[load.row].turn) }
}

pub fn Circuit.passes(self) -> Bool {
  claim result == every line in @lines { line.is_safe(@order) }

  // When an order passes, no line is past its rating if the lead stops partway through it, either.
  claim if result {
    every line in @lines {
      every done in 0..=@order.size { line.total(@order[..done]) <= line.rating }
    }
  }

  @lines.all(line => line.carries(@order))
}

// Returns the line with the least room as the load at `step` starts, and that room in watts, which
// is negative if the load doesn't fit.
pub fn Circuit.tightest_line(self, step: Size) -> (Line, Int) {
  claim @lines.has(result.0)
    and result.0.feeds(@order[step])
    and result.1 == result.0.room(@order, step)
  claim every line in @lines {
    if line.feeds(@order[step]) { result.1 <= line.room(@order, step) }
  }

  load = @order[step]
  rooms = @lines.filter(line => line.feeds(load)).map(line => {
    running = line.draw(@order[..step + 1]).running
    (line, min(line.rating - running, line.surge_rating - running - load.surge))
  })

  rooms.min_by(((_, room)) => room) else panic("the generator feeds every load")
}
