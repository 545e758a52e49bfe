// The arithmetic of one cord or generator: what passes through it, and whether that fits.
import ./item { Item, Watts }

// An appliance, and its row in the plan.
pub data Load { row: Size, running: Watts, surge: Watts, is_essential: Bool, is_locked: Bool }

// A cord or a generator. It feeds the rows after its own and before `end`.
pub data Line { row: Size, end: Size, rating: Watts, surge_rating: Watts }

// What an item is to the arithmetic: a line with its two ratings, or a load.
pub type Role = line(rating: Watts, surge_rating: Watts) | load(Load)

// A cord has one rating, which its surges have to fit in too.
pub fn Role.of(item: Item, row: Size) -> Role {
  match item.kind {
    :generator(entered) => :line(entered.rating, entered.surge_rating)
    :cord(entered) => :line(entered.rating, entered.rating)
    :appliance(entered) => :load(Load {
      row,
      running: entered.running,
      surge: entered.surge,
      is_essential: entered.is_essential,
      is_locked: entered.is_locked,
    })
  }
}

pub fn Line.feeds(self, load: Load) -> Bool { @row < load.row < @end }

// What passes through the line once all of these loads have settled.
pub spec fn Line.total(self, loads: [Load]) -> Int {
  loads.sum(load => if @feeds(load) { load.running } else { 0 })
}

// What passes through the line at the moment when the load at `step` starts.
pub spec fn Line.starting_total(self, order: [Load], step: Int) -> Int {
  @total(order[..step]) + order[step].running + order[step].surge
}

// The rule for a startup order: each surge fits on top of everything that's already running, and
// so does the whole load afterward.
pub spec fn Line.is_safe(self, order: [Load]) -> Bool {
  @total(order) <= @rating and every step in 0..order.size {
    if @feeds(order[step]) { @starting_total(order, step) <= @surge_rating }
  }
}

// The watts to spare as the load at `step` starts, or once it has settled if that's less.
pub spec fn Line.room(self, order: [Load], step: Int) -> Int {
  min(@surge_rating - @starting_total(order, step), @rating - @total(order[..step + 1]))
}

// An order is safe exactly when no step is short of room, so the steps' marks agree with the
// verdict.
pub proof fn Line.is_safe_if_each_step_has_room(self, order: [Load]) {
  claim @is_safe(order) == every step in 0..order.size {
    if @feeds(order[step]) { @room(order, step) >= 0 }
  }
}

// Whether each surge would still fit if it came with everything else running.
pub spec fn Line.survives_restarts(self, loads: [Load]) -> Bool {
  every load in loads {
    if @feeds(load) { @total(loads) + load.surge <= @surge_rating }
  }
}

// `peak` is the most that passes through a line during startup, which is when `peak_load` starts.
pub data Draw { running: Int, peak: Int, peak_load: Load? }

pub fn Line.draw(self, order: [Load]) -> Draw {
  claim result.running == @total(order)
  claim every step in 0..order.size {
    if @feeds(order[step]) { @starting_total(order, step) <= result.peak }
  }

  claim result.peak == 0 or any step in 0..order.size {
    @feeds(order[step]) and @starting_total(order, step) == result.peak
  }

  // The load that's blamed for the peak is one that starts at that moment.
  claim (result.peak_load is none) == (result.peak == 0)
  claim if result.peak_load is some(blamed) {
    any step in 0..order.size {
      order[step] == blamed and @feeds(blamed) and @starting_total(order, step) == result.peak
    }
  }

  var running = 0, peak = 0, peak_load: Load? = none
  for load in order {
    if not @feeds(load) { continue }
    running += load.running
    if running + load.surge > peak { (peak, peak_load) = (running + load.surge, load) }
  }

  Draw { running, peak, peak_load }
}

pub fn Line.carries(self, order: [Load]) -> Bool {
  claim result == @is_safe(order)

  not @is_exceeded_by(@draw(order))
}

pub fn Line.is_exceeded_by(self, draw: Draw) -> Bool {
  draw.running > @rating or draw.peak > @surge_rating
}
