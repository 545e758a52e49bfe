// Random kitchens, and a slow, plain reading of the spec to judge the program by. The judging calls
// none of the program's code.
import random
import ./item { Appliance, Item }
import ./plan { Plan, Row }
import ./samples { cord, essential, generator, optional }

// Few and round numbers make ties and exact fits common.
type Hundreds = Int where 0 <= it <= 8
type Depth = Int where 1 <= it <= 3

pub type Piece =
  | cord(depth: Depth, rating: Hundreds)
  | appliance(depth: Depth, running: Hundreds, surge: Hundreds, is_essential: Bool)

pub data Kitchen { rating: Hundreds, headroom: Hundreds, pieces: Pieces }
type Pieces = List<Piece> where it.size <= 8

// Makes a plan with one generator, in row 0.
pub fn Kitchen.plan(self) -> Plan {
  rating = 1000 + @rating * 200
  var rows: List<Row> = [
    Row { item: generator("G", rating, rating + @headroom * 100, 8), depth: 0, turn: 0 },
  ]
  var deepest = 1
  for at, piece in @pieces {
    (depth, item) = match piece {
      :cord(wanted, size) => (min(wanted, deepest), cord("C{at}", 500 + size * 200, 8))
      :appliance(wanted, running, surge, true) =>
        (min(wanted, deepest), essential("E{at}", running * 100, surge * 100))
      :appliance(wanted, running, surge, false) =>
        (min(wanted, deepest), optional("O{at}", running * 100, surge * 100))
    }

    rows.push(Row { item, depth, turn: at })
    deepest = if piece is :cord(_, _) { depth + 1 } else { depth }
  }

  Plan.of(rows)
}

// Several kitchens side by side, starting in any order. If `ends_loose`, the last one hangs from a
// cord and not a generator. `extra` is added to each running draw, so that some miss by one watt.
pub data Camp { first: Kitchen, others: Kitchens, ends_loose: Bool, turns: List<u8>, extra: Extra }
type Kitchens = List<Kitchen> where it.size <= 2
type Extra = Int where 0 <= it <= 1

pub fn Camp.plan(self) -> Plan {
  var rows = List<Row>()
  for number, kitchen in [@first] + @others {
    for row in kitchen.plan().rows {
      name = "{row.item.name}-{number}"
      item = match row.item.kind {
        :generator(_) if @ends_loose and number == @others.size => cord(name, 1000, 8)
        :appliance(entered) => Item {
          name,
          kind: :appliance(Appliance { ..entered, running: entered.running + @extra }),
        }
        else => Item { ..row.item, name }
      }

      rows.push(Row { item, depth: row.depth, turn: @turns.get(rows.size) else 0 })
    }
  }

  Plan.of(rows)
}

// Locks none of the appliances, or about a quarter, a half or three quarters of them.
pub fn with_locks(plan: Plan, seed: Int) -> Plan {
  var rng = random.new(seed), rows = copy plan.rows
  quarters = rng.below(4)
  for edit row in rows {
    if edit row.item.kind is :appliance(appliance) { appliance.is_locked = rng.below(4) < quarters }
  }

  Plan.of(rows)
}

pub fn generator_rows(plan: Plan) -> List<Size> {
  all_rows(plan).filter(at => plan.rows[at].item.kind is :generator(_))
}

fn all_rows(plan: Plan) -> List<Size> { List.filled_by(plan.rows.size, at => Size(at)) }

// Returns the rows of the appliances below this row, as they're switched on.
pub fn order_below(plan: Plan, top: Size) -> List<Size> {
  all_rows(plan)
    .filter(at => plan.rows[at].item.kind is :appliance(_) and rows_above(plan, at).has(top))
    .sorted_by(at => plan.rows[at].turn)
}

// Returns each item's name, and the name of what it's plugged into.
pub fn wiring(plan: Plan) -> Map<Text, Text?> {
  var plugs = Map<Text, Text?>()
  for at, row in plan.rows {
    plugs[row.item.name] = rows_above(plan, at).first().map(above => plan.rows[above].item.name)
  }

  plugs
}

// Returns each generator's name, and those of its appliances as they're switched on.
pub fn orders(plan: Plan) -> Map<Text, List<Text>> {
  Map.of(
    generator_rows(plan),
    top => (plan.rows[top].item.name, order_below(plan, top).map(at => plan.rows[at].item.name)),
  )
}

// Returns the rows of the cords and the generator above this row.
pub fn rows_above(plan: Plan, at: Size) -> List<Size> {
  var above = List<Size>(), depth = plan.rows[at].depth
  for row in reverse 0..at {
    if plan.rows[row].depth < depth {
      above.push(row)
      depth = plan.rows[row].depth
    }
  }

  above
}

// Switches these rows on one by one, and returns the rows of the lines that go past a rating.
pub fn tripped(plan: Plan, order: [Size]) -> Set<Size> {
  var flowing = List.filled(plan.rows.size, 0), over = Set<Size>()
  for at in order {
    appliance = appliance_at(plan, at)
    for above in rows_above(plan, at) {
      (steady, brief) = ratings(plan, above)
      flowing[above] += appliance.running
      if flowing[above] > steady or flowing[above] + appliance.surge > brief { over.add(above) }
    }
  }

  over
}

// Tries every way to start `waiting` after `started`.
pub fn can_start(plan: Plan, waiting: [Size], started: [Size] = []) -> Bool {
  if not tripped(plan, started).is_empty() { return false }
  waiting.is_empty()
    or waiting.any(next => can_start(plan, waiting.filter(at => at != next), started + [next]))
}

// Tries every choice of unlocked appliances to unplug. The rest have to start, and no essential one
// may go from a line that's overloaded and still has an optional one.
pub fn can_shed(plan: Plan, top: Size) -> Bool {
  appliances = order_below(plan, top).sorted_by(at => -Int(appliance_at(plan, at).surge))
  for choice in 0..1 << appliances.size {
    var cut = List<Size>(), left = List<Size>()
    for bit, at in appliances {
      if (choice >> bit) & 1 == 1 { cut.push(at) } else { left.push(at) }
    }

    if cut.any(at => appliance_at(plan, at).is_locked) or not tripped(plan, left).is_empty() {
      continue
    }

    optional_left = left.filter(at => not appliance_at(plan, at).is_essential)
    over =
      tripped(plan, appliances.filter(at => left.has(at) or appliance_at(plan, at).is_essential))
    if not optional_left.any(at => rows_above(plan, at).any(line => over.has(line))) { return true }
  }

  false
}

// Returns the rows of the lines that go past a rating if, with all of these on, one starts again.
pub fn tripped_by_restart(plan: Plan, appliances: [Size]) -> Set<Size> {
  var over = Set<Size>()
  for again in appliances {
    over.add_all(tripped(plan, appliances.filter(at => at != again) + [again]))
  }

  over
}

// What the screens should show of one cord or generator, with these rows switched on in order.
pub data Reading { running: Int, rating: Int, peak: Int, surge_rating: Int }

pub fn reading(plan: Plan, line: Size, order: [Size]) -> Reading {
  (rating, surge_rating) = ratings(plan, line)
  var running = 0, peak = 0
  for at in order.filter(row => rows_above(plan, row).has(line)) {
    running += appliance_at(plan, at).running
    peak = max(peak, running + appliance_at(plan, at).surge)
  }

  Reading { running, rating, peak, surge_rating }
}

// Returns the watts to spare on a line as the last of these rows starts.
pub fn room(plan: Plan, line: Size, started: [Size]) -> Int {
  now = reading(plan, line, started)
  surge = appliance_at(plan, started[started.size - 1]).surge
  min(now.rating - now.running, now.surge_rating - now.running - surge)
}

pub fn appliance_at(plan: Plan, at: Size) -> Appliance {
  :appliance(appliance) = plan.rows[at].item.kind else panic("only appliances are switched on")
  appliance
}

pub fn ratings(plan: Plan, line: Size) -> (Int, Int) {
  match plan.rows[line].item.kind {
    :generator(supply) => (supply.rating, supply.surge_rating)
    :cord(supply) => (supply.rating, supply.rating)
    :appliance(_) => panic("an appliance has no outlets")
  }
}
