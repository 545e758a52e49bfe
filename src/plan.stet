// What's plugged into what, as an outline. An item is plugged into the nearest row before it that's
// less deep, so a loop of cords can't be written down. A cord or an appliance at depth 0 isn't
// plugged into anything.
part proofs/plan

import unicode
import ./item { Item, appearance }

// Appliances are switched on from the lowest `turn` to the highest. A file that was written by hand
// may have equal turns, and those go from the top of the outline down.
pub data Row { item: Item, depth: Size, turn: Size }

pub type Plan { pub readonly rows: List<Row> }
  claim is_outline(@rows)
  claim has_enough_outlets(@rows)
  claim has_distinct_names(@rows)

// No row skips a level, and no generator is plugged in.
pub spec fn is_outline(rows: [Row]) -> Bool {
  every at, row in rows {
    row.depth == 0
      or (at > 0 and row.depth <= rows[at - 1].depth + 1 and row.item.kind is not :generator(_))
  }
}

// Whether `upper` is the nearest row before `lower` that's less deep.
pub spec fn is_plugged_into(rows: [Row], lower: Int, upper: Int) -> Bool {
  0 <= upper < lower < rows.size
    and rows[upper].depth < rows[lower].depth
    and every between in upper + 1..lower { rows[between].depth >= rows[lower].depth }
}

pub spec fn plugs_in(rows: [Row], at: Int) -> Int {
  range_list(0, rows.size).count(lower => is_plugged_into(rows, lower, at))
}

pub spec fn has_enough_outlets(rows: [Row]) -> Bool {
  every at, row in rows {
    plugs_in(rows, at) <= match row.item.kind {
      :generator(entered) => entered.outlets
      :cord(entered) => entered.outlets
      :appliance(_) => 0
    }
  }
}

pub spec fn has_distinct_names(rows: [Row]) -> Bool {
  every later, row in rows {
    every earlier in 0..later {
      unicode.name_key(rows[earlier].item.name) != unicode.name_key(row.item.name)
    }
  }
}

// Why some rows aren't a plan. Each case has the name of the item that's at fault.
pub type Problem =
  | name_taken(Text)
  | name_invisible(Text)
  | too_deep(Text)
  | generator_plugged_in(Text)
  | too_few_outlets(Text)

pub fn Problem.message(self) -> Text {
  match self {
    :name_taken(name) => "Something else is already called {name}."
    :name_invisible(_) => "Give it a name that can be seen."
    :too_deep(name) => "{name} is too deep for the row before it."
    :generator_plugged_in(name) => "{name} is a generator, so it can't be plugged in."
    :too_few_outlets(name) => "{name} would have more plugs than outlets."
  }
}

pub fn Plan.empty() -> Plan { Plan { rows: [] } }

// Every edit makes its new plan here, so none can skip these checks.
pub fn Plan.of(take rows: List<Row>) -> Plan {
  claim if succeeds { result.rows == old rows }
  claim succeeds
    == (is_outline(old rows) and has_enough_outlets(old rows) and has_distinct_names(old rows))

  var names = Set<Text>()
  for at, row in rows {
    name = row.item.name
    max_depth = if at == 0 { 0 } else { rows[at - 1].depth + 1 }
    if not names.add(unicode.name_key(name)) { fail Problem.name_taken(name) }
    if row.depth > max_depth { fail Problem.too_deep(name) }
    if row.depth > 0 and row.item.kind is :generator(_) { fail Problem.generator_plugged_in(name) }
    if count_plugs(rows, at) > row.item.outlets() { fail Problem.too_few_outlets(name) }
  }

  Plan { rows }
}

pub fn Plan.name(self, at: Size) -> Str { @rows[at].item.name }

// Whether the item in row `lower` gets its power through the one in row `upper`.
pub spec fn Plan.is_above(self, upper: Int, lower: Int) -> Bool {
  0 <= upper < lower < @rows.size
    and every between in upper + 1..=lower { @rows[between].depth > @rows[upper].depth }
}

// Power follows the plugs: what's above an item is the thing it's plugged into, and what's above
// that.
pub proof fn power_follows_the_plugs(plan: Plan, upper: Int, lower: Int) {
  claim plan.is_above(upper, lower) == any middle in 0..plan.rows.size {
    is_plugged_into(plan.rows, lower, middle) and (middle == upper or plan.is_above(upper, middle))
  }

  if plan.is_above(upper, lower) {
    prove plan.rows[..lower][upper].depth < plan.rows[lower].depth
    if plan.rows[..lower].find_last_where(row => row.depth < plan.rows[lower].depth)
        is some(middle) {
      prove is_plugged_into(plan.rows, lower, middle)
    }
  }
}

// Returns the row after this one's branch, which is the item and all that's plugged in below it.
pub fn Plan.branch_end(self, at: Size) -> Size {
  require at < @rows.size
  claim at < result <= @rows.size
  claim every lower in 0..@rows.size { @is_above(at, lower) == (at < lower < result) }

  end_of_branch(@rows, at)
}

fn end_of_branch(rows: [Row], at: Size) -> Size {
  require at < rows.size
  claim at < result <= rows.size
  claim every lower in at + 1..result { rows[lower].depth > rows[at].depth }
  claim result == rows.size or rows[result].depth <= rows[at].depth

  var end = at + 1
  while end < rows.size and rows[end].depth > rows[at].depth { end += 1 }
  end
}

// Returns how many of this item's outlets are in use.
pub fn Plan.plug_count(self, at: Size) -> Size {
  claim result == plugs_in(@rows, at)

  count_plugs(@rows, at)
}

fn count_plugs(rows: [Row], at: Size) -> Size {
  require at < rows.size
  claim if is_outline(rows) { result == plugs_in(rows, at) }

  end = end_of_branch(rows, at)
  proof if is_outline(rows) { plugs_are_one_level_down(rows, at, end, rows.size) }
  rows[at + 1..end].count(row => row.depth == rows[at].depth + 1)
}

// Returns the row of the item that this one is plugged into.
pub fn Plan.parent(self, at: Size) -> Size? {
  claim every upper in 0..@rows.size { (result == upper) == is_plugged_into(@rows, at, upper) }

  @rows[..at].find_last_where(row => row.depth < @rows[at].depth)
}

// Returns the row of the generator that powers this item. A generator's is its own.
pub fn Plan.generator_of(self, at: Size) -> Size? {
  claim every upper, row in @rows {
    (result == upper) == (row.item.kind is :generator(_) and (upper == at or @is_above(upper, at)))
  }

  top = try @rows[..at + 1].find_last_where(row => row.depth == 0)
  if @rows[top].item.kind is :generator(_) { top } else { none }
}

// Whether this item is a generator, or is below one.
pub spec fn Plan.has_power(self, at: Int) -> Bool {
  any upper, row in @rows {
    row.item.kind is :generator(_) and (upper == at or @is_above(upper, at))
  }
}

// Returns the rows of the appliances that no generator reaches.
pub fn Plan.unpowered_appliances(self) -> List<Size> {
  claim every at, row in @rows {
    result.has(at) == (row.item.kind is :appliance(_) and not @has_power(at))
  }

  var found = List<Size>(), has_power = false
  for at, row in @rows {
    invariant at == 0 or has_power == @has_power(at - 1)
    invariant every done in found { done < at }

    if row.depth == 0 { has_power = row.item.kind is :generator(_) }
    if not has_power and row.item.kind is :appliance(_) { found.push(at) }
  }

  found
}

// Whether these are rows of a plan of this size, with none listed twice.
pub spec fn is_selection(chosen: [Size], size: Int) -> Bool {
  every later, at in chosen {
    at < size and every earlier in 0..later { chosen[earlier] != at }
  }
}

// Whether two outlines differ only in their turns.
pub spec fn has_same_wiring(rows: [Row], others: [Row]) -> Bool {
  rows.size == others.size and every at, row in rows {
    row.item == others[at].item and row.depth == others[at].depth
  }
}

// Whether the rows in `order` have their turns in that order.
pub spec fn takes_turns(rows: [Row], order: [Size]) -> Bool {
  every later, at in order {
    at < rows.size and every earlier in 0..later {
      order[earlier] < rows.size and rows[order[earlier]].turn < rows[at].turn
    }
  }
}

// Returns the rows, in the order of their turns.
fn turn_order(rows: [Row]) -> List<Size> {
  claim is_selection(result, rows.size) and every at in 0..rows.size { result.has(at) }
  claim every later in 0..result.size {
    every earlier in 0..later { rows[result[earlier]].turn <= rows[result[later]].turn }
  }

  List.filled_by(rows.size, at => Size(at)).sorted_by(at => rows[at].turn)
}

// Gives these rows the last turns, in this order, and keeps the order of the others.
fn give_last_turns(edit rows: List<Row>, last: [Size]) {
  claim has_same_wiring(rows, old rows)
  claim every item: Item { copies(rows, item) == copies(old rows, item) }
  claim if is_selection(last, rows.size) { takes_turns(rows, last) }

  moved = Set.of(last)
  order = turn_order(rows).filter(at => not moved.has(at)) + last
  for turn, at in order {
    invariant if is_selection(last, rows.size) {
      every step in 0..last.size {
        if order.size - last.size + step < turn {
          rows[last[step]].turn == order.size - last.size + step
        }
      }
    }

    rows[at].turn = turn
  }
}

// How many rows have this item, with its name and ratings as they are.
pub spec fn copies(rows: [Row], item: Item) -> Int { rows.count(row => row.item == item) }

// Returns a copy of a branch, shifted so that its top is at `depth`.
fn at_depth(branch: [Row], depth: Size) -> List<Row> {
  claim every item: Item { copies(result, item) == copies(branch, item) }

  branch.map(row => Row { ..row, depth: row.depth - branch[0].depth + depth })
}

// Refuses a name that the crew couldn't see, or couldn't tell from that of any row but `own`. It's
// only for new names, since a plan that was saved with such names still has to open.
fn Plan.check_new_name(self, name: Str, own: Size? = none) {
  seen = appearance(name)
  if unicode.display_width(seen) == 0 { fail Problem.name_invisible(name) }
  for at, row in @rows {
    if at != own and appearance(row.item.name) == seen { fail Problem.name_taken(name) }
  }
}

// Adds an item that isn't plugged in, and returns its row. Generators go before the loose items.
pub fn Plan.add(edit self, take item: Item) -> Size {
  claim if fails { self == old self }
  claim if succeeds {
    result < @rows.size
      and @rows[result].item == old item
      and @rows[result].depth == 0
      and has_same_wiring(@rows.without(result), old @rows)
  }

  @check_new_name(item.name)
  first_loose = @rows.find_where(row => row.depth == 0 and row.item.kind is not :generator(_))
  at = if item.kind is :generator(_) { first_loose else @rows.size } else { @rows.size }
  var rows = copy @rows
  rows.insert(at, Row { item, depth: 0, turn: 0 })
  give_last_turns(edit rows, [at])
  self = Plan.of(rows)
  at
}

pub fn Plan.replace(edit self, at: Size, take item: Item) {
  claim if fails { self == old self }
  claim if succeeds {
    @rows == (old @rows).with_item_at(at, Row { ..(old @rows)[at], item: old item })
  }

  // The form trims a name, so a saved one with spaces at its ends comes back without them.
  if unicode.trim(item.name) != unicode.trim(@name(at)) { @check_new_name(item.name, at) }
  var rows = copy @rows
  rows[at].item = item
  self = Plan.of(rows)
}

// Removes one item. What was plugged into it stays in the plan, unplugged.
pub fn Plan.remove(edit self, at: Size) {
  claim every item: Item {
    copies(@rows, item) == copies(old @rows, item) - Int(item == (old @rows)[at].item)
  }

  end = @branch_end(at)
  freed = @rows[at + 1..end].map(row => Row { ..row, depth: row.depth - @rows[at].depth - 1 })

  // The branch is the item and what's freed, so only the item goes.
  prove every item: Item { copies(freed, item) == copies(@rows[at + 1..end], item) }
  proof branch_divides_items(@rows, at, end)
  self = Plan.of(@rows[..at] + @rows[end..] + freed) catch _ {
    panic("removing keeps a plan valid")
  }
}

// The outline with just these appliances unplugged. The other rows stay as they are, and in order.
pub spec fn unplugged(rows: [Row], appliances: [Size]) -> [Row] {
  every_row = range_list(0, rows.size)
  every_row.filter(at => not appliances.any(cut => cut == at)).map(at => rows[at])
    + every_row
      .filter(at => appliances.any(cut => cut == at))
      .map(at => Row { ..rows[at], depth: 0 })
}

// Unplugs these items, and moves them to the end of the outline. Each keeps its whole branch.
pub fn Plan.unplug(edit self, items: [Size]) {
  spec are_appliances = every at in items {
    at < (old @rows).size and (old @rows)[at].item.kind is :appliance(_)
  }

  claim if are_appliances { @rows == unplugged(old @rows, items) }
  claim every item: Item { copies(@rows, item) == copies(old @rows, item) }

  var kept = List<Row>(), loose = List<Row>(), at = 0
  while at < @rows.size {
    invariant at <= @rows.size
    invariant every item: Item {
      copies(kept, item) + copies(loose, item) == copies(@rows[..at], item)
    }

    invariant if are_appliances {
      kept == range_list(0, at)
        .filter(done => not items.any(cut => cut == done))
        .map(done => @rows[done])
    }

    invariant if are_appliances {
      loose == range_list(0, at)
        .filter(done => items.any(cut => cut == done))
        .map(done => Row { ..@rows[done], depth: 0 })
    }

    if items.has(at) {
      proof if are_appliances { nothing_is_below_an_appliance(self, at) }
      loose.append(at_depth(@rows[at..@branch_end(at)], 0))
      at = @branch_end(at)
    } else {
      kept.push(@rows[at])
      at += 1
    }
  }

  self = Plan.of(kept + loose) catch _ { panic("unplugging keeps a plan valid") }
}

// Whether this item could move to a free outlet of `target`. A cord can't feed itself.
pub fn Plan.can_plug(self, at: Size, target: Size) -> Bool {
  @rows[at].item.kind is not :generator(_)
    and @plug_count(target) < @rows[target].item.outlets()
    and not at <= target < @branch_end(at)
    and @parent(at) != target
}

// Plugs an item and its branch into `target`, and returns its new row. What's new to a generator
// starts after what was already on it.
pub fn Plan.plug(edit self, at: Size, target: Size) -> Size {
  require @can_plug(at, target)
  claim every item: Item { copies(@rows, item) == copies(old @rows, item) }
  claim result < @rows.size and @rows[result].item == (old @rows)[at].item
  claim any outlet, row in @rows {
    row.item == (old @rows)[target].item and is_plugged_into(@rows, result, outlet)
  }

  end = @branch_end(at)
  var rows = copy @rows

  // Even if nothing goes last, this breaks any ties between turns before the rows move.
  is_new = @generator_of(at) != @generator_of(target)
  give_last_turns(edit rows, turn_order(@rows).filter(row => is_new and at <= row < end))

  branch = at_depth(rows[at..end], @rows[target].depth + 1)
  spec whole = rows
  rows.remove_range(at, end)
  prove every item: Item {
    copies(rows, item) + copies(branch, item) == copies(whole, item)
  }

  target_end = @branch_end(target)
  place = if target_end >= end { target_end - branch.size } else { target_end }
  spec upper = if target < at { target } else { target - branch.size }
  prove 0 <= upper < place <= rows.size
  prove rows[upper].item == @rows[target].item and rows[upper].depth == @rows[target].depth
  prove every between in upper + 1..place { rows[between].depth > rows[upper].depth }
  prove branch[0].depth == rows[upper].depth + 1
  prove is_plugged_into(rows[..place] + branch + rows[place..], place, upper)
  proof inserting_keeps_items(rows, place, branch)
  self = Plan.of(rows[..place] + branch + rows[place..]) catch _ { panic("the outlet was free") }
  place
}

// An appliance's row, and that of the item that it goes into, or none if it's to be unplugged.
pub data Move { appliance: Size, to: Size? }

// Moves these appliances all at once, so two can swap though no outlet is free. Each goes last in
// its new branch, or in the outline if it's unplugged. Returns each old row's new one.
pub fn Plan.replug(edit self, moves: [Move]) -> List<Size> {
  // A row stays where it is, unless it's given another to go before.
  var rows = copy @rows, before = List.filled_by(@rows.size, at => (Size(at), 0))
  for move in moves {
    if move.to is some(target) {
      rows[move.appliance].depth = @rows[target].depth + 1

      // If several branches end together, the deepest has to be finished first.
      before[move.appliance] = (@branch_end(target), -rows[move.appliance].depth)
    } else {
      rows[move.appliance].depth = 0
      before[move.appliance] = (rows.size, 0)
    }
  }

  sources = List.filled_by(rows.size, at => Size(at)).sorted_by(at => before[at])
  self = Plan.of(sources.map(at => rows[at]))
  var places = List.filled(rows.size, Size(0))
  for place, at in sources { places[at] = place }
  places
}

// Makes the appliances in these rows start in this order.
pub fn Plan.set_order(edit self, order: [Size]) {
  claim has_same_wiring(@rows, old @rows)
  claim if is_selection(order, @rows.size) { takes_turns(@rows, order) }

  var rows = copy @rows
  give_last_turns(edit rows, order)
  self = Plan.of(rows) catch _ { panic("any turns are valid") }
}
