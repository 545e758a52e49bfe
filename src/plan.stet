// What's plugged into what, as an outline. An item is plugged into the nearest row before it that's
// less deep, so a loop of cords can't be written down. A cord or an appliance at depth 0 isn't
// plugged into anything.
import unicode
import ./item { Item }

// Appliances are switched on from the lowest `turn` to the highest.
pub data Row { item: Item, depth: Size, turn: Size }

pub type Plan { pub readonly rows: List<Row> }

// Why some rows aren't a plan. Each case has the name of the item that's at fault.
pub type Problem =
  | name_taken(Text)
  | too_deep(Text)
  | generator_plugged_in(Text)
  | too_few_outlets(Text)

pub fn Problem.message(self) -> Text {
  match self {
    :name_taken(name) => "Something else is already called {name}."
    :too_deep(name) => "{name} is too deep for the row before it."
    :generator_plugged_in(name) => "{name} is a generator, so it can't be plugged in."
    :too_few_outlets(name) => "{name} would have more plugs than outlets."
  }
}

pub fn Plan.empty() -> Plan { Plan { rows: [] } }

// Every edit makes its new plan here, so none can skip these checks.
pub fn Plan.of(take rows: List<Row>) -> Plan {
  claim if succeeds { result.rows == old rows }
  claim if succeeds {
    every at, row in result.rows { result.plug_count(at) <= row.item.outlets() }
  }

  plan = Plan { rows }
  var names = Set<Text>()
  for at, row in plan.rows {
    name = row.item.name
    max_depth = if at == 0 { 0 } else { plan.rows[at - 1].depth + 1 }
    if not names.add(unicode.name_key(name)) { fail Problem.name_taken(name) }
    if row.depth > max_depth { fail Problem.too_deep(name) }
    if row.depth > 0 and row.item.kind is :generator(_) { fail Problem.generator_plugged_in(name) }
    if plan.plug_count(at) > row.item.outlets() { fail Problem.too_few_outlets(name) }
  }

  plan
}

pub fn Plan.name(self, at: Size) -> Str { @rows[at].item.name }

// Whether the item in row `lower` gets its power through the one in row `upper`.
pub spec fn Plan.is_above(self, upper: Int, lower: Int) -> Bool {
  0 <= upper < lower < @rows.size
    and every between in upper + 1..=lower { @rows[between].depth > @rows[upper].depth }
}

// Returns the row after this one's branch, which is the item and all that's plugged in below it.
pub fn Plan.branch_end(self, at: Size) -> Size {
  require at < @rows.size
  claim at < result <= @rows.size
  claim every lower in 0..@rows.size { @is_above(at, lower) == (at < lower < result) }

  var end = at + 1
  while end < @rows.size and @rows[end].depth > @rows[at].depth { end += 1 }
  end
}

// Returns how many of this item's outlets are in use.
pub fn Plan.plug_count(self, at: Size) -> Size {
  @rows[at + 1..@branch_end(at)].count(row => row.depth == @rows[at].depth + 1)
}

// Returns the row of the item that this one is plugged into.
pub fn Plan.parent(self, at: Size) -> Size? {
  @rows[..at].find_last_where(row => row.depth < @rows[at].depth)
}

// Returns the row of the generator that powers this item. A generator's is its own.
pub fn Plan.generator_of(self, at: Size) -> Size? {
  top = try @rows[..at + 1].find_last_where(row => row.depth == 0)
  if @rows[top].item.kind is :generator(_) { top } else { none }
}
