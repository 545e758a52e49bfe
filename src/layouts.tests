// Random plans that are short of outlets, and a slow, plain reading of the rules for rewiring them.
// The judging calls none of the program's code.
import random
import ./item { Item }
import ./model { appliance_at, ratings, rows_above }
import ./plan { Plan, Row }
import ./samples { cord, essential, generator, optional }
import ./site { Site, Wiring }

// Makes a plan with this many lines and appliances, some with no power. Its watts are hundreds, or
// one more, so that ties, exact fits and near misses are all common.
pub fn random_plan(seed: Int, line_count: Size, appliance_count: Size) -> Plan {
  var rng = random.new(seed), items = List<Item>(), parents = List<Size?>()
  most_outlets = 2 + 2 * appliance_count / max(line_count, 1)
  for at in 0..line_count + appliance_count {
    free = List
      .filled_by(min(at, line_count), line => Size(line))
      .filter(line => parents.count(parent => parent == line) < items[line].outlets())
    is_generator = at < line_count and (at == 0 or rng.below(3) == 0)
    parents.push(if is_generator or rng.below(5) == 0 { none } else { rng.choice(free) })
    outlets = rng.between(1, most_outlets)
    rating = rng.between(5, 20) * 100
    running = rng.between(0, 9) * 100 + Int(rng.below(8) == 0)
    surge = rng.between(0, 12) * 100 * rng.below(2)
    items.push(
      if is_generator {
        generator("G{at}", rating + 500, rating + 500 + rng.below(6) * 100, outlets)
      } else if at < line_count {
        cord("C{at}", rating, outlets)
      } else if rng.below(5) < 2 {
        essential("E{at}", running, surge)
      } else {
        optional("O{at}", running, surge)
      }
    )
  }

  var rows = branches(items, parents, none, 0)
  for edit row in rows { row.turn = rng.below(items.size) }
  Plan.of(rows)
}

fn branches(items: [Item], parents: [Size?], top: Size?, depth: Size) -> List<Row> {
  var rows = List<Row>()
  for at, item in items {
    if parents[at] != top { continue }
    rows.push(Row { item, depth, turn: 0 })
    rows.append(branches(items, parents, at, depth + 1))
  }

  rows
}

// Each appliance's row, and the row of the powered line that it's plugged into, if any.
pub type Layout = Map<Size, Size?>

// The rows of a line and of those above it.
fn path(plan: Plan, line: Size) -> List<Size> { [line] + rows_above(plan, line) }

pub fn powered_lines(plan: Plan) -> List<Size> {
  List
    .filled_by(plan.rows.size, at => Size(at))
    .filter(
      at => plan.rows[at].item.kind is not :appliance(_)
        and path(plan, at).any(above => plan.rows[above].item.kind is :generator(_))
    )
}

pub fn present_layout(plan: Plan) -> Layout {
  var layout = Layout()
  lines = powered_lines(plan)
  for at, row in plan.rows {
    if row.item.kind is not :appliance(_) { continue }
    layout[at] = rows_above(plan, at).first_items(1).first_where(above => lines.has(above))
  }

  layout
}

// What a line has to bear with the largest surges first, and if a motor restarts.
data Strain { is_overloaded: Bool, has_caution: Bool }

fn strain(plan: Plan, layout: Layout, line: Size) -> Strain {
  (rating, surge_rating) = ratings(plan, line)
  below = layout
    .filter_map((at, plug) => if path(plan, try plug).has(line) { at } else { none })
    .map(at => appliance_at(plan, at))
    .sorted_by(appliance => -Int(appliance.surge))
  var total = 0, peak = 0
  for appliance in below {
    total += appliance.running
    peak = max(peak, total + appliance.surge)
  }

  Strain {
    is_overloaded: total > rating or peak > surge_rating,
    has_caution: below.any(appliance => total + appliance.surge > surge_rating),
  }
}

pub fn free_outlets(plan: Plan, layout: Layout, line: Size) -> Int {
  cords = powered_lines(plan).count(other => rows_above(plan, other).first() == line)
  plan.rows[line].item.outlets() - cords - layout.count((_, plug) => plug == line)
}

// Whether this line and those above it would carry the appliance with the rest, outlets aside.
pub fn would_carry(plan: Plan, layout: Layout, at: Size, line: Size) -> Bool {
  var trial = copy layout
  trial[at] = line
  path(plan, line).all(above => not strain(plan, trial, above).is_overloaded)
}

// The layout with just the appliances that pass this test left plugged in.
pub fn keeping(layout: Layout, is_kept: fn(Size) -> Bool) -> Layout {
  var kept = copy layout
  for at, edit plug in kept {
    if not is_kept(at) { plug = none }
  }

  kept
}

// The present layout with just the locked appliances left plugged in.
pub fn locked_alone(plan: Plan) -> Layout {
  keeping(present_layout(plan), at => appliance_at(plan, at).is_locked)
}

pub fn unlocked_rows(plan: Plan) -> List<Size> {
  present_layout(plan).keys().filter(at => not appliance_at(plan, at).is_locked)
}

pub fn passes(plan: Plan, layout: Layout) -> Bool {
  powered_lines(plan).all(
    line => free_outlets(plan, layout, line) >= 0 and not strain(plan, layout, line).is_overloaded
  )
}

// The lowest is best, and each number only breaks ties in those before it. No proposal may take
// power from an essential appliance, so those come first. Then it's best to have the most essential
// ones with power, the fewest optional ones that lose it, the most optional ones with it, the
// fewest lines with a restart caution and the fewest changed plugs.
pub fn rank(plan: Plan, layout: Layout) -> List<Int> {
  before = present_layout(plan)
  essential = before.keys().filter(at => plan.rows[at].item.is_essential())
  optional = before.keys().filter(at => not essential.has(at))
  [
    essential.count(at => before[at] is not none and layout[at] is none),
    -essential.count(at => layout[at] is not none),
    optional.count(at => before[at] is not none and layout[at] is none),
    -optional.count(at => layout[at] is not none),
    powered_lines(plan).count(line => strain(plan, layout, line).has_caution),
    before.count((at, plug) => layout[at] != plug),
  ]
}

// Tries every place for each of `waiting`, which have no power in a layout that passes.
pub fn best_rank(plan: Plan, layout: Layout, waiting: [Size]) -> List<Int> {
  at = waiting.first() else return rank(plan, layout)
  var best = best_rank(plan, layout, waiting[1..])
  for line in powered_lines(plan) {
    if free_outlets(plan, layout, line) == 0 or not would_carry(plan, layout, at, line) { continue }
    var trial = copy layout
    trial[at] = line
    found = best_rank(plan, trial, waiting[1..])
    if found < best { best = found }
  }

  best
}

// Reads a wiring that the program found.
pub fn layout_of(site: Site, wiring: Wiring) -> Layout {
  var layout = Layout()
  for at, load in site.loads {
    layout[load.row] = wiring[at].map(line => site.supplies[line].row)
  }

  layout
}
