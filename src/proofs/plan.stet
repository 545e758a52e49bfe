// Lemmas about the outline.
part of plan

// Among the first `done` rows, what's plugged into an item is the next level of its branch.
proof fn plugs_are_one_level_down(rows: [Row], at: Int, end: Int, done: Int) {
  require is_outline(rows), 0 <= at < end <= rows.size, at < done <= rows.size
  require every lower in at + 1..end { rows[lower].depth > rows[at].depth }
  require end == rows.size or rows[end].depth <= rows[at].depth
  decreases done
  claim range_list(0, done).count(lower => is_plugged_into(rows, lower, at))
    == rows[at + 1..min(done, end)].count(row => row.depth == rows[at].depth + 1)

  last = done - 1
  if last > at { plugs_are_one_level_down(rows, at, end, last) }
}

proof fn nothing_is_below_an_appliance(plan: Plan, at: Int) {
  require 0 <= at < plan.rows.size, plan.rows[at].item.kind is :appliance(_)
  claim not plan.is_above(at, at + 1)

  if at + 1 < plan.rows.size { prove range_list(0, plan.rows.size)[at + 1] == at + 1 }
}

proof fn inserting_keeps_items(rows: [Row], place: Int, branch: [Row]) {
  require 0 <= place <= rows.size
  claim every item: Item {
    copies(rows[..place] + branch + rows[place..], item)
      == copies(rows, item) + copies(branch, item)
  }
}

proof fn branch_divides_items(rows: [Row], at: Int, end: Int) {
  require 0 <= at < end <= rows.size
  claim every item: Item {
    copies(rows, item)
      == copies(rows[..at], item)
        + Int(item == rows[at].item)
        + copies(rows[at + 1..end], item)
        + copies(rows[end..], item)
  }
}
