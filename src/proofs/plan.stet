// Lemmas about the outline.
part of plan

// Among the first `done` rows, what's plugged into an item is the next level of its branch.
proof fn plugs_are_one_level_down(rows: [Row], at: Int, end: Int, done: Int) {
  require is_outline(rows), 0 <= at < end <= rows.size, at < done <= rows.size
  require every lower in at + 1..end { rows[lower].depth > rows[at].depth }
  require end == rows.size or rows[end].depth <= rows[at].depth
  decreases done
  claim range_list(0, done).count(lower => is_plugged_into(rows, lower, at))
    == rows[at + 1..min(done, end)].count(row => row.depth == rows[at].depth + 1)

  last = done - 1
  if last > at {
    plugs_are_one_level_down(rows, at, end, last)
    prove is_plugged_into(rows, last, at) == (last < end and rows[last].depth == rows[at].depth + 1)
  }
}
