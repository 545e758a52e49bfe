// The line under the findings, which says what to press.
import ./app { App }
import ./wrapping { shortened }

// `key` follows the advice, and `brief` is for a small window.
pub data Advice { key: Char?, full: Text, brief: Text }

// Unplugging has a key of its own, so that nobody does it when they meant to change the order.
pub fn Advice.of(app: App) -> Advice? {
  if not app.shows_findings() { return none }
  reviewed = try app.review_at(app.subject())
  (key, text): (Char?, Str) = match reviewed.verdict {
    :overloaded(proposal) => {
      essential = proposal.essential.size
      offer = "Press s to unplug {proposal.optional.size + essential} ({essential} essential)"
      return Advice {
        key: 's',
        full: "{offer}, and put the rest in the best order. Or r to rewire.",
        brief: "{offer}. Or r to rewire.",
      }
    }
    :cannot_shed(_) => (none, "Press r to rewire what isn't locked.")
    :passes | :wrong_order if reviewed.offer is none => return none
    :passes | :wrong_order => ('o', "Press o to take the better order.")
  }

  Advice { key, full: text, brief: text }
}

pub fn Advice.rows(self, columns: Size, max_rows: Size) -> List<Text> {
  full = wrapping.rows("", @full, columns)
  if full.size <= max_rows { full } else { shortened(@brief, columns, max_rows) }
}
