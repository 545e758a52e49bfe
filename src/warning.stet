// What can be wrong with the plan's file, and how that's put to the lead.
import unicode
import ./plan { Plan }
import ./wrapping { shortened }

// A window has at most one. Until the lead changes the plan it saves nothing, and can only find
// that the file has changed or can't be read. From then on, only a failed save is warned of.
pub type Warning = changed | unreadable(reason: Text) | not_saved(Unsaved)

// `rescue_name` is the file that `plan` went to instead, if one could be written.
pub data Unsaved { reason: Text, plan: Frozen<Plan>, rescue_name: Text? }

// The part of the problem that's kept when a window has no room for the reason.
table headline(warning: Warning) -> Str {
  :changed       => "The plan's file has changed"
  :unreadable(_) => "Can't tell whether the plan's file has changed"
  :not_saved(_)  => "NOT SAVED"
}

pub fn Warning.problem(self) -> Text {
  match self {
    :changed => "{headline(self)}."
    :unreadable(reason) => "{headline(self)}: {reason}"
    :not_saved(unsaved) => "{headline(self)}: {unsaved.reason}"
  }
}

// Says where the work is, or what to do.
pub fn Warning.outcome(self) -> Text {
  (opening, last_word) = @outcome_parts()
  "{opening} {last_word}"
}

// The last word is kept apart because it may be a file's name, which wrapping would break at its
// hyphens.
fn Warning.outcome_parts(self) -> (Str, Str) {
  :not_saved(unsaved) = self else return ("Quit, and open it", "again.")
  name = unsaved.rescue_name else return ("There's no rescue copy", "either.")
  ("Your work is in", name)
}

// Lays the warning out in up to `max_rows`, which is at least 2. Only the problem is cut to fit.
pub fn Warning.rows(self, columns: Size, max_rows: Size) -> List<Text> {
  outcome = @outcome()
  if unicode.display_width(outcome) <= columns {
    return shortened(@problem(), columns, max_rows - 1) + [outcome]
  }

  (opening, last_word) = @outcome_parts()
  if max_rows > 2 {
    shortened(@problem(), columns, max_rows - 2) + [opening, last_word]
  } else {
    ["{headline(self)}. {opening}", last_word]
  }
}
