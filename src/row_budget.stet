// Shares out a window's rows. From the top down, it has the heading, a table and the findings, and
// then the advice, a notice, the key help and a warning.

const min_window_rows = 14

// The tabs, and the line under them.
const heading_rows = 2

const table_heading_rows = 1
const findings_border_rows = 2
const min_table_rows = 1
const min_finding_rows = 1
const max_finding_rows = 6
const min_help_rows = 1

// The body is the table and the findings. Its trim is the part that shows nothing of the plan.
const trim_rows = table_heading_rows + findings_border_rows
const min_body_rows = trim_rows + min_table_rows + min_finding_rows

// Two rows are enough to name a rescue file, or to say what s would unplug.
const min_message_rows = 2

// The rows that the messages may share, once everything else has its least.
fn spare_rows(window_rows: Size) -> Int {
  window_rows - heading_rows - min_body_rows - min_help_rows
}

// The warning and the advice come first, and each may take up to a third of the spare rows.
pub fn for_warning_or_advice(window_rows: Size) -> Size {
  max(spare_rows(window_rows) / 3, min_message_rows)
}

// The notice may take whatever those two haven't.
pub fn for_notice(window_rows: Size, taken: Size) -> Size {
  max(spare_rows(window_rows) - taken, 1)
}

// The key help may grow into whatever all three haven't taken. The rest goes to the body.
pub fn for_key_help(window_rows: Size, taken: Size) -> Size {
  min_help_rows + max(spare_rows(window_rows) - taken, 0)
}

// The findings leave the table at least half of the body.
pub fn for_findings(body_rows: Size) -> Size {
  claim if body_rows >= min_body_rows { trim_rows + result + min_table_rows <= body_rows }

  ((body_rows - trim_rows) / 2).clamp(min_finding_rows, max_finding_rows)
}

// However much of its share each message takes, the body keeps room for the selected row and a row
// of findings.
pub proof fn the_shares_fit(window_rows: Size, warning: Size, advice: Size, notice: Size) {
  require window_rows >= min_window_rows
  require warning <= for_warning_or_advice(window_rows)
  require advice <= for_warning_or_advice(window_rows)
  require notice <= for_notice(window_rows, warning + advice)

  spec messages = warning + advice + notice
  claim heading_rows + min_body_rows + messages + for_key_help(window_rows, messages) <= window_rows
}
