// What the reports, the screens and the checklists share in putting things to the lead.

pub type Tone = good | bad | advice | caution
pub data Finding { tone: Tone, text: Text }

pub fn watts(amount: Int) -> Text { "{amount.with_commas()} W" }
