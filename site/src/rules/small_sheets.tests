// The one way in which the tests write a small sheet. Rows are separated by " | ", and cells by
// "; ". A row is Leeds's unless it starts with another office, as in "Reno= 46085", or with none,
// as in "= 46085". Headings are a row like any other, as in "Office= Ordered; Shipped".
import ./clues { Years }
import ./forms { Form }
import ./hints { Hint }
import ./settings { Settings }
import ./sheet { Sheet }
import ./untangle { Findings, untangle }

// There are no headings, and dates in the two columns after the office.
pub const plain = Settings { has_headings: false, offices: :named_in(0), date_columns: [1, 2] }
pub const hinted = Settings { ..plain, hints: [Hint { earlier: 1, later: 2 }] }
pub const in_2026 = Settings { ..plain, years: Years { first: 2026, last: 2026 } }
pub const hinted_in_2026 = Settings { ..hinted, years: in_2026.years }

// A suspect batch: two typed dates, 4 April as a day count, and five day counts that have twins.
pub const five_twins = "46085 | 46146 | 46177 | 46299 | 46027"
pub const suspect_counts = "25/02/2026 | 14/03/2026 | 46116 | {five_twins}"

// The same five dates, handed on with the year first.
pub const five_uniform_twins =
  "2026-03-04 09:30 | 2026-05-04 | 2026-06-04 | 2026-10-04 | 2026-01-05"

// The same five as order dates, of which three were shipped before they were ordered.
pub const suspect_orders = "25/02/2026; 27/02/2026 | 46085; 14/04/2026 | 46146; 15/04/2026"
  + " | 46177; 16/04/2026 | 46299; 17/04/2026 | 46027; 13/05/2026"

// The sheet as a spreadsheet copies it, with tabs.
pub fn pasted(rows: Str) -> Text {
  lines = rows.split_text(" | ").map(row => if row.has('=') { "{row}" } else { "Leeds= {row}" })
  lines.join("\n").replace("= ", "\t").replace("; ", "\t")
}

pub fn sheet_of(rows: Str) -> Sheet { sheet.read(pasted(rows)) }

// A date column that the sheet doesn't have is passed over.
pub fn findings_for(rows: Str, settings: Settings = plain, form: Form? = none) -> Findings {
  table = sheet_of(rows)
  date_columns = settings.date_columns.filter(column => column < table.width())
  untangle(table, Settings { ..settings, date_columns }, chosen_form: form)
}

// The table that leaves, written in the same way.
pub fn run(rows: Str, settings: Settings = plain, form: Form? = none) -> Text {
  findings_for(rows, settings: settings, form: form).rows.map(row => line_for(row)).join(" | ")
}

// Empty cells at the end of a row aren't written.
fn line_for(row: [Text]) -> Text {
  last = row.find_last_where(cell => not cell.is_empty()) else 0
  cells = row[1..last + 1].join("; ")
  if row[0] == "Leeds" { cells } else { "{row[0]}= {cells}" }
}
