// What leaves when a spreadsheet may have swapped days and months.
import time { Date }
import ./batches { Batch, Kind, Swap }
import ./clues { Years }
import ./entry { Place }
import ./hints { Hint }
import ./settings { Settings }
import ./sheet
import ./untangle { Findings, untangle }

const in_2026 = Settings {
  has_headings: false,
  offices: :named_in(0),
  date_columns: [1],
  years: Years { first: 2026, last: 2026 },
}

const no_years = Settings { ..in_2026, years: none }
const hinted = Settings { ..in_2026, date_columns: [1, 2], hints: [Hint { earlier: 1, later: 2 }] }

// Rows are separated by " | ", and cells by "; ". A row is Leeds's unless it starts as "Reno= "
// does.
fn findings_for(text: Str, settings: Settings) -> Findings {
  rows = text.split_text(" | ").map(row => if row.has('=') { "{row}" } else { "Leeds= {row}" })
  untangle(sheet.read(rows.join("\n").replace("= ", "\t").replace("; ", "\t")), settings)
}

// The dates as they leave, without their offices.
fn run(text: Str, settings: Settings) -> Text {
  findings_for(text, settings).rows.map(row => row[1..].join("; ")).join(" | ")
}

// Answers for one of Leeds's batches in the first date column.
fn answered(take settings: Settings, kind: Kind, swap: Swap?, is_marked: Bool = false) -> Settings {
  settings.answer_swap(Batch { office: "Leeds", column: 1, kind, is_marked }, swap)
  settings
}

test "Swapped repairs its own kind, and checks a weekday against the date as written" {
  text = "Wednesday, March 4, 2026 | Friday, March 4, 2026 | 04-May-26 | 46085"
  start = "2026-04-03 | [rejected] Friday, March 4, 2026"
  expect run(text, answered(in_2026, :names, :swapped)) == "{start} | 2026-04-05 | 2026-03-04"
  expect run(text, answered(no_years, :names, :swapped))
    == "{start} | [open] 04-May-26 | [open] 46085"
}

test "an answer reaches no other office or column, and no marked or typed date" {
  settings = answered(Settings { ..hinted, hints: [] }, :counts, :swapped)
  expect run("46085; 46085 | Reno= 46085; 46085 | [open] 46085; - | Wed 3/4/2026; -", settings)
    == "2026-04-03; 2026-03-04 | 2026-03-04; 2026-03-04 | [open] 46085; - | 2026-03-04; -"
}

test "an answer is forgotten with its column, or with the offices" {
  var settings = answered(in_2026, :counts, :swapped)
  settings.set_date_column(2, false)
  expect settings.has_answers()
  if each(true, false) {
    settings.set_date_column(1, false)
  } else {
    settings.set_offices(:just_one)
  }

  expect not settings.has_answers()
}

test "a repaired date keeps its time, and it alone counts as chosen" {
  settings = answered(answered(in_2026, :counts, :swapped), :year_first, :swapped)
  text = "46085.75 | 2026-03-04T09:30:00Z | 46116 | 46078"
  expect run(text, settings)
    == "2026-04-03 18:00:00 | 2026-04-03T09:30:00Z | 2026-04-04 | 2026-02-25"
  expect findings_for(text, settings).verdicts.map(it => (it.outcome.kind(), it.is_swapped_back()))
    == [(:chosen, true), (:chosen, true), (:settled, false), (:settled, false)]
}

test "a twin is in place before any hint is used" {
  (swap, leaves_as) = each(
    (none, "2026-05-04; 2026-06-04"),
    (some(Swap.as_written), "2026-05-04; 2026-06-04"),
    (some(Swap.swapped), "2026-04-05; [open] 06/04/2026"),
    (some(Swap.some_of_each), "[open] 46146; [open] 06/04/2026"),
  )
  expect run("46146; 06/04/2026", answered(hinted, :counts, swap)) == leaves_as
}

test "an answer takes the mark off only a cell that had a twin, and has one date left" {
  (swap, first) = each(
    (Swap.as_written, "2026-03-04"),
    (Swap.swapped, "2026-04-03"),
    (Swap.some_of_each, "[open] 46085"),
  )
  rest = "[open] 46116 | [open] 46078 | [rejected] Fri 46085"
  expect run("[open] 46085 | {rest}", answered(in_2026, :counts, swap, is_marked: true))
    == "{first} | {rest}"
}

test "a day count with one reading left waits for the years, or for its format" {
  is_marked = each(false, true)
  text = if is_marked { "[open] Wed 46085" } else { "Wed 46085" }
  var settings = answered(no_years, :counts, :swapped, is_marked: is_marked)
  expect run(text, settings) == "[open] Wed 46085"
  settings.answer_format("Leeds", :counts, :from_1900)
  expect run(text, settings) == "2026-04-03"
}
