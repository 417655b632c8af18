// What leaves when a spreadsheet may have swapped days and months.
import time { Date }
import ./batches { Batch, Kind, Swap }
import ./clues { Years }
import ./entry { Place }
import ./settings { Settings }
import ./small_sheets {
  findings_for, five_twins, five_uniform_twins, hinted_in_2026, in_2026, plain, run, suspect_counts,
  suspect_orders,
}

// Answers for one of Leeds's batches in the first date column.
fn answered(take settings: Settings, kind: Kind, swap: Swap?, is_marked: Bool = false) -> Settings {
  settings.answer_swap(Batch { office: "Leeds", column: 1, kind, is_marked }, swap)
  settings
}

test "Swapped repairs its own kind, and checks a weekday against the date as written" {
  text = "Wednesday, March 4, 2026 | Friday, March 4, 2026 | 04-May-26 | 46085"
  start = "2026-04-03 | [rejected] Friday, March 4, 2026"
  expect run(text, settings: answered(in_2026, :names, :swapped))
    == "{start} | 2026-04-05 | 2026-03-04"
  expect run(text, settings: answered(plain, :names, :swapped))
    == "{start} | [open] 04-May-26 | [open] 46085"
}

test "an answer reaches no other office or column, and no marked or typed date" {
  settings = answered(in_2026, :counts, :swapped)
  expect run(
    "46085; 46085 | Reno= 46085; 46085 | [open] 46085; - | Wed 3/4/2026; -",
    settings: settings,
  ) == "2026-04-03; 2026-03-04 | Reno= 2026-03-04; 2026-03-04 | [open] 46085; - | 2026-03-04; -"
}

test "an answer is forgotten with its column, or with the offices" {
  var settings = answered(in_2026, :counts, :swapped)
  settings.set_date_column(2, false)
  expect settings.has_answers()
  if each(true, false) {
    settings.set_date_column(1, false)
  } else {
    settings.set_offices(:just_one)
  }

  expect not settings.has_answers()
}

test "a repaired date keeps its time, and it alone counts as chosen" {
  settings = answered(answered(in_2026, :counts, :swapped), :year_first, :swapped)
  text = "46085.75 | 2026-03-04T09:30:00Z | 46116 | 46078"
  expect run(text, settings: settings)
    == "2026-04-03 18:00:00 | 2026-04-03T09:30:00Z | 2026-04-04 | 2026-02-25"
  expect findings_for(text, settings: settings).verdicts
      .map(it => (it.outcome.kind(), it.is_swapped_back()))
    == [(:chosen, true), (:chosen, true), (:settled, false), (:settled, false)]
}

test "a twin is in place before any hint is used" {
  (swap, leaves_as) = each<(Swap?, Str)>(
    (none, "2026-05-04; 2026-06-04"),
    (:as_written, "2026-05-04; 2026-06-04"),
    (:swapped, "2026-04-05; [open] 06/04/2026"),
    (:some_of_each, "[open] 46146; [open] 06/04/2026"),
  )
  expect run("46146; 06/04/2026", settings: answered(hinted_in_2026, :counts, swap)) == leaves_as
}

test "an answer takes the mark off only a cell that had a twin, and has one date left" {
  (swap, first) = each(
    (Swap.as_written, "2026-03-04"),
    (Swap.swapped, "2026-04-03"),
    (Swap.some_of_each, "[open] 46085"),
  )
  rest = "[open] 46116 | [open] 46078 | [rejected] Fri 46085"
  expect run("[open] 46085 | {rest}", settings: answered(in_2026, :counts, swap, is_marked: true))
    == "{first} | {rest}"
}

test "a day count with one reading left waits for the years, or for its format" {
  is_marked = each(false, true)
  text = if is_marked { "[open] Wed 46085" } else { "Wed 46085" }
  var settings = answered(plain, :counts, :swapped, is_marked: is_marked)
  expect run(text, settings: settings) == "[open] Wed 46085"
  settings.answer_format("Leeds", :counts, :from_1900)
  expect run(text, settings: settings) == "2026-04-03"
}

const five_open = "[open] 46085 | [open] 46146 | [open] 46177 | [open] 46299 | [open] 46027"
const five_as_written = "2026-03-04 | 2026-05-04 | 2026-06-04 | 2026-10-04 | 2026-01-05"
const five_repaired = "2026-04-03 | 2026-04-05 | 2026-04-06 | 2026-04-10 | 2026-05-01"

const two_offices = "{suspect_counts} | Reno= 46085"

fn leaving_with(middle: Str) -> Text {
  "2026-02-25 | 2026-03-14 | 2026-04-04 | {middle} | Reno= 2026-03-04"
}

fn suspect_count(text: Str, settings: Settings = in_2026) -> Int {
  findings_for(text, settings: settings).suspects.size
}

fn choices_at(text: Str, settings: Settings, row: Size) -> Text {
  findings = findings_for(text, settings: settings)
  verdict = findings.verdict_at(Place { row, column: 1 }) else panic("the row has no date")
  verdict.choices().map(date => "{date}").join(" ")
}

test "a suspect batch's twins wait for its answer, which changes no other cell" {
  (swap, middle) = each<(Swap?, Str)>(
    (none, five_open),
    (:as_written, five_as_written),
    (:swapped, five_repaired),
    (:some_of_each, five_open),
  )
  settings = answered(in_2026, :counts, swap)
  expect run(two_offices, settings: settings) == leaving_with(middle)
  expect suspect_count(two_offices, settings: settings) == 1
}

test "a pick says nothing about its batch, and stands against the answer" {
  var settings = in_2026
  settings.answer_date(Place { row: 3, column: 1 }, Date.of(2026, 3, 4))
  expect run(two_offices, settings: settings)
    == leaving_with(five_open.replace("[open] 46085", "2026-03-04"))
  expect run(two_offices, settings: answered(settings, :counts, :swapped))
    == leaving_with(five_repaired.replace("2026-04-03", "2026-03-04"))
}

test "a batch is suspect only with five twins, and nine in ten on each side" {
  (text, count) = each(
    (two_offices.replace(" | 46027", ""), 0),
    ("{two_offices} | 05/03/2026", 0),
    ("{two_offices} | 05/03/2026{" | 25/02/2026".repeat(6)}", 0),
    ("{two_offices} | 05/03/2026{" | 25/02/2026".repeat(7)}", 1),
    ("{two_offices} | 46078", 0),
    ("{two_offices} | 46078{" | 46116".repeat(2)}", 0),
    ("{two_offices} | 46078{" | 46116".repeat(3)}", 1),
  )
  expect suspect_count(text) == count
  expect run(text, settings: in_2026).contains("2026-03-04 | 2026-05-04 | 2026-06-04")
    == (count == 0)
}

test "marked cells, other offices and dates with no real reading aren't counted" {
  other = each("[open] 25/02/2026", "Reno= 25/02/2026", "31/04/2026", "Mon 25/02/2026", "soon")
  expect suspect_count("{five_twins} | {other}") == 0
  expect suspect_count(
    "{two_offices} | [open] 05/03/2026 | [open] 46078 | Mon 46078 | Mon 5/3/2026"
  ) == 1
}

test "rows with no office are one office here, and so is an office that mixes formats" {
  expect run(two_offices, settings: Settings { ..in_2026, mixed_offices: ["Leeds"] })
    == leaving_with(five_open)
  expect suspect_count("?= 25/02/2026 | -= {five_twins.replace("| ", "| n/a= ")}") == 1
}

test "a format answer doesn't settle a date that's in question" {
  var settings = each(in_2026, plain)
  settings.answer_format("Leeds", :counts, :from_1900)
  expect run(two_offices, settings: settings).contains(five_open)
  expect choices_at(two_offices, settings, 3).starts_with("2026-03-04 2026-04-03")
}

test "a twin goes with its reading when the office's format is ruled out" {
  wide = Settings { ..in_2026, years: Years { first: 2026, last: 2030 } }
  expect choices_at(two_offices, wide, 2) == "2026-04-04 2030-04-05 2030-05-04"

  // 47485 is 2 January 2030, and in 2034 if it's counted from 1904.
  expect run("{two_offices} | 47485", settings: wide).contains("2026-04-04 | {five_open}")
}

test "uniform dates that are suspect leave marked, and can be repaired on a later run" {
  text = "25/02/2026 | {five_uniform_twins}"
  marked = text.replace("25/02/2026", "2026-02-25").replace("| ", "| [open] ")
  repaired = "2026-02-25 | 2026-04-03 09:30 | 2026-04-05 | 2026-04-06 | 2026-04-10 | 2026-05-01"
  expect run(text, settings: plain) == marked
  expect run(text, settings: answered(plain, :year_first, :swapped)) == repaired
  expect run(marked, settings: plain) == marked and suspect_count(marked, settings: plain) == 1
  expect run(repaired, settings: plain) == repaired
    and suspect_count(repaired, settings: plain) == 0

  later = answered(plain, :year_first, :swapped, is_marked: true)
  expect run(marked, settings: later) == repaired
  expect run("{marked} | 2026-03-05", settings: plain) == "{marked} | 2026-03-05"
  expect run("{marked} | 2026-03-05", settings: later) == "{repaired} | 2026-03-05"
}

test "the hints choose between a reading and its twin only after Some of each" {
  (swap, ordered) = each<(Swap?, Str)>(
    (none, five_open),
    (:some_of_each, "[open] 46085 | 2026-04-05 | 2026-04-06 | 2026-04-10 | [open] 46027"),
    (:swapped, five_repaired),
  )
  rows = findings_for(suspect_orders, settings: answered(hinted_in_2026, :counts, swap)).rows
  expect rows[1..].map(row => row[1]).join(" | ") == ordered
  expect choices_at(suspect_orders, hinted_in_2026, 2) == "2026-05-04 2026-04-05"
}

test "the hints allow for a twin that's in question" {
  mixed = Settings { ..hinted_in_2026, mixed_offices: ["Leeds"] }
  text = "{suspect_orders} | 46146; 06/04/2026"
  expect run(text, settings: mixed).ends_with("[open] 46146; [open] 06/04/2026")
  expect run(text, settings: answered(mixed, :counts, :as_written))
    .ends_with("2026-05-04; 2026-06-04")
}

// Year first, these are 26 March 2004 and a slip for 30 February 2005.
test "a date in question stays open even if the hints strike both its reading and the twin" {
  (text, choices) =
    each(("04-Mar-26", "2026-03-04 2026-04-03 2004-03-26"), ("05-Feb-30", "2030-02-05 2030-05-02"))
  wide = Settings { ..hinted_in_2026, years: Years { first: 2000, last: 2030 } }
  rows = "{"{text}; 20/02/2026 | ".repeat(5)}25/02/2026; -"
  expect run(rows, settings: wide).starts_with("[open] {text};")
    and choices_at(rows, wide, 0) == choices
}
