// Checks the rules for swaps against a slow model, and against dates whose truth is known.
import time { Date }
import ./batches { Batch, Kind, Swap }
import ./clues { Years }
import ./forms { Form }
import ./hints { Hint }
import ./settings { Settings }
import ./sheet { Sheet }
import ./untangle { untangle }

const in_2026 = Settings {
  has_headings: false,
  offices: :named_in(0),
  date_columns: [1, 2],
  years: Years { first: 2026, last: 2026 },
}

type Day = Int where 1 <= it <= 28

// A date of no kind is typed, day first.
fn write(date: Date, kind: Kind?) -> Text {
  match kind {
    none => "{date.day}/{date.month}/{date.year}"
    some(:counts) => "{time.days_between(Date { year: 1899, month: 12, day: 30 }, date)}"
    some(:names) => "{time.month_names[date.month - 1]} {date.day}, {date.year - 2000}"
    some(:year_first) => "{date}"
  }
}

fn exchanged(date: Date) -> Date { Date.of(date.year, date.day, date.month) else date }

type Copies = Int where 1 <= it <= 10
type Spot = usual | other_office | other_column | marked
data Cell { spot: Spot, kind: Kind?, month: time.Month, day: Day }

fn Cell.date(self) -> Date { Date { year: 2026, month: @month, day: @day } }
fn Cell.has_twin(self) -> Bool { @day <= 12 and @day != @month }

fn Spot.row(self, text: Text) -> List<Text> {
  if self == :other_column { ["", "", text] } else { [@office(), text, ""] }
}

fn Spot.office(self) -> Text {
  if self == :other_office { "Reno" } else { "" }
}

fn is_suspect(cell: Cell, all: [Cell]) -> Bool {
  batch = all.filter(it => it.spot == cell.spot and it.kind == cell.kind)
  typed = all.filter(it => it.spot == cell.spot and it.kind is none)
  cell.spot == :marked
    or (batch.count(it => it.has_twin()) >= 5
      and batch.count(it => it.day > 12) <= batch.size / 10
      and not typed.is_empty()
      and typed.count(it => it.day <= 12) <= typed.size / 10)
}

// The date that a cell leaves as, where there are no hints and no office shares a format.
fn modeled(cell: Cell, all: [Cell], answer: Swap?) -> Date? {
  if not cell.has_twin() {
    return if cell.spot == :marked { none } else { cell.date() }
  }

  if cell.kind is none { return none }
  match answer {
    none => if is_suspect(cell, all) { none } else { cell.date() }
    some(:as_written) => cell.date()
    some(:swapped) => exchanged(cell.date())
    some(:some_of_each) => none
  }
}

fn leaving(date: Date, form: Form) -> Text {
  if form == :iso { return "{date}" }
  month = "Jan Feb Mar Apr May Jun Jul Aug Sep Oct Nov Dec".words().list()[date.month - 1]
  "{date.day / 10}{date.day % 10} {month} {date.year}"
}

test "a sheet leaves as the model says, and a second run changes nothing" (
  kind: Kind,
  drawn: List<(Cell, Copies)>,
  answers: List<(Spot, Kind, Swap?)>,
  form: Form,
) {
  // One batch starts out only just suspect, so that the drawn cells can tip it either way.
  var cells = List.filled(5, Cell { spot: :usual, kind, month: 3, day: 12 })
  cells.push(Cell { spot: :usual, kind: none, month: 2, day: 13 })
  for (cell, copies) in drawn.first_items(12) { cells.grow_by(copies, cell) }

  var settings = Settings { ..in_2026, mixed_offices: ["Reno"] }
  for (spot, answered, swap) in answers {
    column = if spot == :other_column { 2 } else { 1 }
    settings.answer_swap(
      Batch { office: spot.office(), column, kind: answered, is_marked: spot == :marked },
      swap,
    )
  }

  var rows = List<List<Text>>(), expected = List<List<Text>>()
  for cell in cells {
    text = write(cell.date(), cell.kind)
    rows.push(cell.spot.row(if cell.spot == :marked { "[open] {text}" } else { text }))
    answer = answers.last_where(it => it.0 == cell.spot and it.1 == cell.kind)?.2
    expected.push(
      cell.spot.row(
        modeled(cell, cells, answer).map(date => leaving(date, form)) else "[open] {text}"
      )
    )
  }

  expect untangle(Sheet { rows, separator: :tab }, settings, chosen_form: form).rows == expected
  expect untangle(Sheet { rows: expected, separator: :tab }, in_2026).rows == expected
}

type Delay = Int where 0 <= it <= 60
data Order { month: time.Month, day: Day, delay: Delay, kinds: [Kind?; 2], is_swapped: [Bool; 2] }

fn Order.dates(self) -> List<Date> {
  ordered = Date { year: 2026, month: @month, day: @day }
  [ordered, ordered.plus_days(@delay) else panic("the year is in range")]
}

test "with a true answer, or in a batch that's in question, a date is the truth or offers it" (
  orders: List<Order>,
  answer: Swap?,
  has_wide_years: Bool,
) {
  // A marked batch is always in question.
  is_marked = answer is none
  var settings = in_2026
  settings.years = Years { first: 2026, last: if has_wide_years { 2031 } else { 2027 } }
  settings.hints = [Hint { earlier: 1, later: 2 }]
  for column in 1..=2 {
    for kind in Kind.all {
      settings.answer_swap(Batch { office: "Leeds", column, kind }, answer)
    }
  }

  var rows = List<List<Text>>()
  for order in orders {
    var row: List<Text> = ["Leeds"]
    for i, date in order.dates() {
      is_swapped = answer == :swapped or (answer != :as_written and order.is_swapped[i])
      taken_as = if is_swapped and order.kinds[i] is not none { exchanged(date) } else { date }
      row.push("{if is_marked { "[open] " } else { "" }}{write(taken_as, order.kinds[i])}")
    }

    rows.push(row)
  }

  findings = untangle(Sheet { rows: rows + [["", "", ""]], separator: :tab }, settings)
  expect findings.verdicts.size == 2 * orders.size
  for verdict in findings.verdicts {
    truth = orders[verdict.entry.place.row].dates()[verdict.entry.place.column - 1]
    expect verdict.outcome.date() == truth
      or (verdict.outcome == :open and verdict.choices().has(truth))
  }
}
