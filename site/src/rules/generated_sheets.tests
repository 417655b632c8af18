// Makes up true dates, has offices write them down, and checks what the rules make of the sheet.
import time { Date }
import ./batches { Batch, Kind }
import ./clues { Years }
import ./forms { Form }
import ./hints { Hint }
import ./settings { Settings }
import ./sheet { Separator, Sheet }
import ./untangle { untangle }

type Order = dmy | mdy | ymd
type Style = full_year | short_year | named | count
data Office { order: Order, counts_from_1904: Bool }

type Day = Int where 1 <= it <= 31
type Delay = Int where 0 <= it <= 60
data Cell { style: Style, has_weekday: Bool }

data Sale {
  is_north: Bool,
  is_next_year: Bool,
  month: time.Month,
  day: Day,
  delay: Delay,
  cells: (Cell, Cell),
}

const weekday_names = ["Mon", "Tue", "Wed", "Thu", "Fri", "Sat", "Sun"]
const bare = Settings { offices: :named_in(0), date_columns: [1, 2] }

fn told(knows_years: Bool, knows_order: Bool) -> Settings {
  var settings = bare
  if knows_years { settings.years = Years { first: 2008, last: 2016 } }
  if knows_order { settings.hints = [Hint { earlier: 1, later: 2 }] }
  settings
}

// The years are 2011 and 2012, which can pass for a day or a month.
fn Sale.dates(self) -> List<Date> {
  first = Date { year: if @is_next_year { 2012 } else { 2011 }, month: @month, day: 1 }
  ordered = first.with_day(@day)
  [ordered, ordered.plus_days(@delay) else panic("the year is in range")]
}

fn Office.write(self, date: Date, cell: Cell) -> Text {
  (d, m) = (date.day.zero_pad(2), date.month.zero_pad(2))
  y = if cell.style == :full_year { date.year } else { date.year - 2000 }
  name = time.month_names[date.month - 1]
  start = if @counts_from_1904 {
    Date { year: 1904, month: 1, day: 1 }
  } else {
    Date { year: 1899, month: 12, day: 30 }
  }

  text = match (cell.style, @order) {
    (:count, _) => "{time.days_between(start, date)}"
    (:named, :ymd) => "{y}-{name}-{d}"
    (:named, _) => "{d}-{name}-{y}"
    (_, :dmy) => "{d}.{m}.{y}"
    (_, :mdy) => "{m}/{d}/{y}"
    (_, :ymd) => "{y}/{m}/{d}"
  }

  if cell.has_weekday { "{weekday_names[date.weekday() - 1]}, {text}" } else { text }
}

fn Sale.row(self, writer: Office) -> List<Text> {
  [
    if @is_north { "North" } else { "South" },
    writer.write(@dates()[0], @cells.0),
    writer.write(@dates()[1], @cells.1),
  ]
}

fn with_headings(take rows: List<List<Text>>) -> Sheet {
  rows.insert(0, ["Office", "Ordered", "Shipped"])
  Sheet { rows, separator: :tab }
}

test "a date is converted to the truth, or left open with the truth among its choices" (
  north: Office,
  south: Office,
  sales: List<Sale>,
  knows_years: Bool,
  knows_order: Bool,
) {
  table = with_headings(sales.map(sale => sale.row(if sale.is_north { north } else { south })))
  findings = untangle(table, told(knows_years, knows_order))
  expect findings.verdicts.size == 2 * sales.size
  expect not findings.habits.any(habit => habit.is_disputed())
  for verdict in findings.verdicts {
    truth = sales[verdict.entry.place.row - 1].dates()[verdict.entry.place.column - 1]
    if verdict.outcome == :open {
      awaits_years = not knows_years and not verdict.entry.text.contains("{truth.year}")
      expect verdict.choices().has(truth) and (verdict.choices().size > 1 or awaits_years)
    } else {
      expect verdict.outcome == :settled(truth)
    }
  }
}

// Here each row has its own writer, so the offices contradict themselves.
test "the text that leaves is the same after a second run, whatever that run is told" (
  sales: List<(Sale, Office)>,
  junk: Text,
  separator: Separator,
  knows: (Bool, Bool, Bool, Bool),
  form: Form?,
) {
  var rows = sales.map(((sale, writer)) => sale.row(writer))
  rows.push(["North", "31/04/12 9:30", junk])
  first = with_headings(rows)
  output = sheet.write(untangle(first, told(knows.0, knows.1), chosen_form: form).rows, separator)

  second = sheet.read(output)
  again = untangle(second, told(knows.2, knows.3)).rows
  expect sheet.write(again, second.separator) == output
}

test "where each cell may be in its own format, the truth still survives" (
  sales: List<(Sale, Office, Office)>,
  knows: (Bool, Bool),
) {
  rows: List<List<Text>> = sales.map(((sale, left, right)) => {
    row: List<Text> = [
      if sale.is_north { "North" } else { "" },
      sale.row(left)[1],
      sale.row(right)[2],
    ]
    row
  })

  mixed = Settings { ..told(knows.0, knows.1), mixed_offices: ["North"] }
  for verdict in untangle(with_headings(rows), mixed).verdicts {
    truth = sales[verdict.entry.place.row - 1].0.dates()[verdict.entry.place.column - 1]
    expect verdict.outcome == :settled(truth)
      or (verdict.outcome == :open and verdict.choices().has(truth))
  }
}

test "an office's dates don't depend on other offices, the order of its rows, or their number" (
  sales: List<(Sale, Office)>,
  knows: (Bool, Bool),
) {
  var settings = told(knows.0, knows.1)

  // More rows can make a batch suspect, so their number matters until it's answered.
  repeats = each(false, true)
  if repeats {
    for column in settings.date_columns.list() {
      for kind in Kind.all {
        settings.answer_swap(Batch { office: "North", column, kind }, :as_written)
      }
    }
  }

  rows = sales.map(((sale, writer)) => sale.row(writer))
  together = untangle(with_headings(rows), settings).rows.filter(row => row[0] == "North")

  north = rows.filter(row => row[0] == "North").reversed()
  alone = untangle(
    with_headings(north + north[..if repeats { north.size / 2 } else { 0 }]),
    settings,
  ).rows
  expect alone[1..1 + north.size].reversed() == together
}

test "a time changes no verdict, and leaves as it came" (
  sale: Sale,
  writer: Office,
  clock: u16,
  is_weekday_last: Bool,
  knows: (Bool, Bool),
) {
  suffix = " {clock / 60 % 24}:{(clock % 60).zero_pad(2)}"
  row = sale.row(writer)
  timed = match row[1].cut_text(", ") {
    (weekday, some(date)) if is_weekday_last => "{date}{suffix} {weekday}"
    else => "{row[1]}{suffix}"
  }

  settings = told(knows.0, knows.1)
  without = untangle(with_headings([row]), settings).rows[1][1]
  expected = if without.starts_with("[open]") { "[open] {timed}" } else { "{without}{suffix}" }
  expect untangle(with_headings([[row[0], timed, row[2]]]), settings).rows[1][1] == expected
}

test "a uniform date is settled as itself, whatever is around it" (
  date: Date,
  sale: Sale,
  writer: Office,
  knows: (Bool, Bool),
) {
  row = sale.row(writer)
  findings = untangle(with_headings([[row[0], "{date}", row[2]], row]), told(knows.0, knows.1))
  expect findings.verdicts[0].outcome == if date.year < 1000 { :rejected } else { :settled(date) }
}

type DateColumn = Int where 1 <= it <= 4

// A date in 2026 that's real both ways round, unless its month is named.
data Reversible { first: time.Month, second: time.Month, is_named: Bool }

fn Reversible.text(self) -> Text {
  if @is_named {
    "{@first} {time.month_names[@second - 1]} 2026"
  } else {
    "{@first}/{@second}/2026"
  }
}

fn Reversible.month_and_day(self, order: Order) -> (Int, Int) {
  if @is_named or order == :dmy { (@second, @first) } else { (@first, @second) }
}

test "a row settles its office exactly when it keeps all of its hints in just one format" (
  drawn: (Reversible, Reversible, Reversible, Reversible),
  pairs: List<(DateColumn, DateColumn)>,
) {
  var settings = Settings { ..bare, has_headings: false, date_columns: [1, 2, 3, 4] }
  for (earlier, later) in pairs.first_items(8) {
    if settings.can_add(Hint { earlier, later }) { settings.hints.push(Hint { earlier, later }) }
  }

  dates = [drawn.0, drawn.1, drawn.2, drawn.3]
  fitting = [Order.dmy, Order.mdy].filter(
    order => settings.hints.all(
      it => dates[it.earlier - 1].month_and_day(order) <= dates[it.later - 1].month_and_day(order)
    )
  )

  var row = dates.map(it => it.text())
  row.insert(0, "North")
  table = Sheet { rows: [row, ["North", "1/2/2026", "", "", ""]], separator: :tab }
  expect untangle(table, settings).rows[1][1] == match fitting {
    [:dmy] => "2026-02-01"
    [:mdy] => "2026-01-02"
    else => "[open] 1/2/2026"
  }
}

test "once a settled date is overruled, the other dates come out as if its cell were empty" (
  drawn: (Reversible, Reversible, Reversible),
  is_first: Bool,
) {
  (column, other) = if is_first { (1, 2) } else { (2, 1) }
  var rows: List<List<Text>> = [
    ["North", drawn.0.text(), drawn.1.text()],
    ["North", drawn.2.text(), ""],
  ]
  table = with_headings(rows)
  rows[0][column] = ""

  var settings = told(false, true)
  without = untangle(with_headings(rows), settings).rows
  entry = untangle(table, settings).verdicts[column - 1].entry
  for struck in entry.struck {
    if entry.survivors.any(it => it.date() == struck.reading.date()) { continue }
    settings.answer_date(entry.place, struck.reading.date())
    overruled = untangle(table, settings).rows
    expect (overruled[1][other], overruled[2]) == (without[1][other], without[2])
  }
}

test "a cell leaves marked exactly when its date wasn't converted" (
  year: u16,
  month: u8,
  day: u8,
  knows_years: Bool,
) {
  (y, m, d) = ((year % 10_000).zero_pad(4), (month % 14).zero_pad(2), (day % 33).zero_pad(2))
  rows: List<List<Text>> = [
    ["North", "{y}-{m}-{d}", "{y}-{m}-{d}T00:00:00Z"],
    ["South", "{d}/{m}/{y}", "{y}{m}{d}"],
  ]

  findings = untangle(with_headings(rows), told(knows_years, false))
  for it in findings.verdicts {
    text = findings.rows[it.entry.place.row][it.entry.place.column]
    expect text.starts_with("[") == (it.outcome.date() is none)
  }
}

// Each row has its own writer, so a marked row may fit any format, or go against the others.
test "marked rows take no reading from another row, and change it only by a dispute" (
  sales: List<(Sale, Office, Bool)>,
  knows: (Bool, Bool),
) {
  mark = each("[open] ", "[rejected] ")
  var all = List<List<Text>>(), unmarked = List<List<Text>>()
  for (sale, writer, is_marked) in sales {
    [office, ordered, shipped] = sale.row(writer) else panic("a row has three cells")
    all.push(
      if is_marked { [office, "{mark}{ordered}", "{mark}{shipped}"] } else { sale.row(writer) }
    )
    unmarked.push(if is_marked { [office, "", ""] } else { sale.row(writer) })
  }

  settings = told(knows.0, knows.1)
  findings = untangle(with_headings(all), settings)
  for without in untangle(with_headings(unmarked), settings).verdicts {
    verdict = findings.verdict_at(without.entry.place) else panic("each date has a verdict")
    expect without.entry.survivors.all(reading => verdict.entry.survivors.has(reading))
    expect verdict.entry.is_disputed
      or (verdict.outcome, verdict.settled_at()) == (without.outcome, without.settled_at())
  }
}
