import time { Date }
import ../rules/batches { Batch, Kind, Swap }
import ../rules/clues { Years }
import ../rules/formats { Format }
import ../rules/hints { Hint }
import ../rules/readings { SheetDate }
import ../rules/small_sheets { findings_for, in_2026, suspect_counts }

table Sample    | text: Str {
  either_way    | "03/04/2026"
  day_first     | "13/04/2026"
  month_first   | "04/13/2026"
  short_year    | "3/4/26 9:00"
  count         | "46115"
  impossible    | "31/04/2026"
  wrong_weekday | "Do 25.02.2026"
  wrong_time    | "2026-02-25 25:99"
  note          | "soon; \"or\", later"
  was_open      | "[open] 13/04/2026"
  was_rejected  | "[rejected] 1 May 2026"
  uniform       | "2031-04-03"
  timestamp     | "2026-03-04T14:30:00Z"
  named         | "03 Apr 2026 9:00"
  blank         | "n/a"
}

const headings: List<Text> = ["Ordered", "Shipped"]
const one_office = Settings { offices: :just_one, date_columns: [0, 1] }

// The row and column of each exported case that's open or rejected.
fn exported(table: Sheet, settings: Settings, form: Form = :iso) -> List<Text> {
  found = cases(untangle(table, settings, chosen_form: form), settings, headings)
  text = cases_text(found, table.separator, form)
  lines = sheet.read(text).rows.filter(line => line[4] is "open" | "rejected")
  lines.map(line => "{line[0]} {line[1]}")
}

fn sheet_with(samples: [(Sample, Sample)], separator: Separator) -> Sheet {
  var rows: List<List<Text>> = [headings]
  for (left, right) in samples { rows.push([left.text, right.text]) }
  Sheet { rows, separator }
}

// To know more is to know the years, and that Ordered comes before Shipped.
fn settings_with(knows_more: Bool, answer: Format?) -> Settings {
  var settings = one_office
  if knows_more {
    settings.years = Years { first: 2026, last: 2026 }
    settings.hints = [Hint { earlier: 0, later: 1 }]
  }

  if answer is some(format) {
    settings.answer_format("The whole sheet", format.family, format)
  }

  settings
}

test "the exported list names each marked cell of the exported table, once and in order" (
  samples: List<(Sample, Sample)>,
  separator: Separator,
  knows_more: Bool,
  answer: Format?,
  picks_first: Bool,
  form: Form,
) {
  var settings = settings_with(knows_more, answer)
  if picks_first {
    settings.answer_date(Place { row: 1, column: 0 }, Date.of(2026, 4, 30))
  }

  table = sheet_with(samples, separator)
  output = sheet.read(sheet.write(untangle(table, settings, chosen_form: form).rows, separator))
  var marked = List<Text>()
  for row, texts in output.rows {
    for column, text in texts {
      if text.starts_with("[") { marked.push("{row + 1} {headings[column]}") }
    }
  }

  expect exported(table, settings, form: form) == marked
}

test "the form changes no verdict or case, and each date leaves as the same day in both" (
  samples: List<(Sample, Sample)>,
  knows_more: Bool,
  answer: Format?,
  swap: (Kind, Swap?),
  picked: SheetDate?,
) {
  var settings = settings_with(knows_more, answer)
  settings.answer_swap(Batch { office: "The whole sheet", column: 1, kind: swap.0 }, swap.1)
  settings.answer_date(Place { row: 1, column: 0 }, picked)

  table = sheet_with(samples, :tab)
  iso = untangle(table, settings, chosen_form: :iso)
  named = untangle(table, settings, chosen_form: :month_names)
  expect named.verdicts == iso.verdicts
  expect cases(named, settings, headings) == cases(iso, settings, headings)
  expect named.rows == iso.rows.map(row => row.map(text => with_month_name(text)))
}

// Turns 2026-03-04T09:30 into 04 Mar 2026 09:30, and leaves any other cell alone.
fn with_month_name(text: Str) -> Text {
  if not text[0].is_digit() { return text }
  month = (text[5..7].to_int() else panic("it has no month")) - 1
  name = "JanFebMarAprMayJunJulAugSepOctNovDec"[month * 3..month * 3 + 3]
  clock = if text.size > 10 { " {text[11..]}" } else { "" }
  "{text[8..10]} {name} {text[..4]}{clock}"
}

test "a year before 1000 is marked and listed, even where it looks uniform" {
  table = sheet.read("Ordered,Shipped\n0026-02-25,25/02/0026")
  expect untangle(table, one_office).rows[1] == ["[rejected] 0026-02-25", "[rejected] 25/02/0026"]
  expect exported(table, one_office) == ["2 Ordered", "2 Shipped"]
}

test "a date that's out of order across an empty cell is exported as odd" {
  table = sheet.read("Ordered,Shipped,Paid\n2 May 2026,,1 May 2026")
  chain = [Hint { earlier: 0, later: 1 }, Hint { earlier: 1, later: 2 }]
  settings = Settings { date_columns: [0, 1, 2], hints: chain }
  expect cases_text(cases(untangle(table, settings), settings, table.rows[0]), :comma, :iso)
      .lines()[1..]
    == ["2,Paid,No office,“1 May 2026”,odd,It's before the Ordered date,2026-05-01"]
}

// Why each date is exported, when its office mixes formats and the answer is month first.
fn whys(text: Str, years: Years? = none, picked: Date? = none) -> List<Text> {
  var settings = Settings { ..one_office, years, mixed_offices: ["The whole sheet"] }
  settings.answer_format("The whole sheet", :numbers, :month_first)
  settings.answer_date(Place { row: 1, column: 0 }, picked)
  findings = untangle(sheet.read("Ordered\tShipped\n{text}"), settings)
  unresolved(cases(findings, settings, headings)).map(it => it.why)
}

const overruled = "Your answer of month first would give 4 Mar 2026. But that is a Wednesday"

test "a weekday that overrules an answer makes its date odd, unless that was picked" {
  expect whys("Fri 03/04/2026") == [overruled]
  expect whys("Fri 03/04/2026", picked: each(Date.of(2026, 4, 3), Date.of(2026, 3, 4))) == []
}

test "a date that's odd in two ways has both reasons" {
  expect whys("Fri 03/04/2026", years: Years { first: 2025, last: 2025 })
    == ["{overruled}. 2026 is outside the sheet's years"]
}

test "a date isn't odd if the answer gives it, or gives no real date in the years" {
  expect whys(each("Wed 03/04/2026", "Mon 13/04/2026", "Sat 04/04/2026", "Fri 3 April 2026")) == []
  expect whys("Wed 3/4/26", years: Years { first: 1900, last: 2099 }) == []
  expect whys("12/03/04", years: Years { first: 2012, last: 2012 }) == []
}

const leeds_counts = Batch { office: "Leeds", column: 1, kind: :counts }
const by_office = Settings { ..in_2026, has_headings: true }

// The exported lines for a column of dates.
fn listed(rows: Str, settings: Settings) -> List<Text> {
  findings = findings_for("Office= Date | {rows}", settings: settings)
  text = cases_text(cases(findings, settings, findings.rows[0]), :tab, :iso)
  sheet.read(text).rows[1..].map(line => line.join("|"))
}

test "a date in question is exported with its reading, and then the twin" {
  lines = listed(suspect_counts, by_office)
  why = "A spreadsheet may have swapped its day and month"
  expect lines.size == 5 and lines[0] == "5|Date|Leeds|“46085”|open|{why}|2026-03-04 or 2026-04-03"
}

test "a day above 12 is odd only in a batch that was swapped, and only until it's picked" {
  var settings = by_office
  swap = each(Swap.as_written, Swap.swapped, Swap.some_of_each)
  settings.answer_swap(leeds_counts, swap)

  // 46368 is 12 December.
  cells = "{suspect_counts} | 46078 | 46368"
  odd = listed(cells, settings).filter(line => line.contains("|odd|")).join("\n")
  why = "It can't have been swapped, since there is no month 25"
  expect odd == if swap == :swapped { "10|Date|Leeds|“46078”|odd|{why}|2026-02-25" } else { "" }

  settings.answer_date(Place { row: 9, column: 1 }, Date.of(2026, 2, 25))
  expect not listed(cells, settings).any(line => line.contains("|odd|"))
}

test "repairing marked dates doesn't make their unmarked neighbors odd" {
  var settings = by_office
  settings.answer_swap(Batch { ..leeds_counts, kind: :year_first, is_marked: true }, :swapped)
  expect listed("2026-02-25 | [open] 2026-03-04 09:30 | [open] 2026-05-04", settings) == []
}

test "a repaired date is odd if its weekday overruled the format answer" {
  var settings = Settings { ..by_office, years: Years { first: 2026, last: 2030 } }
  settings.set_mixed("Leeds", true)
  settings.answer_format("Leeds", :counts, :from_1904)
  settings.answer_swap(leeds_counts, :swapped)
  why = "Your answer of counted from 1904 would give 5 Mar 2030. But that is a Tuesday"
  expect listed("Wed 46085", settings)
    == ["2|Date|Leeds|“Wed 46085”|odd|{why}|2026-04-03 or 2030-03-05"]
}
