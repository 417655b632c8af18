import time { Date }
import ../rules/clues { Years }
import ../rules/formats { Format }
import ../rules/hints { Hint }

table Sample    | text: Str {
  either_way    | "03/04/2026"
  day_first     | "13/04/2026"
  month_first   | "04/13/2026"
  short_year    | "3/4/26 9:00"
  count         | "46115"
  impossible    | "31/04/2026"
  wrong_weekday | "Do 25.02.2026"
  wrong_time    | "2026-02-25 25:99"
  note          | "soon; \"or\", later"
  was_open      | "[open] 13/04/2026"
  was_rejected  | "[rejected] 1 May 2026"
  uniform       | "2031-04-03"
  blank         | "n/a"
}

const headings: List<Text> = ["Ordered", "Shipped"]
const one_office = Settings { offices: :just_one, date_columns: [0, 1] }

// The row and column of each exported case that's open or rejected.
fn exported(table: Sheet, settings: Settings) -> List<Text> {
  text = cases_text(cases(untangle(table, settings), settings, headings), table.separator)
  lines = sheet.read(text).rows.filter(line => line[4] is "open" | "rejected")
  lines.map(line => "{line[0]} {line[1]}")
}

test "the exported list names each marked cell of the exported table, once and in order" (
  samples: List<(Sample, Sample)>,
  separator: Separator,
  knows_more: Bool,
  answer: Format?,
  picks_first: Bool,
) {
  var rows: List<List<Text>> = [headings], settings = one_office
  for (left, right) in samples { rows.push([left.text, right.text]) }
  if knows_more {
    settings.years = Years { first: 2026, last: 2026 }
    settings.hints = [Hint { earlier: 0, later: 1 }]
  }

  if answer is some(format) {
    settings.answer_format("The whole sheet", format.family, format)
  }

  if picks_first {
    settings.answer_date(Place { row: 1, column: 0 }, Date.of(2026, 4, 30))
  }

  table = Sheet { rows, separator }
  output = sheet.read(sheet.write(untangle(table, settings).rows, separator))
  var marked = List<Text>()
  for row, texts in output.rows {
    for column, text in texts {
      if text.starts_with("[") { marked.push("{row + 1} {headings[column]}") }
    }
  }

  expect exported(table, settings) == marked
}

test "a year before 1000 is marked and listed, even where it looks uniform" {
  table = sheet.read("Ordered,Shipped\n0026-02-25,25/02/0026")
  expect untangle(table, one_office).rows[1] == ["[rejected] 0026-02-25", "[rejected] 25/02/0026"]
  expect exported(table, one_office) == ["2 Ordered", "2 Shipped"]
}

test "a date that's out of order across an empty cell is exported as odd" {
  table = sheet.read("Ordered,Shipped,Paid\n2 May 2026,,1 May 2026")
  chain = [Hint { earlier: 0, later: 1 }, Hint { earlier: 1, later: 2 }]
  settings = Settings { date_columns: [0, 1, 2], hints: chain }
  expect cases_text(cases(untangle(table, settings), settings, table.rows[0]), :comma).lines()[1..]
    == ["2,Paid,No office,“1 May 2026”,odd,It's before the Ordered date,2026-05-01"]
}

// Why each date is exported, when its office mixes formats and the answer is month first.
fn whys(text: Str, years: Years? = none, picked: Date? = none) -> List<Text> {
  var settings = Settings { ..one_office, years, mixed_offices: ["The whole sheet"] }
  settings.answer_format("The whole sheet", :numbers, :month_first)
  settings.answer_date(Place { row: 1, column: 0 }, picked)
  findings = untangle(sheet.read("Ordered\tShipped\n{text}"), settings)
  unresolved(cases(findings, settings, headings)).map(it => it.why)
}

const overruled = "Your answer of month first would give 4 Mar 2026. But that is a Wednesday"

test "a weekday that overrules an answer makes its date odd, unless that was picked" {
  expect whys("Fri 03/04/2026") == [overruled]
  expect whys("Fri 03/04/2026", picked: each(Date.of(2026, 4, 3), Date.of(2026, 3, 4))) == []
}

test "a date that's odd in two ways has both reasons" {
  expect whys("Fri 03/04/2026", years: Years { first: 2025, last: 2025 })
    == ["{overruled}. 2026 is outside the sheet's years"]
}

test "a date isn't odd if the answer gives it, or gives no real date in the years" {
  expect whys(each("Wed 03/04/2026", "Mon 13/04/2026", "Sat 04/04/2026", "Fri 3 April 2026")) == []
  expect whys("Wed 3/4/26", years: Years { first: 1900, last: 2099 }) == []
  expect whys("12/03/04", years: Years { first: 2012, last: 2012 }) == []
}
