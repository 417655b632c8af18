import ../rules/settings { Settings }
import ../rules/small_sheets { findings_for, plain }

// Each date is judged alone.
fn judged(cells: [Text], years: Years?) -> Findings {
  findings_for(cells.join(" | "), settings: Settings { ..plain, offices: :unknown, years })
}

type Style = day_first | month_first | day_then_name | name_first | count
type ShortYear = Int where 1 <= it <= 31
type Day = Int where 1 <= it <= 28

fn Style.write(self, date: Date) -> Text {
  (d, m, y) = (date.day.zero_pad(2), date.month.zero_pad(2), (date.year % 100).zero_pad(2))
  name = time.month_names[date.month - 1]
  match self {
    :day_first => "{d}/{m}/{y}"
    :month_first => "{m}/{d}/{y}"
    :day_then_name => "{d} {name} {y}"
    :name_first => "{name} {d}, {y}"
    :count => "{time.days_between(Date { year: 1899, month: 12, day: 30 }, date)}"
  }
}

test "the years in full are offered just when they hold the true date, which then survives them" (
  style: Style,
  year: ShortYear,
  month: time.Month,
  day: Day,
  ends: (ShortYear, ShortYear),
) {
  truth = Date { year: 2000 + year, month, day }
  in_full = Years { first: 2000 + min(ends.0, ends.1), last: 2000 + max(ends.0, ends.1) }
  cells = [style.write(truth), "1 May {in_full.first}", "1 May {in_full.last}"]
  offer = years_written(judged(cells, none))
  expect judged(cells, offer).verdicts[0].choices().has(truth)
  expect offer == if in_full.first <= truth.year <= in_full.last { some(in_full) } else { none }
}

test "the offer is held back by a real date with its year last, or by a count from 1900" {
  (text, is_offered) = each(
    ("26/01/09", false),      // It's probably year first, but may be in 2009.
    ("Fri 26/12/24", false),  // Its weekday has struck 26 December 2024.
    ("[open] 26/12/25", false),
    ("44600", false),  // It's in 2026 only if it's counted from 1904.
    ("31/04/25", true),
    ("26/1/9", true),
    ("1 May 1850", true),
    ("soon", true),
  )
  offer = years_written(judged([text, "14 Jan 2026"], none))
  expect offer?.label() == if is_offered { some("2026") } else { none }
}

expect years_written(judged(["13/04/99", "1 May 1999"], none))?.label() == "1999"
