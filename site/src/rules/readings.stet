// Lists everything that a written date could mean. Nothing is judged here, so a reading may have a
// thirteenth month.
import time { Date }
import ./formats { Format }
import ./tokens { Number }
import ./written { Shape }

// `format` is none if the text means this whatever its office's format is. A twin is what was
// meant if a spreadsheet swapped the day and month. It keeps the format of the reading as written.
pub data Reading { format: Format?, year: Int, month: Int, day: Int, is_twin: Bool = false }

// An earlier year is a slip, as in 0026, or stands for no date, as in 0001-01-01.
pub type SheetDate = Date where it.year >= 1000, "Give a year from 1000 on."

// The calendar's rule, stated apart from the library that the code uses.
pub spec fn is_on_calendar(year: Int, month: Int, day: Int) -> Bool {
  is_leap = year % 4 == 0 and (year % 100 != 0 or year % 400 == 0)
  length = match month {
    2 => if is_leap { 29 } else { 28 }
    4 | 6 | 9 | 11 => 30
    else => 31
  }

  1000 <= year <= 9999 and 1 <= month <= 12 and 1 <= day <= length
}

pub fn Reading.date(self) -> SheetDate? {
  claim (result is not none) == is_on_calendar(@year, @month, @day)

  // Nothing rolls into the next month.
  claim if result is some(date) { (date.year, date.month, date.day) == (@year, @month, @day) }

  SheetDate.of(try Date.of(@year, @month, @day))
}

// Whether exchanging its day and month turns one real date into another.
pub fn Reading.is_reversible(self) -> Bool { @day <= 12 and @day != @month and @date() is not none }

pub fn Reading.twin(self) -> Reading? {
  claim (result is not none)
    == (not @is_twin
      and @day != @month
      and is_on_calendar(@year, @month, @day)
      and is_on_calendar(@year, @day, @month))

  if @is_twin or not @is_reversible() { return none }
  Reading { ..self, month: @day, day: @month, is_twin: true }
}

pub fn readings_of(shape: Shape) -> List<Reading> {
  match shape {
    :numbers(first, second, third) => {
      day_first = in_each_century(:day_first, third, second.value, first)
      month_first = in_each_century(:month_first, third, first.value, second)
      day_first + month_first + in_each_century(:year_first, first, second.value, third)
    }
    :around_name(first, month, last) => in_each_century(:day_then_name, last, month, first)
      + in_each_century(:year_then_name, first, month, last)
    :in_known_order(year, month, day) => in_each_century(none, year, month, day)
    :day_count(days) => [
      counted(:from_1900, days - offset_from_1900),
      counted(:from_1904, days - offset_from_1904),
    ]
  }
}

// A two-digit year has a reading in each century, since choosing one would be a guess.
fn in_each_century(format: Format?, year: Number, month: Int, day: Number) -> List<Reading> {
  if day.digits > 2 { return [] }
  reading = Reading { format, year: year.value, month, day: day.value }
  match year.digits {
    2 => [
      Reading { ..reading, year: 1900 + year.value },
      Reading { ..reading, year: 2000 + year.value },
    ]
    4 if year.value >= 1000 => [reading]
    else => []
  }
}

// These are each system's count for 1 January 1970, where the library's day numbers start. Most
// spreadsheets count from 1900, but a workbook that began on an older Mac counts from 1904.
const offset_from_1900 = 25_569
const offset_from_1904 = 24_107

fn counted(format: Format, day_number: time.DayNumber) -> Reading {
  date = Date.from_day_number(day_number)
  Reading { format, year: date.year, month: date.month, day: date.day }
}

// Both ways of reading a date such as 03/04/2026 are always put forward.
pub proof fn both_orders_are_read(first: Number, second: Number, year: Number) {
  require first.digits <= 2 and second.digits <= 2 and year.digits == 4 and year.value >= 1000
  claim readings_of(:numbers(first, second, year)) == [
    Reading { format: :day_first, year: year.value, month: second.value, day: first.value },
    Reading { format: :month_first, year: year.value, month: first.value, day: second.value },
  ]
}

// A date such as 03/04/05 is put forward in all three orders, and in both centuries.
pub proof fn every_order_and_century_is_read(a: Number, b: Number, c: Number, century: Int) {
  require every it in [a, b, c] { it.digits == 2 and 0 <= it.value <= 99 }
  require century is 1900 | 2000

  spec all = readings_of(:numbers(a, b, c))
  claim all.has(Reading {
    format: :day_first,
    year: century + c.value,
    month: b.value,
    day: a.value,
  })

  claim all.has(Reading {
    format: :month_first,
    year: century + c.value,
    month: a.value,
    day: b.value,
  })

  claim all.has(Reading {
    format: :year_first,
    year: century + a.value,
    month: b.value,
    day: c.value,
  })
}
