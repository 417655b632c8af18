// The ways in which one piece of text can stand for different dates.

// An office is expected to keep to one format in each family. Its slashes say nothing about its
// day counts, so evidence never crosses from one family to another.
//
// A family is about how to read a date, so "4 March 2026", which has just one reading, has none.
// A Kind, in batches.stet, is about whether a spreadsheet may have swapped it before that.
pub table Family | label: Str {
  numbers        | "dates in numbers"        // 04/03/26
  around_name    | "dates with month names"  // 04-Mar-26
  counts         | "day counts"              // 46085
}

pub table Format | family: Family | label: Str {
  day_first      | :numbers       | "day first"
  month_first    | :numbers       | "month first"
  year_first     | :numbers       | "year first"
  day_then_name  | :around_name   | "day first"
  year_then_name | :around_name   | "year first"
  from_1900      | :counts        | "counted from 1900"
  from_1904      | :counts        | "counted from 1904"
}

pub fn Family.formats(self) -> List<Format> { Format.all.filter(format => format.family == self) }
