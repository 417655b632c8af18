// The ways in which one piece of text can stand for different dates.

// An office is expected to keep to one format in each family. Its slashes say nothing about its
// day counts, so evidence never crosses from one family to another.
pub table Family | label: Str {
  numbers        | "dates in numbers"
  names          | "dates with month names"
  counts         | "day counts"
}

pub table Format | family: Family | label: Str {
  day_first      | :numbers       | "day first"
  month_first    | :numbers       | "month first"
  year_first     | :numbers       | "year first"
  day_then_name  | :names         | "day first"
  year_then_name | :names         | "year first"
  from_1900      | :counts        | "counted from 1900"
  from_1904      | :counts        | "counted from 1904"
}

pub fn Family.formats(self) -> List<Format> { Format.all.filter(format => format.family == self) }
