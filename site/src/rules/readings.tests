// Each reading of the text, as "format year-month-day".
fn described(text: Str) -> List<Text> {
  date = written.parse(text) else return []
  readings_of(date.shape).map(it => "{it.format?.name else "any"} {it.year}-{it.month}-{it.day}")
}

expect described("03/04/2026") == ["day_first 2026-4-3", "month_first 2026-3-4"]
expect described("31 April 2026") == ["any 2026-4-31"]
expect described("Apr 3, 26") == ["any 1926-4-3", "any 2026-4-3"]

test "three pairs of digits have six readings" {
  expect described("03/04/05") == [
    "day_first 1905-4-3", "day_first 2005-4-3", "month_first 1905-3-4", "month_first 2005-3-4",
    "year_first 1903-4-5", "year_first 2003-4-5",
  ]
}

test "either side of a month's name may be the year" {
  expect described("24-Mar-25") == [
    "day_then_name 1925-3-24",
    "day_then_name 2025-3-24",
    "year_then_name 1924-3-25",
    "year_then_name 2024-3-25",
  ]
}

test "a year has two digits or four" {
  expect described(each("3/4/5", "3/4/202", "3/4/0026", "3/4/20266")) == []
}

test "a day count is read from both starting points" {
  expect described("45292") == ["from_1900 2024-1-1", "from_1904 2028-1-2"]
  expect described("10000")[0] == "from_1900 1927-5-18"
}
