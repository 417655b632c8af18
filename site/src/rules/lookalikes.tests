import ./readings
import ./written { DayCount, parse }

fn sort_of(text: Str) -> Lookalike? {
  if with_near_misses(text) is :lookalike(it) { it } else { none }
}

test sort_of {
  "March 24-26"          => :range
  "10-12/03"             => :range
  "(46115)"              => :amount
  "March 10/11"          => :two_days
  "Mar 10/11, 2026 9:30" => :two_days
  "03/04/2026 (FR)"      => :near_miss
  "3/4/26 10:00 SA"      => :near_miss
  "3/24-26"              => :near_miss
  "25/02/2026/10:00"     => :near_miss
  "46115/"               => :near_miss
  "[OPEN] 3/4/26"        => :near_miss
  "FR March 24-26"       => none
  "FR 2026-03-04T10:00"  => none
  "31/04/2026"           => none
  "soon"                 => none
}

type EarlyDay = Int where 1 <= it <= 16
type Length = Int where 1 <= it <= 15

test "a range of days has no reading, though its numbers do when they're written as a date" (
  start: EarlyDay,
  length: Length,
  month: time.Month,
) {
  (from, to) = (start.zero_pad(2), (start + length).zero_pad(2))
  (number, name) = (month.zero_pad(2), time.month_names[month - 1][..3])
  for dash in ["-", "–", " - ", ".-"] {
    days = "{from}{dash}{to}"
    for text in [
      "{name} {days}",
      "Mon {name} {days}",
      "{days} {name}",
      "{days}/{number}",
      "{days}.{number}.",
    ] {
      expect parse(text) is none and parse("{text} 2026") is none
    }

    expect parse("{days}{dash}{number}") is not none and parse("{name}{dash}{days}") is not none
  }
}

type Day = Int where 1 <= it <= 31

fn has_readings(text: Str) -> Bool {
  parse(text) is some(found) and not readings.readings_of(found.shape).is_empty()
}

test "two days after a month's name have no reading, however they're joined" (
  first: Day,
  second: Day,
  month: time.Month,
) {
  (full, space) = (time.month_names[month - 1], each(" ", "\u{a0}"))
  for name in [full, full[..3], "Mar", "MAR", "mar.", "mar.,", "März", "Tue {full}"] {
    for joiner in ["/", ".", "-", "–", " / ", "./", "th/"] {
      days = "{name}{space}{first}{joiner}{second.zero_pad(2)}"
      expect ["", ".", " 2026", ", 2026", ",26", " '26"].all(
        year => not has_readings("{days}{year}")
      )
    }

    expect not has_readings("{name} {first}, {second}, 2026")
  }
}

test "a month's name, a day and a year are still read, and so is mar before a date" (day: Day) {
  for date in ["Mar _, 26", "Mar _ 26", "Mar _., 26", "Mar. _ '26", "Mar._.26", "Mar _.2026"] {
    expect has_readings(date.replace("_", "{day}"))
  }

  for date in ["mar., _/11/26", "Mar 2026-11-_", "mar _ nov 26", "mardi _ 11 26", "_ 11 26 mar"] {
    expect parse(date.replace("_", "{day}"))?.weekdays == [2]
  }
}

test "a number with a sign, a point or brackets isn't a day count" (days: DayCount) {
  for text in ["{days}", "'{days}", "{days} (Wed)"] {
    expect parse(text)?.shape == Shape.day_count(days)
  }

  for text in ["-{days}", "{days}-", "({days})", "(-{days})", ".{days}", ",{days}", "{days},-"] {
    expect parse(text) is none
  }
}

// "Mar" is also a Tuesday in three languages, and so is 3-10 2026 if it's read month first.
expect parse("Mar 3-10, 2026") is none

test "a slash, a dash and two digits are a date exactly when they're a real one day first" {
  lengths = [31, 28, 31, 30, 31, 30, 31, 31, 30, 31, 30, 31]
  (before, dash, after) = each(("", "-", ""), ("Tue-", "–", ""), ("(", " - ", ") Tue"))
  for first in 0..=32 {
    for second in 0..=32 {
      is_real = 1 <= second <= 12 and 1 <= first <= lengths[second - 1]
      start = "{before}{first}/{second}"
      expect parse("{start}{dash}26{after}")
        == if is_real { parse("{start}/26{after}") } else { none }
      expect parse("{start}{dash}2026{after}") is not none
    }
  }
}

expect parse("29/2-00") is not none and parse("3-24-26") is not none and parse("2026/03-04") is none
