import time
import unicode
import ./readings

fn full(value: Int) -> Number { Number { value, digits: 4 } }

test "three numbers are kept in the order they were written" {
  text = each("03/04/2026", "03.04.2026", " 03-04-2026 ", "03 04 2026", "03042026", "03–04–2026")
  expect parse(text) == Written { shape: :numbers(pair(3), pair(4), full(2026)) }
}

test "a full year and a month's name leave no doubt about the order" {
  text = each(
    "2026/03/14",
    "20260314",
    "14 March 2026",
    "Mar 14th, 2026",
    "the 14th of MARCH 2026",
    "2026-Mar-14",
    "14. März 2026",
    "14 mars 2026",
    "14 de marzo de 2026",
    "14\u{a0}março 2026",
  )
  has_month_name = text is not "2026/03/14" | "20260314"
  expect parse(text) == Written { shape: :in_known_order(full(2026), 3, pair(14)), has_month_name }
}

expect parse("03-Apr-26")?.shape == Shape.around_name(pair(3), 4, pair(26))
expect parse("46115")?.shape == Shape.day_count(46115)

test "a weekday may come first or last" {
  text = each(
    "Tue 03/03/26",
    "03/03/26 (Tuesday)",
    "mar. 3 mars 2026",
    "Tues, Mar 3 2026",
    "Mar 3 2026 Tue",
  )
  expect parse(text)?.weekdays == [2]
}

test "a word that could be two weekdays keeps both" {
  expect parse("Do 05.03.26")
    == Written { shape: :numbers(pair(5), pair(3), pair(26)), weekdays: [4, 7] }
}

test "th is Thursday only when it stands by itself at either end" {
  expect parse(each("Th 05/03/26", "(Th.) 5th March 2026", "05/03/26 (Th)"))?.weekdays == [4]
  expect parse(each("2026 March 5th", "5 th March 2026"))?.weekdays == []
}

test "other text isn't a date" {
  text = each(
    "",
    "soon",
    "03/04",
    "March 2026",
    "1/2/3/4",
    "3 jui 2026",
    "0",
    "2026",
    "Mar 9",
    "-46115",
    "123456",
    "12345678",
    "03/04/2026?",
    "99999999999999999999",
    "3/004/2026",
    "003/4/2026",
    "三月",
  )
  expect parse(text) is none
}

type EarlyDay = Int where 1 <= it <= 16
type Length = Int where 1 <= it <= 15

test "a range of days has no reading, though its numbers do when they're written as a date" (
  start: EarlyDay,
  length: Length,
  month: time.Month,
) {
  (from, to) = (start.zero_pad(2), (start + length).zero_pad(2))
  (number, name) = (month.zero_pad(2), time.month_names[month - 1][..3])
  for dash in ["-", "–", " - ", ".-"] {
    days = "{from}{dash}{to}"
    for text in [
      "{name} {days}",
      "Mon {name} {days}",
      "{days} {name}",
      "{days}/{number}",
      "{days}.{number}.",
    ] {
      expect parse(text) is none and parse("{text} 2026") is none
    }

    expect parse("{days}{dash}{number}") is not none and parse("{name}{dash}{days}") is not none
  }
}

type Day = Int where 1 <= it <= 31

fn has_readings(text: Str) -> Bool {
  parse(text) is some(found) and not readings.readings_of(found.shape).is_empty()
}

test "two days after a month's name have no reading, however they're joined" (
  first: Day,
  second: Day,
  month: time.Month,
) {
  (full, space) = (time.month_names[month - 1], each(" ", "\u{a0}"))
  for name in [full, full[..3], "Mar", "MAR", "mar.", "mar.,", "März", "Tue {full}"] {
    for joiner in ["/", ".", "-", "–", " / ", "./", "th/"] {
      days = "{name}{space}{first}{joiner}{second.zero_pad(2)}"
      expect ["", ".", " 2026", ", 2026", ",26", " '26"].all(
        year => not has_readings("{days}{year}")
      )
    }

    expect not has_readings("{name} {first}, {second}, 2026")
  }
}

test "a month's name, a day and a year are still read, and so is mar before a date" (day: Day) {
  for date in ["Mar _, 26", "Mar _ 26", "Mar _., 26", "Mar. _ '26", "Mar._.26", "Mar _.2026"] {
    expect has_readings(date.replace("_", "{day}"))
  }

  for date in ["mar., _/11/26", "Mar 2026-11-_", "mar _ nov 26", "mardi _ 11 26", "_ 11 26 mar"] {
    expect parse(date.replace("_", "{day}"))?.weekdays == [2]
  }
}

test "a number with a sign, a point or brackets isn't a day count" (days: DayCount) {
  for text in ["{days}", "'{days}", "{days} (Wed)"] {
    expect parse(text)?.shape == Shape.day_count(days)
  }

  for text in ["-{days}", "{days}-", "({days})", "(-{days})", ".{days}", ",{days}", "{days},-"] {
    expect parse(text) is none
  }
}

// "Mar" is also a Tuesday in three languages, and so is 3-10 2026 if it's read month first.
expect parse("Mar 3-10, 2026") is none

test "two letters are a weekday unless both are capitals" {
  word = each("Mo", "Di", "We", "Th", "Fr", "Sa", "Sá", "Su")
  place = each("_ 03/04/2026", "03/04/2026 (_)", "_., 3. März 2026", "_ 25TH MARCH 2026", "46115 _")
  expect parse(place.replace("_", unicode.upper(word))) is none
  expect parse(place.replace("_", word))?.weekdays.is_empty() == false
  expect parse(place.replace("_", unicode.lower(word))) == parse(place.replace("_", word))
}

test "capitals change no other word" {
  text = each("FRI 03/04/2026", "2026 MARCH 25TH", "LE 1ER AOÛT 2026", "3 DE MAYO DE 2026")
  expect parse(text) is not none and parse(text) == parse(unicode.lower(text))
}

test "a slash, a dash and two digits are a date exactly when they're a real one day first" {
  lengths = [31, 28, 31, 30, 31, 30, 31, 31, 30, 31, 30, 31]
  (before, dash, after) = each(("", "-", ""), ("Tue-", "–", ""), ("(", " - ", ") Tue"))
  for first in 0..=32 {
    for second in 0..=32 {
      is_real = 1 <= second <= 12 and 1 <= first <= lengths[second - 1]
      start = "{before}{first}/{second}"
      expect parse("{start}{dash}26{after}")
        == if is_real { parse("{start}/26{after}") } else { none }
      expect parse("{start}{dash}2026{after}") is not none
    }
  }
}

expect parse("29/2-00") is not none and parse("3-24-26") is not none and parse("2026/03-04") is none
