const april_3 = Date { year: 2026, month: 4, day: 3 }

expect rewrite("3/4/26", :settled(april_3)) == "2026-04-03"
expect rewrite(" 3/4/26 2:30 PM ", :settled(april_3)) == "2026-04-03 2:30 PM"
expect rewrite("3/4/26", :open) == "[open] 3/4/26"
expect rewrite("2026-02-30", :rejected) == "[rejected] 2026-02-30"

test "only a choice takes a mark off" {
  expect rewrite("[open] 3/4/26 14:30", :settled(april_3)) == "[open] 3/4/26 14:30"
  expect rewrite("[open] 3/4/26 14:30", :rejected) == "[open] 3/4/26 14:30"
  expect rewrite("[open] 3/4/26 14:30", :chosen(april_3)) == "2026-04-03 14:30"
}

test "a choice keeps a time, and nothing else" {
  expect rewrite("3/4/26 10:00 Mon", :chosen(april_3)) == "2026-04-03 10:00"
  expect rewrite(each("3/4/26 25:99", "3/4/26 10:00 - 5/4/26"), :chosen(april_3)) == "2026-04-03"
}

test "a marked cell is still read, so that it can be answered later" {
  expect parse("3/4/26") is not none
  expect parse(each("[open] 3/4/26", "[rejected] 3/4/26 9:00")) == parse("3/4/26")
}

expect is_empty(" N/A ") and is_empty("\u{a0}") and not is_empty("soon")

test "only a cell that says it has no date is passed over" {
  expect is_empty(each("", "-", "–", "—", "n/a", "NA", "None", "NULL", "tbd"))
  expect not is_empty(each("?", "May", "tbd, May", "[open] ", "[rejected] n/a"))
}

test "a choice doesn't move an afternoon to the morning, or a time out of its zone" {
  expect rewrite("3/4/26 2:30\u{202f}PM", :chosen(april_3)) == "2026-04-03 2:30 PM"
  expect rewrite("3/4/26 2:30 p. m.", :chosen(april_3)) == "2026-04-03 2:30 p. m."
  expect rewrite("3/4/26 {each("2:30 p. m", "2:30p", "14:30 NPT")}", :chosen(april_3))
    == "2026-04-03"
}

expect parse("25/02/2026 10:00 ST") is none
expect parse("25/02/2026 10:00Th")?.weekdays == [4]

table Gap      | text: Str {
  nothing      | ""
  space        | " "
  two_spaces   | "  "
  hard_space   | "\u{a0}"
  narrow_space | "\u{202f}"
  comma        | ", "
}

table Ending   | text: Str {
  afternoon    | "PM"
  spanish      | "p. m."
  one_letter   | "p"
  german       | "Uhr"
  zone         | "CET"
  unknown_zone | "NPT"
  filler       | "ST"
  offset       | "+01:00"
  note         | "or later"
}

test "a time leaves whole, or else its cell isn't read and a choice replaces all of it" (
  endings: List<(Gap, Ending)>,
) {
  clock = " 2:30{endings.first_items(3).map(((gap, ending)) => "{gap.text}{ending.text}").join("")}"
  text = "3/4/26{clock}"
  whole = clock.replace("\u{a0}", " ").replace("\u{202f}", " ")
  expect rewrite(text, :chosen(april_3))
    == "2026-04-03{if parse(text) is none { "" } else { whole }}"
}

test "punctuation around a time doesn't make a day count an amount" {
  expect parse(each("46078, 10:00", "46078 - 10:00", "46078 10:00."))?.shape is :day_count(46078)
}

test "two capitals after a time are a zone, or else other text" {
  expect parse("3/4/26 10:00 PT") == parse("3/4/26") and parse("3/4/26 10:00 SA") is none
  expect rewrite("3/4/26 10:00 SA", :chosen(april_3)) == "2026-04-03"
}

test "a uniform date reads the same with a mark as without" (
  date: Date,
  endings: List<(Gap, Ending)>,
  form: Form,
) {
  start = SheetDate.of(date).map(it => form.write(it)) else "{date}"
  ending = endings.first_items(2).map(((gap, word)) => "{gap.text}{word.text}").join("")
  text = "{start}{each("", "T09:30:00.5Z", " 10:00-11:00", " 2:30{ending}")}"
  expect parse(text) == parse("[open] {text}")
}

test "with month names a time follows as it came, but for its T" {
  (text, named, iso) = each(
    ("3/4/26", "03 Apr 2026", "2026-04-03"),
    ("2026-04-03", "03 Apr 2026", "2026-04-03"),
    ("03 Apr 2026", "03 Apr 2026", "2026-04-03"),
    ("3/4/26 2:30 PM", "03 Apr 2026 2:30 PM", "2026-04-03 2:30 PM"),
    ("2026-04-03T14:30:00Z", "03 Apr 2026 14:30:00Z", "2026-04-03T14:30:00Z"),
    ("2026-04-03 14:30 GMT", "03 Apr 2026 14:30 GMT", "2026-04-03 14:30 GMT"),
    ("03 Apr 2026T14:30 CET", "03 Apr 2026 14:30 CET", "2026-04-03T14:30 CET"),
    ("46115.5", "03 Apr 2026 12:00:00", "2026-04-03 12:00:00"),
  )
  outcome = each(Outcome.settled(april_3), Outcome.chosen(april_3))
  expect rewrite(text, outcome, form: :month_names) == named and rewrite(text, outcome) == iso
}

test "a date that isn't converted keeps its text in either form" (form: Form) {
  text = each("3/4/26", "2026-04-03T09:30", "03 Apr 2026")
  expect rewrite(text, :open, form: form) == "[open] {text}"
  expect rewrite("[open] {text}", :open, form: form) == "[open] {text}"
  expect rewrite("31 Apr 2026", :rejected, form: form) == "[rejected] 31 Apr 2026"
}

const february_25 = Date { year: 2026, month: 2, day: 25 }

test "a mended cell loses a time that has other text before it" {
  text = each(
    "25/02/2026 PM 2:30",
    "PM 25/02/2026 2:30",
    "2026. 2. 25. 오후 2:30",
    "25/02/2026 9am - 5:30",
    "25/02/2026 EST 14:30",
  )
  expect parse(text) is none and rewrite(text, :chosen(february_25)) == "2026-02-25"
}

test "a mended cell keeps a time that follows an impossible date, a wrong weekday or no year" {
  expect rewrite("31/02/2026 2:30 PM", :chosen(february_25)) == "2026-02-25 2:30 PM"
  expect rewrite(each("Mon 25/02/2026 14:30", "25-Feb 14:30"), :chosen(february_25))
    == "2026-02-25 14:30"
}

// Each of these is no more than a date and its weekday.
const bare_dates = [
  "25/02/2026", "31/02/26", "99/99/9999", "25/02/202", "0001-01-01", "2026-02-30", "20260230",
  "46078", "30 February 2026", "Feb 30, 26", "25-Feb", "Feb 9", "the 32nd of MÄRZ", "25.02.",
  "Mon 25/02/2026", "25/02/2026 (Mon)", "lun. 23/02", "mar. 24/02", "25 Feb, Th", "Wednesday",
]

test "a mended cell keeps its time exactly when only a date and its weekday come before it" (
  note: Ending,
  gap: Gap,
  form: Form,
) {
  (mark, clock) = each(("", " 2:30"), ("[rejected] ", " 2:30 PM CET"))
  given = Date { year: 2031, month: 7, day: 19 }
  (outcome, alone) = (Outcome.chosen(given), form.write(given))

  // "ST" is passed over, as it is in "1ST".
  words = if note == :filler {
    ["오후", "下午", "SA", "before", "9am -", "Mon-Fri"]
  } else {
    [note.text; 6]
  }

  for date in bare_dates {
    for joiner in ["", ",", " -"] {
      expect rewrite("{mark}{date}{joiner}{clock}", outcome, form: form) == "{alone}{clock}"
    }

    for word in words {
      for start in ["{date} {gap.text}{word}", "{word} {gap.text}{date}"] {
        expect rewrite("{mark}{start}{clock}", outcome, form: form) == alone
      }
    }
  }
}

type Hour = Int where 0 <= it <= 23

test "a mended cell never keeps just the end of a range of hours" (start: Hour) {
  given = Date { year: 2031, month: 7, day: 19 }
  for date in bare_dates {
    for dash in [" -", "-", " –", " to"] {
      expect rewrite("{date} {start}{dash} 5:30", :chosen(given)) == "2031-07-19"
    }
  }
}

test "a year before a dash isn't taken for an hour, if the date that leaves is read from it" {
  date = Date { year: 2012, month: each(2, 3), day: each(2, 3) }
  expect rewrite("{date.day} {date.month} 12 - 5:30", :chosen(date)) == "{date} 5:30"
  expect rewrite("2 Mar 12 - 5:30", :chosen(Date { ..date, month: 2, day: 3 })) == "2012-02-03 5:30"
}
