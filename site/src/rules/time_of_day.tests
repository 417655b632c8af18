import ./names

fn date_and_time(text: Str) -> (Text, Text) {
  parts = split(text)
  (parts.date_text(), parts.clock)
}

expect date_and_time("3/4/26 2:30 PM") == ("3/4/26", " 2:30 PM")
expect date_and_time("2026-04-03T14:30:00+02:00") == ("2026-04-03", "T14:30:00+02:00")
expect date_and_time("46115.75") == ("46115", " 18:00:00")
expect date_and_time("46115.0000116") == ("46115", " 00:00:01")
expect date_and_time("46115,00") == ("46115", "")
expect date_and_time("46115.9999999") == ("46115", " 23:59:59")
expect date_and_time("03.04.2026") == ("03.04.2026", "")
expect date_and_time("14:30") == ("14:30", "")
expect date_and_time("due: 3/4/26") == ("due: 3/4/26", "")
expect date_and_time("3/4/26 2:30 PM (Fri)") == ("3/4/26 (Fri)", " 2:30 PM")

expect split("Feb 25, 9 - 5:30 Wed")
  == Parts { before: "Feb 25, 9 -", clock: " 5:30", weekday: "Wed" }

test "a time is split off whole, in each of its usual forms" {
  time = each(
    " 9:05",
    "T09:05",
    " 23:59:59",
    "T00:00:00.000Z",
    " 12:00am",
    " 2:30 p.m.",
    " 2:30 p. m.",
    " 10:00-11:00",
    " 14:30 Uhr",
    " 14:30h",
    " 2:30:15 PM EST",
    " 14:30 GMT+1",
    " 14:30 UTC-3:30",
    " 14:30:00 +0545",
    " 14:30:00-08",
    "T14:30+14:00",
  )
  expect date_and_time("3/4/26{time}") == ("3/4/26", time)
}

test "nothing else may follow a date" {
  text = each(
    " 24:00",
    " 25:99",
    " 1:xx",
    " 10:0",
    " 10:000",
    " 100:00",
    "10:00",
    "-10:00",
    " 10:00 ",
    " 10:00:",
    " 10:00:60",
    " 10:00.5",
    " 10:00:00.",
    " 13:00 AM",
    " 10:00 AM PM",
    " 10:00 a.",
    " 10:00 a. m",
    " 10:00 a. m.x",
    " 10:00 NPT",
    " 10:00 Mon",
    " 10:00 canceled",
    " 10:00 estimated",
    " 10:00 - 27.02.2026",
    " 10:00-12-02-2026",
    " 10:00 -2026",
    " 10:00 +15:00",
    " 10:00 +01:60",
    " 10:00 +1",
    " 9:00-5:00",
  )
  expect not is_suffix(text)
}

test "a time is accepted exactly when it's on the clock" {
  for first in 0..100 {
    for second in 0..100 {
      expect is_suffix(" {first}:{second.zero_pad(2)}") == (first < 24 and second < 60)
      expect is_suffix(" {first}:{second.zero_pad(2)} PM") == (first <= 12 and second < 60)
      expect is_suffix("T07:{first.zero_pad(2)}:{second.zero_pad(2)}")
        == (first < 60 and second < 60)
    }
  }
}

test "no word of a time could be a weekday or a month" {
  for word in twelve_hour_words.list() + any_hour_words.list() + zones.list() {
    expect names.weekdays_called(word).is_empty() and names.months_called(word).is_empty()
  }
}

test "a. m. and p. m. are accepted just where AM and PM are" {
  clock = each(" 2:30", " 2:30 ", "T12:00:15.5 ", " 0:00 ", " 13:00 ", " 2:30  ", " 2:30 CET ")
  rest = each("", " CET", " GMT+1", "+01:00", " Uhr", " PM", "CET", " ")
  for word in ["a. m.", "p. m.", "P. M."] {
    expect is_suffix("{clock}{word}{rest}") == is_suffix("{clock}AM{rest}")
  }
}
