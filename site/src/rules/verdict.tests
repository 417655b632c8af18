import ./clues { Years }

const only_2026 = Years { first: 2026, last: 2026 }

// The verdict on a date that has no neighbors.
fn alone(text: Str, years: Years? = none, answer: Answer = Answer {}) -> Text {
  var lone = Entry(text)
  lone.set_answer(answer)
  clues.apply(edit lone, years)
  verdict = Verdict(lone)
  match verdict.outcome {
    :settled(date) | :chosen(date) => "{date} by {verdict.settled_at()?.name else "nothing"}"
    :open => "open: {verdict.choices().map(date => "{date}").join(" ")}"
    :rejected => "rejected"
  }
}

test "each clue can settle a date" {
  expect alone("3 April 2026") == "2026-04-03 by as_written"
  expect alone("04/04/2026") == "2026-04-04 by as_written"
  expect alone("13/04/2026") == "2026-04-13 by months"
  expect alone("12/31/2026") == "2026-12-31 by months"
  expect alone("13/04/26", years: only_2026) == "2026-04-13 by years"
  expect alone("46115", years: only_2026) == "2026-04-03 by years"
  expect alone("Wed 03/04/2026") == "2026-03-04 by weekdays"
}

test "a two-digit year waits for the sheet's years, and is settled by them" {
  text = each("13/04/26", "13-Apr-26", "Apr 13, 26", "Mon 13 Apr 26")
  expect alone(text).starts_with("open")
  expect alone(text, years: only_2026) == "2026-04-13 by years"
}

test "eight digits are read in either century" {
  year = each(1999, 2026)
  expect alone("1304{year}") == "{year}-04-13 by months"
  expect alone("{year}0413") == "{year}-04-13 by as_written"
}

test "two readings stay open" {
  expect alone("12/04/2026") == "open: 2026-04-12 2026-12-04"
  expect alone("Apr 3, 26") == "open: 1926-04-03 2026-04-03"
  expect alone("46115") == "open: 2026-04-03 2030-04-04"

  // Both of these are Wednesdays.
  expect alone("Wed 01/07/2026") == "open: 2026-07-01 2026-01-07"
}

test "an impossible date is rejected" {
  text = each(
    "31/04/2026",
    "29 Feb 2026",
    "29 Feb 1900",
    "2026-02-30",
    "13/13/2026",
    "0/4/2026",
    "Mon 3 April 2026",
    "soon",
  )
  expect alone(text) == "rejected"
}

// 25 February 2026 is a Wednesday. "Do" is Thursday or Sunday, and "Di" is Tuesday or Sunday.
test "a date is rejected unless it falls on a day that its weekday could name" {
  (word, days) = each(("Do", "22 26"), ("Di", "22 24"), ("Th", "26"), ("Mi", "25"))
  day = each(22..=28)
  expected = if days.contains("{day}") { "2026-02-{day} by months" } else { "rejected" }
  expect alone(each("{word} {day}.02.2026", "{day}.02.2026 {word}")) == expected
}

test "a word that could be two weekdays doesn't choose between them" {
  expect alone("Do 05.03.2026") == "open: 2026-03-05 2026-05-03"
  expect alone("Do 02.04.2026") == "2026-04-02 by weekdays"
}

expect alone("29/02/2000") == "2000-02-29 by months"
expect alone("13/04/2019", years: only_2026) == "2019-04-13 by months"

test "a slip isn't mistaken for another format" {
  expect alone("31/04/26", years: Years { first: 2000, last: 2040 }) == "open: 2031-04-26"
  expect alone("31/04/26", years: only_2026) == "rejected"
}

test "an answer settles only what it decides" {
  day_first = Answer { format: :day_first }
  expect alone("03/04/2026", answer: day_first) == "2026-04-03 by answers"
  expect alone("03/04/26", answer: day_first) == "open: 1926-04-03 2026-04-03"
  expect alone("31/04/2026", answer: day_first) == "rejected"
  expect alone("31/04/2026", answer: Answer { date: Date.of(2026, 4, 30) })
    == "2026-04-30 by answers"
}

test "a range of days isn't converted" {
  expect alone(each("March 24-26", "10.–12.03."), years: Years { first: 2000, last: 2026 })
    == "rejected"
}

test "an amount isn't converted" {
  expect alone(each("(46115)", ".46115"), years: only_2026) == "rejected"
}
