import time { Date }
import ./clues { Years }
import ./hints { Hint }
import ./settings { DateAnswer, FormatAnswer }
import ./small_sheets { findings_for, hinted, in_2026, plain, run }

// An office's dates are evidence for each other.

test "an impossible month settles its own office, and no other" {
  expect run("03/04/2026 | York= 03/04/2026 | leeds = 13/04/2026")
    == "2026-04-03 | York= [open] 03/04/2026 | leeds = 2026-04-13"
}

test "a weekday settles its office" {
  expect run("05/06/2026 | Wed 03/04/2026") == "2026-05-06 | 2026-03-04"
}

test "a sheet is one office only if the user says so" {
  expect run("13/04/2026 | York= 03/04/2026", settings: Settings { ..plain, offices: :unknown })
    == "2026-04-13 | York= [open] 03/04/2026"
  expect run("13/04/2026 | York= 03/04/2026", settings: Settings { ..plain, offices: :just_one })
    == "2026-04-13 | York= 2026-04-03"
}

test "dates in other families, and impossible ones, are no evidence" {
  neighbor = each("13 April 2026", "2026-04-13", "31/04/2026", "Tue 13/04/2026")
  expect run("03/04/2026 | {neighbor}").starts_with("[open] 03/04/2026")
}

test "31 April is rejected in a day-first office, and isn't read as 2031" {
  wide = Settings { ..plain, years: Years { first: 2000, last: 2040 } }
  expect run("13/04/2026 | 31/04/26", settings: wide) == "2026-04-13 | [rejected] 31/04/26"
}

test "without the years, a mistake can't choose a century or where days are counted from" {
  // 13 April was a Tuesday in 1926, and 46115 is after 1 May 2026 only if it's counted from 1904.
  expect run("Tue Apr 13 26") == "[open] Tue Apr 13 26"
  expect run("May 13 26; 1 May 2026", settings: hinted) == "[open] May 13 26; 2026-05-01"
  expect run("1 May 2026; 46115", settings: hinted) == "2026-05-01; [open] 46115"
}

test "empty cells and other columns are left alone" {
  expect run("n/a; ; 13/04/2026") == "n/a; ; 13/04/2026"
}

// Clues may disagree.

test "a majority doesn't outvote one contradiction" {
  expect run("13/04/2026 | 14/04/2026 | 04/15/2026 | 03/04/2026")
    == "2026-04-13 | 2026-04-14 | 2026-04-15 | [open] 03/04/2026"
}

test "a clue that contradicts its office doesn't settle even its own date" {
  text = "13/04/2026 | Wed 03/04/2026"
  expect run(text) == "2026-04-13 | [open] Wed 03/04/2026"
  expect run(text, settings: Settings { ..plain, mixed_offices: ["Leeds"] })
    == "2026-04-13 | 2026-03-04"
}

// Hints compare the dates in a row.

test "a hint settles its office" {
  text = "09/02/2026; 03/03/2026 | 01/02/2026"
  expect run(text, settings: hinted) == "2026-02-09; 2026-03-03 | 2026-02-01"
  expect run(text) == "[open] 09/02/2026; 2026-03-03 | [open] 01/02/2026"
}

test "hints reach across an empty cell" {
  chain = [Hint { earlier: 1, later: 2 }, Hint { earlier: 2, later: 3 }]
  expect run("1 April 2026; ; 03/04/2026", settings: Settings {
    ..plain,
    date_columns: [1, 2, 3],
    hints: chain,
  }) == "2026-04-01; ; 2026-04-03"
}

test "in an office that mixes formats, a hint doesn't take one row to be in one format" {
  mixed = Settings { ..hinted, mixed_offices: ["Leeds"] }
  expect run("05/03/2026; 04/06/2026", settings: mixed) == "[open] 05/03/2026; [open] 04/06/2026"
}

// The first hint holds only if the row is day first, and the second only if it's month first.
test "a row whose hints can't both be kept is no evidence, whichever was given first" {
  var chain: List<Hint> = [Hint { earlier: 1, later: 2 }, Hint { earlier: 2, later: 3 }]
  if each(false, true) { chain.reverse() }
  settings = Settings { ..plain, date_columns: [1, 2, 3], hints: chain }
  expect run("05/03/2026; 04/06/2026; 09/05/2026 | 01/02/2026", settings: settings)
    == "[open] 05/03/2026; [open] 04/06/2026; [open] 09/05/2026 | [open] 01/02/2026"
}

test "the order of the hints doesn't matter to a row that keeps them only in mixed formats" {
  text = "1 April 2026; 03/05/2026; 1 May 2026; 06/04/2026 | 13/04/2026; ; 01/02/2026"
  given = [(1, 2), (3, 4), (2, 4)].map(((earlier, later)) => Hint { earlier, later })
  settings = Settings { ..plain, date_columns: [1, 2, 3, 4], hints: given }
  expect run(text, settings: settings)
    == run(text, settings: Settings { ..settings, hints: given.reversed() })
}

// The user's answers and picks meet the evidence.

test "evidence that comes later doesn't overrule an answer" {
  answered = Settings {
    ..hinted,
    formats: [FormatAnswer { office: "Leeds", format: :month_first }],
  }

  expect run("09/02/2026; 3 March 2026 | 01/02/2026", settings: answered)
    == "[open] 09/02/2026; 2026-03-03 | 2026-01-02"
}

test "correcting a date withdraws its evidence, and confirming it doesn't" {
  (month, neighbor) = each((4, "2026-04-03"), (5, "[open] 03/04/2026"))
  answer = DateAnswer {
    place: Place { row: 0, column: 1 },
    date: Date { year: 2026, month, day: 13 },
  }

  expect run("13/04/2026 | 03/04/2026", settings: Settings { ..plain, dates: [answer] })
    == "{answer.date} | {neighbor}"
}

test "a date that has been corrected no longer settles its row" {
  answer = DateAnswer {
    place: Place { row: 0, column: 1 },
    date: Date { year: 2026, month: 3, day: 1 },
  }

  expect run("1 April 2026; 03/04/2026", settings: Settings { ..hinted, dates: [answer] })
    == "2026-03-01; [open] 03/04/2026"
}

test "choosing a reading that a hint struck withdraws what the hint said of its row" {
  answer = DateAnswer {
    place: Place { row: 0, column: 1 },
    date: Date { year: 2026, month: 5, day: 3 },
  }

  expect run("05/03/2026; 04/06/2026 | 01/02/2026", settings: Settings {
    ..hinted,
    dates: [answer],
  }) == "2026-05-03; [open] 04/06/2026 | [open] 01/02/2026"
}

// A marked date can show a dispute, but rules nothing out.

test "a marked date still contradicts its office" {
  expect run("13/04/2026 | [open] 04/13/2026 | 03/04/2026")
    == "2026-04-13 | [open] 04/13/2026 | [open] 03/04/2026"
}

test "a marked date settles no new row" {
  left = "2026-02-25 | 2026-02-26 | [open] Wed 03/04/2026 | [open] 05/06/2026"
  expect run("25/02/2026 | 26/02/2026 | Wed 03/04/2026 | 05/06/2026") == left
  expect run("{left} | 07/08/2026") == "{left} | [open] 07/08/2026"
}

test "unmarked dates are evidence beside marked ones, unless those disagree" {
  start = "25/02/2026 | [open] 05/06/2026 | 07/08/2026"
  expect run(start) == "2026-02-25 | [open] 05/06/2026 | 2026-08-07"
  expect run("{start} | [open] Wed 03/04/2026")
    == "2026-02-25 | [open] 05/06/2026 | [open] 07/08/2026 | [open] Wed 03/04/2026"
}

// A time may follow a date.

test "a weekday after the time is checked, and is evidence" {
  date = each("25/02/2026", "2026-02-25")
  expect run("{date} 10:00 Mon") == "[rejected] {date} 10:00 Mon"
  expect run("{date} 10:00 Wed") == "2026-02-25 10:00"
  expect run("03/04/2026 9:00 AM Wed | 05/06/2026") == "2026-03-04 9:00 AM | 2026-05-06"
}

test "a date that's followed by anything but a time is rejected, and is no evidence" {
  date = each("25/02/2026", "2026-02-25")
  rest = each("10:00 - 27.02.2026", "25:99", "24:00", "10:00 or later", "10:00 March")
  expect run("{date} {rest} | 03/04/2026") == "[rejected] {date} {rest} | [open] 03/04/2026"
}

test "a number after the time doesn't complete the date" {
  expect run("25/02 10:00 - 2030") == "[rejected] 25/02 10:00 - 2030"
}

test "p. m. leaves as it came, on a second run too, unless its time isn't on the clock" {
  expect run("{each("25/02/2026", "2026-02-25")} 2:30 p. m.") == "2026-02-25 2:30 p. m."
  expect run("25/02/2026 2:30 p. m. (mié)") == "2026-02-25 2:30 p. m."
  expect run("25/02/2026 14:30 p. m.") == "[rejected] 25/02/2026 14:30 p. m."
}

// Some text only looks like a date.

test "what may be a range of days is rejected, and is no evidence" {
  expect run("Reno= 3/24-26 | Reno= 05/06/2026 | Oslo= 24/3-26", settings: in_2026)
    == "Reno= [rejected] 3/24-26 | Reno= [open] 05/06/2026 | Oslo= 2026-03-24"
}

test "two days of March are rejected, and are no evidence" {
  days = each("Mar 10/11, 2026", "Mar 10/11 2026", "Mar 10, 11, 2026", "Mar 2/3, 2026")
  expect run("Reno= {days} | Reno= 03/04/2026")
    == "Reno= [rejected] {days} | Reno= [open] 03/04/2026"
}

test "Mar is a Tuesday before three numbers that are joined up" {
  tuesday = each("mar 10/11/2026", "mar. 10.11.2026", "Tue 10/11, 2026")
  expect run("Reno= {tuesday} | Reno= 03/04/2026") == "Reno= 2026-11-10 | Reno= 2026-04-03"
}

test "the second of two days isn't taken for a year" {
  wide = Settings { ..plain, years: Years { first: 2000, last: 2027 } }
  for days in ["March 10/11", "Apr 10/11", "mar. 24/02"] {
    expect run(days, settings: wide) == "[rejected] {days}"
  }

  for date in ["Mar 10, 26", "Mar/10/26", "Mar-10-26", "Mar 10/2026"] {
    expect run(date, settings: wide) == "2026-03-10"
  }
}

// A table starts out in one of the two forms.

test "a table that left with month names keeps them, until a form is chosen" {
  named = "04 Mar 2026; 25 Feb 2026 14:30:00Z | [open] 2026-03-04; [rejected] soon | n/a"
  expect run(named, form: each(none, Form.month_names)) == named
  expect run(named, form: :iso)
    == "2026-03-04; 2026-02-25 14:30:00Z | [open] 2026-03-04; [rejected] soon | n/a"
}

test "one date that couldn't have left with month names brings back the default form" {
  other = each(
    "4 March 2026",
    "4 Mar 2026",
    "04 MAR 2026",
    "04 Mar 2026 ",
    "04 Mar 2026T10:00",
    "2026-03-04",
    "14/03/2026",
    "31 Apr 2026",
    "soon",
  )
  expect run("25 Feb 2026 | {other}").starts_with("2026-02-25 | ")
}

test "a sheet with no converted date has the default form" {
  expect findings_for(each("[open] 04 Mar 2026; n/a", "; ")).form == :iso
}

test "only the date columns say whether a table left with month names" {
  text = "25 Feb 2026; 2026-01-02"
  expect run(text, settings: Settings { ..plain, date_columns: [1] }) == text
}

test "dates with month names can be suspect beside typed ones, and leave marked" {
  named = "04 Mar 2026 | 04 May 2026 | 04 Jun 2026 | 04 Oct 2026 | 05 Jan 2026"
  expect run("25/02/2026 | {named}", form: :month_names)
    == "25 Feb 2026 | [open] {named.replace("| ", "| [open] ")}"
}
