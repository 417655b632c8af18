test "each month has its three English letters" {
  dates = List.filled_by(12, i => Date { year: 2026, month: i + 1, day: i + 1 })
  expect dates.map(date => Form.month_names.write(date)) == [
    "01 Jan 2026", "02 Feb 2026", "03 Mar 2026", "04 Apr 2026", "05 May 2026", "06 Jun 2026",
    "07 Jul 2026", "08 Aug 2026", "09 Sep 2026", "10 Oct 2026", "11 Nov 2026", "12 Dec 2026",
  ]
}

test "a form's example is 4 March in that form" (form: Form) {
  expect form.write(Date { year: 2026, month: 3, day: 4 }) == form.example
}

test "a date reads back in its own form, and not in the other" (
  date: SheetDate,
  form: Form,
  other: Form,
) {
  expect other.read(form.write(date)) == if other == form { some(date) } else { none }
}

test "a month name is read only as it would be written" {
  text = each(
    "4 Mar 2026",
    " 4 Mar 2026",
    "+4 Mar 2026",
    "04 MAR 2026",
    "04 Mrz 2026",
    "04-Mar-2026",
    "04 March 26",
    "04 Mar 0026",
    "31 Apr 2026",
    "00 Mar 2026",
  )
  expect Form.month_names.read(text) is none
}
