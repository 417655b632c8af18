fn guessed(text: Str) -> Settings { settings_for(sheet.read(text)) }

test "the office and the dates are found, and ids and amounts are left out" {
  text = "Id,Website,Sales office,When,Total\n46001,a.example,Leeds,3/4/26,12\n46002,b.example,York,46115,45000.5"
  expect guessed(text) == Settings { offices: :named_in(2), date_columns: [3] }
}

test "bare numbers are dates only under a heading that says so" {
  expect guessed("Invoice,Due date,Amount due\n46115,46115,120").date_columns == [1]
}

test "a first row that has a date isn't headings" {
  expect guessed("Leeds,3/4/26\nYork,5/4/26") == Settings { has_headings: false, date_columns: [1] }
}

test "a column that has been through the page is found again" {
  expect guessed("When\n[rejected] soon\n[open] 46115\n2026-04-03").date_columns == [0]
}

test "two days or a near miss still counts as a date, though it's rejected" {
  text = each("03/04/2026 (FR)", "3/24-26", "Mar 10/11, 2026", "March 10.11", "Apr 11-10")
  expect guessed("Lyon\t{text}") == Settings { has_headings: false, date_columns: [1] }
}

test "a range or an amount doesn't count as a date" {
  expect guessed("Lyon\t{each("March 24-26", "10-12/03", "(46115)")}") == Settings {}
}
