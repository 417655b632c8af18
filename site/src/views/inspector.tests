import test_tabs { css }
import ../helpers { dates, open_in_2026, open_one_office, open_sheet, set_years, tally }
import ../rules/small_sheets { pasted }

with test_tabs

test "a date shows what became of each reading, and the user can overrule that" {
  tab = open_one_office("Due\n13/04/2026\n03/04/2026")
  tab.click("2026-04-03")
  expect tab.is_visible("Settled as Friday 3 Apr 2026.")
  expect tab.texts(css("dialog li b")) == ["3 Apr 2026", "4 Mar 2026"]
  expect tab.texts(css("dialog li small"))
    == ["Nothing rules this out", "The office's other dates aren't month first"]
  tab.click("Choose 4 Mar 2026")
  tab.click("Close")
  expect dates(tab) == ["2026-04-13", "2026-03-04"]

  tab.click("2026-03-04")
  tab.click(css("dialog .link"))
  tab.press("escape")
  expect dates(tab) == ["2026-04-13", "2026-04-03"]
}

test "a rejected date can be mended" {
  tab = open_sheet("Due\n31/04/2026")
  tab.click("Look into row 2, Due")
  expect tab.is_disabled("Use this date")
  tab.type("Or give the right date", "2026-04-30")
  tab.click("Use 30 Apr 2026")
  tab.click("Close")
  expect dates(tab) == ["2026-04-30"]
}

test "mending a date doesn't move its afternoon to the morning" {
  tab = open_sheet("Due\n25/02/2026\n25/02/2026 PM 2:30\n31/02/2026 2:30 PM")
  for row in 3..=4 {
    tab.click("Look into row {row}, Due")
    tab.type("Or give the right date", "2026-02-25")
    tab.click("Use 25 Feb 2026")
    tab.click("Close")
  }

  expect dates(tab) == ["2026-02-25", "2026-02-25", "2026-02-25 2:30 PM"]
}

test "a date that's typed and abandoned is used nowhere" {
  tab = open_sheet("Due\n31/04/2026\n31/06/2026")
  tab.click("Look into row 2, Due")
  tab.type("Or give the right date", "2026-04-30")
  tab.click("Close")
  tab.click("Look into row 3, Due")
  expect tab.value("Or give the right date") == ""
  tab.click("Close")
  expect dates(tab) == ["[rejected] 31/04/2026", "[rejected] 31/06/2026"]
}

test "a likely slip is explained, and each objection is given once" {
  tab = open_sheet("Due\n31/04/26")
  set_years(tab, "2000", "2040")
  tab.click("[open] 31/04/26")
  expect tab.is_visible("Open. It may be a slip, since April 2026 has only 30 days.")
  expect tab.texts(css("dialog li small")) == [
    "April 2026 has only 30 days", "Nothing rules this out", "1931 is outside the sheet's years",
    "1926 is outside the sheet's years", "There is no month 31",
  ]
}

test "a batch that isn't suspect can be answered from any of its dates" {
  rows = "Wednesday, March 4, 2026 | Friday, March 4, 2026 | 04-May-26 | 46085"
  rejected = "[rejected] Friday, March 4, 2026"
  tab = open_in_2026(pasted("Office= Date | {rows}"))
  tab.click(css("#table tr:first-child .date"))
  expect tab.is_visible("This answers for the whole batch: Leeds, dates with month names in Date.")
  tab.click("Swapped")
  expect tab.is_visible("Its day and month were swapped back, to Friday 3 Apr 2026.")
  expect tab.texts(css("dialog li b")) == ["3 Apr 2026", "4 Mar 2026"]
  expect tab.texts(css("dialog li small"))
    == ["Nothing rules this out", "You said that its day and month were swapped"]
  tab.click("Close")
  expect dates(tab) == ["2026-04-03", rejected, "2026-04-05", "2026-03-04"]
  expect tally(tab) == "1 settled, 2 chosen, 0 open, 1 rejected"

  // A repaired date raises no question about its format.
  expect tab.count(css(".choice[data-format]")) == 0

  tab.click(rejected)
  expect tab.texts(css(".batch [aria-pressed=true]")) == ["Swapped"]
  tab.click("Take back this answer")
  tab.click("Close")
  expect dates(tab) == ["2026-03-04", rejected, "2026-05-04", "2026-03-04"]
}

test "a typed date has no batch to answer for" {
  (text, count) = each(("25/02/2026", 0), ("2026/02/25", 1))
  tab = open_sheet("Due\n{text}")
  tab.click("2026-02-25")
  expect tab.count(css("dialog .batch")) == count
}
