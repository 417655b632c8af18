import test_tabs { BrowserTab, css }
import ../helpers { dates, open_one_office, open_sample, open_sheet, set_years }
import ../rules/small_sheets { pasted }

with test_tabs

fn reasons(tab: BrowserTab, stage: Str) -> List<Text> {
  tab.click(css("[role=tab] span", text: stage))
  tab.texts(css(".report article p"))
}

test "each stage counts the dates that it settled" {
  tab = open_sample()
  expect tab.texts(css("[role=tab] small"))
    == ["5 settled", "8 settled", "12 settled", "9 settled", "7 settled", "0 settled"]
  expect tab.texts(css(".report li")) == [
    "03/02/2026 → 3 Feb 2026",
    "06/02/2026 → 6 Feb 2026",
    "25/02/2026 → 25 Feb 2026",
    "and 5 more",
  ]
  _ = reasons(tab, "Years")
  expect tab.texts(css(".report h3 small"))
    == ["10 dates settled", "1 date settled", "1 date settled"]
}

test "each stage names the row that ruled a format out" {
  tab = open_sample()

  // London has two impossible months, and the hint goes against month first in row 12.
  expect reasons(tab, "Impossible months") == [
    "Not month first. Row 7 has 25/02/2026, and there is no month 25. 3 rows say so",
    "Not month first. Row 3 has 26/01/09, and there is no month 26. 3 rows say so",
  ]
  expect reasons(tab, "Years")[1]
    == "Not counted from 1904. Row 8 has 46058, and 2030 is outside the sheet's years. 3 rows say so"
  expect reasons(tab, "Weekdays")
    == ["Not day first. Row 9 has Wed 3/4/26, and 3 Apr 2026 is a Friday. 2 rows say so"]
  expect reasons(tab, "Hints") == [
    "Not month first. Row 10 has 09.02.2026, and 2 Sep 2026 would be after the Shipped date. Only this row says so",
  ]
}

test "a day that no month has settles which side of a month's name the year is on" {
  tab = open_sheet(pasted("Office= Date | Osaka= 99-Mar-04 | Osaka= 01-Feb-03 | 01-Feb-03"))
  set_years(tab, "1999", "2004")
  expect dates(tab) == ["1999-03-04", "2001-02-03", "[open] 01-Feb-03"]
  expect reasons(tab, "Impossible months")
    == ["Not day first. Row 2 has 99-Mar-04, and no month has a day 99. Only this row says so"]
}

test "a year in full shows where a short one goes, though that still needs the years" {
  tab = open_sheet(pasted("Office= Date | 25/02/2026 | 26/12/25"))
  set_years(tab, "2025", "2026")
  expect dates(tab) == ["2026-02-25", "2025-12-26"]
  expect reasons(tab, "As written") == [
    "Not year first. Row 2 has 25/02/2026, and its year is at the other end. Only this row says so",
  ]

  set_years(tab, "", "")
  expect dates(tab) == ["2026-02-25", "[open] 26/12/25"]
  expect tab.texts(css("#cases td:nth-child(6)")) == ["It needs the sheet's years"]
}

test "a stage says when it has nothing to go on, or can't use what it has" {
  tab = open_one_office("Due\n13/04/2026\n04/13/2026")
  expect tab.texts(css(".report .badge.danger"))
    == ["Disputed, so not used", "Disputed, so not used"]
  expect reasons(tab, "Hints") == [] and tab.is_visible("You haven't given any hints.")
}

test "FR gets its cell rejected, and Fr settles its office" {
  start = "Office\tDate\nLyon\t"
  expect dates(open_sheet("{start}03/04/2026 (FR)\nLyon\t05/06/2026"))
    == ["[rejected] 03/04/2026 (FR)", "[open] 05/06/2026"]
  expect dates(open_sheet("{start}Fr 03.04.2026\nLyon\t05/06/2026")) == ["2026-04-03", "2026-06-05"]
}
