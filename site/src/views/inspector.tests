import test_tabs { css }
import ../helpers { open_one_office, dates, open_sheet }

with test_tabs

test "a date shows what became of each reading, and the user can overrule that" {
  tab = open_one_office("Due\n13/04/2026\n03/04/2026")
  tab.click("2026-04-03")
  expect tab.is_visible("Settled as Friday 3 Apr 2026.")
  expect tab.texts(css("dialog li b")) == ["3 Apr 2026", "4 Mar 2026"]
  expect tab.texts(css("dialog li small"))
    == ["Nothing rules this out", "The office's other dates aren't month first"]
  tab.click("Choose 4 Mar 2026")
  tab.click("Close")
  expect dates(tab) == ["2026-04-13", "2026-03-04"]

  tab.click("2026-03-04")
  tab.click(css("dialog .link"))
  tab.press("escape")
  expect dates(tab) == ["2026-04-13", "2026-04-03"]
}

test "a rejected date can be mended" {
  tab = open_sheet("Due\n31/04/2026")
  tab.click("Look into row 2, Due")
  expect tab.is_disabled("Use this date")
  tab.type("Or give the right date", "2026-04-30")
  tab.click("Use 30 Apr 2026")
  tab.click("Close")
  expect dates(tab) == ["2026-04-30"]
}

test "a date that's typed and abandoned is used nowhere" {
  tab = open_sheet("Due\n31/04/2026\n31/06/2026")
  tab.click("Look into row 2, Due")
  tab.type("Or give the right date", "2026-04-30")
  tab.click("Close")
  tab.click("Look into row 3, Due")
  expect tab.value("Or give the right date") == ""
  tab.click("Close")
  expect dates(tab) == ["[rejected] 31/04/2026", "[rejected] 31/06/2026"]
}

test "a likely slip is explained, and each objection is given once" {
  tab = open_sheet("Due\n31/04/26")
  tab.type("First year", "2000")
  tab.type("Last year", "2040")
  tab.click("Set the years")
  tab.click("[open] 31/04/26")
  expect tab.is_visible("Open. It may be a slip, since April 2026 has only 30 days.")
  expect tab.texts(css("dialog li small")) == [
    "April 2026 has only 30 days", "Nothing rules this out", "1931 is outside the sheet's years",
    "1926 is outside the sheet's years", "There is no month 31",
  ]
}
