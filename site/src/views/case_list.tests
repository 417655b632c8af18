import test_tabs { BrowserTab, css }
import ../helpers { open_one_office, dates, open_sample, open_sheet, tally }

with test_tabs

fn whys(tab: BrowserTab) -> List<Text> { tab.texts(css("#cases td:nth-child(6)")) }

test "each open or rejected date is listed, with its place and its reason" {
  tab = open_sheet(
    "Office,Due\nLeeds,1 May 2026\nLeeds,03/04/2026\nYork,31/04/2026\nYork,soon\nYork,Mon 3 April 2026\nYork,13/13/2026\nYork,[open] 13/04/2026"
  )
  expect tab.texts(css("#cases tbody tr:first-child td"))[..5]
    == ["3", "Leeds", "Due", "03/04/2026", "open"]
  expect whys(tab) == [
    "It can be read in 2 ways",
    "April 2026 has only 30 days",
    "This can't be read as a date",
    "3 Apr 2026 is a Friday",
    "There is no month 13",
    "An earlier run left it for you to choose",
  ]
}

test "choosing a date converts that date alone, even on a double click" {
  tab = open_sample()
  tab.double_click("3 Feb 2026 for row 6, Ordered")
  expect dates(tab)[8..10] == ["2026-02-03", "[open] 02/06/26"]
  expect tally(tab) == "41 settled, 1 chosen, 9 open, 2 rejected"
  tab.click("2 Mar 2026 for row 6, Ordered")
  expect dates(tab)[8] == "2026-03-02"
}

test "a converted date that goes against a hint or the years is listed as odd" {
  tab = open_sheet(
    "Ordered,Shipped\n2 May 2026,1 May 2026\n1 May 2026,1 May 2026\n1 May 2026,2 May 2062"
  )
  expect tab.is_visible("Every date is converted, and no case is open.")
  tab.type("Add a hint", "Ordered before Shipped")
  tab.type("First year", "2026")
  tab.type("Last year", "2026")
  tab.click("Set the years")
  expect whys(tab) == ["It's before the Ordered date", "2062 is outside the sheet's years"]
}

test "an office whose clues disagree says so" {
  tab = open_one_office("Due\n13/04/2026\n04/13/2026\n03/04/2026")
  expect whys(tab) == ["The office's clues disagree"]
  expect tab.is_visible("No one format fits all of its dates.")
}
