import test_tabs { BrowserTab, css }
import ../helpers { copied, dates, open_one_office, open_sample, open_sheet, set_years, tally }

with test_tabs

fn whys(tab: BrowserTab) -> List<Text> { tab.texts(css("#cases td:nth-child(6)")) }

test "each open or rejected date is listed, with its place and its reason" {
  tab = open_sheet(
    "Office,Due\nLeeds,1 May 2026\nLeeds,03/04/2026\nYork,31/04/2026\nYork,soon\nYork,Mon 3 April 2026\nYork,13/13/2026\nYork,[open] 13/04/2026"
  )
  expect tab.texts(css("#cases tbody tr:first-child td"))[..5]
    == ["3", "Leeds", "Due", "03/04/2026", "open"]
  expect whys(tab) == [
    "It can be read in 2 ways",
    "April 2026 has only 30 days",
    "This can't be read as a date",
    "3 Apr 2026 is a Friday",
    "There is no month 13",
    "An earlier run left it for you to choose",
  ]
}

test "choosing a date converts that date alone, even on a double click" {
  tab = open_sample()
  tab.double_click("3 Feb 2026 for row 6, Ordered")
  expect dates(tab)[8..10] == ["2026-02-03", "[open] 02/06/26"]
  expect tally(tab) == "41 settled, 1 chosen, 9 open, 2 rejected"
  tab.click("2 Mar 2026 for row 6, Ordered")
  expect dates(tab)[8] == "2026-03-02"
}

test "a converted date that goes against a hint or the years is listed as odd" {
  tab = open_sheet(
    "Ordered,Shipped\n2 May 2026,1 May 2026\n1 May 2026,1 May 2026\n1 May 2026,2 May 2062"
  )
  expect tab.is_visible("Every date is converted, and no case is open.")
  tab.type("Add a hint", "Ordered before Shipped")
  set_years(tab, "2026", "2026")
  expect whys(tab) == ["It's before the Ordered date", "2062 is outside the sheet's years"]
}

test "an office whose clues disagree says so" {
  tab = open_one_office("Due\n13/04/2026\n04/13/2026\n03/04/2026")
  expect whys(tab) == ["The office's clues disagree"]
  expect tab.is_visible("No one format fits all of its dates.")
}

test "a hint that overrules an answer makes its dates odd, whichever came first" {
  tab = open_sheet(
    "Office\tOrdered\tShipped\n\t05/03/2026\t02/04/2026\n\t01/02/2026\t01/03/2026\n\t25/03/2026\t26/03/2026"
  )
  is_hint_first = each(false, true)
  if is_hint_first { tab.type("Add a hint", "Ordered before Shipped") }
  tab.click(css(".choice[data-format=month_first]"))
  if not is_hint_first { tab.type("Add a hint", "Ordered before Shipped") }
  expect dates(tab)
    == ["2026-03-05", "2026-04-02", "2026-01-02", "2026-01-03", "2026-03-25", "2026-03-26"]

  ordered =
    "Your answer of month first would give 3 May 2026. But that would be after the Shipped date"
  shipped =
    "Your answer of month first would give 4 Feb 2026. But that would be before the Ordered date"
  expect whys(tab) == [ordered, shipped] and tab.texts(css("#cases .badge")) == ["odd", "odd"]
  expect copied(tab, what: "the open cases").lines()[1..] == [
    "2\tOrdered\tNo office\t“05/03/2026”\todd\t{ordered}\t2026-03-05 or 2026-05-03",
    "2\tShipped\tNo office\t“02/04/2026”\todd\t{shipped}\t2026-04-02 or 2026-02-04",
  ]

  tab.click("3 May 2026 for row 2, Ordered")
  expect dates(tab)[0] == "2026-05-03" and whys(tab)[0] == "You chose this date"
}
