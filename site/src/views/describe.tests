import test_tabs { BrowserTab, css, role }
import ../helpers { dates, open_sample, open_sheet, set_years, tally }
import ../rules/small_sheets { pasted }

with test_tabs

test "the office column decides whose evidence is shared" {
  tab = open_sheet("Who,Due\nAnn,13/04/2026\nBob,03/04/2026")
  expect dates(tab) == ["2026-04-13", "[open] 03/04/2026"]
  tab.click("Choose the column")
  expect tab.is_focused("Office column")
  tab.type("Office column", "Who")
  expect not tab.is_visible("Choose the column")
  expect dates(tab) == ["2026-04-13", "[open] 03/04/2026"]
  tab.type("Office column", "None: it's all one office")
  expect dates(tab) == ["2026-04-13", "2026-04-03"]
}

test "the office column is guessed in other languages, but not from Country" {
  (heading, column, second) = each(
    ("Büro", "0", "2026-04-03"),
    ("Filiale", "0", "2026-04-03"),
    ("Oficina", "0", "2026-04-03"),
    ("Branch", "0", "2026-04-03"),
    ("Country", "", "[open] 03.04.2026"),
  )
  tab = open_sheet(pasted("{heading}= Datum | Bonn= 25.02.2026 | Bonn= 03.04.2026"))
  expect tab.value("Office column") == column and dates(tab) == ["2026-02-25", second]
}

test "a column and a first row that were guessed wrong can be put right" {
  tab = open_sheet("soon\n46115")
  expect dates(tab) == [] and tab.has_text(css("main .alert"), "No dates have been found.")
  tab.click(role(:checkbox, "soon"))
  expect dates(tab) == ["[open] 46115"]
  tab.click("The first row has headings")
  expect dates(tab) == ["[rejected] soon", "[open] 46115"]
}

test "the years count only when both are given, in order, and set" {
  tab = open_sheet("Due\n13/04/26")
  set_years(tab, "2020", each("", "2019"))
  expect tab.is_visible("Give both years with the earlier first, or neither.")
  tab.type("Last year", "2026")
  expect dates(tab) == ["[open] 13/04/26"]
  tab.click("Set the years")
  expect dates(tab) == ["2026-04-13"]
  tab.click("Undo")
  expect dates(tab) == ["[open] 13/04/26"] and tab.value("First year") == ""
}

test "a hint can be removed and added, and its opposite isn't offered" {
  tab = open_sample()
  expect tally(tab) == "41 settled, 0 chosen, 10 open, 2 rejected"
  expect not tab.is_visible("Add a hint")
  tab.click("Remove Ordered before Shipped")
  expect tally(tab) == "34 settled, 0 chosen, 17 open, 2 rejected"
  tab.type("Add a hint", "Ordered before Shipped")
  expect tally(tab) == "41 settled, 0 chosen, 10 open, 2 rejected"
}

test "a hint goes with its column, and the keys undo and redo that" {
  tab = open_sample()
  tab.click(role(:checkbox, "Shipped"))
  expect tab.count(css(".hint")) == 0
  tab.press("ctrl+z")
  expect tab.count(css(".hint")) == 1 and tab.is_disabled("Undo")
  tab.press("ctrl+shift+z")
  expect tab.count(css(".hint")) == 0 and tab.is_disabled("Redo")
}

test "undo doesn't reach back into another sheet" {
  tab = open_sample()
  tab.click("Remove Ordered before Shipped")
  tab.click("New sheet")
  tab.click("Put it away")
  tab.click("Try the sample")
  expect tab.is_disabled("Undo")
}

test "a column's answers are forgotten when it's unticked" {
  tab = open_sheet("Due\n03/04/2026")
  tab.click("3 Apr 2026 for row 2, Due")
  tab.click(role(:checkbox, "Due"))
  tab.click(role(:checkbox, "Due"))
  expect dates(tab) == ["[open] 03/04/2026"]
}

fn leeds_and_reno(reno: Str) -> BrowserTab {
  open_sheet("Office\tDate\nLeeds\t14/01/2026\nReno\t{reno}")
}

test "the years in full aren't offered if they may leave a date out" {
  tab = leeds_and_reno(each("26/12/25", "44600"))
  expect tab.texts(css("form .chips button")) == ["Use 2000–2027"]
}

test "they're offered if they leave none out" {
  tab = leeds_and_reno("15/01/26")
  tab.click("Use 2026")
  expect dates(tab) == ["2026-01-14", "2026-01-15"]
}

test "years that are typed are used, whatever is offered" {
  tab = leeds_and_reno("26/12/25")
  set_years(tab, "2025", "2026")
  expect dates(tab) == ["2026-01-14", "[open] 26/12/25"]
  expect tab.texts(css("#cases .dates button")) == ["26 Dec 2025", "25 Dec 2026", "More…"]
  set_years(tab, "2026", "2026")
  expect dates(tab) == ["2026-01-14", "2026-12-25"]
}

test "the wider offer stays, even where it's the same as the one that's held back" {
  tab = open_sheet("Due\n1 May 2000\n1 May 2027\n26/12/99")
  expect tab.texts(css("form .chips button")) == ["Use 2000–2027"]
}

test "a hint holds if its two dates are the same, and the page says so" {
  tab = open_sheet("Ordered,Shipped\n25/02/2026,25 February 2026")
  tab.type("Add a hint", "Ordered before Shipped")
  expect tab.is_visible("A hint still holds if its two dates are the same.")
  expect tab.is_visible("Every date is converted, and no case is open.")
}
