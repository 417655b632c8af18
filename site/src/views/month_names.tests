// The choice of how dates leave, from the paste to the table that's taken.
import test_tabs { BrowserTab, css, role, wait }
import ../helpers { copied, dates, open_in_2026, open_sample, open_sheet, tally }
import ../rules/small_sheets { five_uniform_twins, pasted }

with test_tabs

const iso = "2026-03-04"
const named = "04 Mar 2026"

const offices = "Office,Date\nLeeds,25/02/2026\nLeeds,03/09/2026\nReno,2026-03-04\nReno,46078\nBerlin,3. März 2026"

fn choose(tab: BrowserTab, example: Str) { tab.type("Dates leave as", example) }

test "the form covers the table as it's shown, copied, downloaded and searched" {
  tab = open_in_2026(offices)
  expect dates(tab) == ["2026-02-25", "2026-09-03", "2026-03-04", "2026-02-25", "2026-03-03"]
  expect tally(tab) == "5 settled, 0 chosen, 0 open, 0 rejected"

  choose(tab, named)
  expect dates(tab) == ["25 Feb 2026", "03 Sep 2026", "04 Mar 2026", "25 Feb 2026", "03 Mar 2026"]
  expect tally(tab) == "5 settled, 0 chosen, 0 open, 0 rejected"
  expected = "Office,Date\nLeeds,25 Feb 2026\nLeeds,03 Sep 2026\nReno,04 Mar 2026\nReno,25 Feb 2026\nBerlin,03 Mar 2026\n"
  expect copied(tab) == expected.replace(",", "\t")
  tab.click("Download the table")
  expect tab.downloads().map(it => it.body) == ["\u{feff}{expected}".bytes.list()]

  tab.type("Search the table", "03 Sep")
  wait(1s)
  expect tab.texts(css("#table tbody tr > :first-child")) == ["3"]
}

test "a T before a time becomes a space, and comes back with the default form" {
  tab = open_in_2026("Office,Date\nLeeds,25/02/2026 2:30 PM\nLeeds,2026-02-25T14:30:00Z")
  choose(tab, named)
  expect dates(tab) == ["25 Feb 2026 2:30 PM", "25 Feb 2026 14:30:00Z"]
  choose(tab, iso)
  expect dates(tab) == ["2026-02-25 2:30 PM", "2026-02-25T14:30:00Z"]
}

test "open and rejected dates keep their text, and their choices have month names" {
  tab = open_in_2026("Office,Date\nKobe,03/04/2026\nKobe,31/04/2026\nKobe,n/a")
  choose(tab, named)
  expect copied(tab).lines()[1..]
    == ["Kobe\t[open] 03/04/2026", "Kobe\t[rejected] 31/04/2026", "Kobe\tn/a"]
  expect copied(tab, what: "the open cases").lines()[1]
    == "2\tDate\tKobe\t“03/04/2026”\topen\tIt can be read in 2 ways\t03 Apr 2026 or 04 Mar 2026"
  tab.click("3 Apr 2026 for row 2, Date")
  expect dates(tab) == ["03 Apr 2026", "[rejected] 31/04/2026"]
}

test "a suspect batch leaves marked as it came, and has month names once it's repaired" {
  batch = five_uniform_twins.split_text(" | ")
  tab = open_in_2026(pasted("Office= Date | 25/02/2026 | {five_uniform_twins}"))
  choose(tab, named)
  expect dates(tab)[0] == "25 Feb 2026" and dates(tab)[1..] == batch.map(it => "[open] {it}")
  tab.click(css(".swap [data-swap=swapped]"))
  expect dates(tab)[1..]
    == ["03 Apr 2026 09:30", "05 Apr 2026", "06 Apr 2026", "10 Apr 2026", "01 May 2026"]
}

test "a column that isn't ticked leaves as it came, on a second run too" {
  first = open_in_2026("Office,Date,Batch\nLeeds,25/02/2026,2026-01-02")
  first.click(role(:checkbox, "Batch"))
  choose(first, named)
  output = copied(first)
  expect output == "Office\tDate\tBatch\nLeeds\t25 Feb 2026\t2026-01-02\n"

  second = open_sheet(output)
  second.click(role(:checkbox, "Batch"))
  expect copied(second) == output
}

test "the choice can be undone and outlasts a reload, but a new sheet doesn't inherit it" {
  tab = open_in_2026(offices)
  choose(tab, named)
  tab.click("Undo")
  expect dates(tab)[0] == "2026-02-25" and tab.value("Dates leave as") == "iso"
  expect tally(tab) == "5 settled, 0 chosen, 0 open, 0 rejected"
  tab.click("Redo")
  expect dates(tab)[0] == "25 Feb 2026"
  tab.click("Undo")
  choose(tab, named)
  tab.reload()
  expect dates(tab)[0] == "25 Feb 2026" and tab.value("Dates leave as") == "month_names"

  tab.click("New sheet")
  tab.click("Put it away")
  tab.paste("Paste your sheet", "Office,Date\nLeeds,14/03/2026\nLeeds,4 March 2026")
  tab.click("Untangle")
  expect dates(tab) == ["2026-03-14", "2026-03-04"]
}

test "the sample's output with month names goes through again unchanged, until a form is chosen" {
  first = open_sample()
  by_default = copied(first)
  choose(first, named)
  output = copied(first)
  expect output != by_default

  second = open_sheet(output)
  second.click("Use 2026")
  second.type("Add a hint", "Ordered before Shipped")
  expect copied(second) == output and second.value("Dates leave as") == "month_names"
  choose(second, iso)
  second.reload()
  expect copied(second) == by_default
}

test "changing the form after the table is taken puts no answer at risk" {
  tab = open_sheet("Office,Date\nKobe,03/04/2026")
  tab.click("3 Apr 2026 for row 2, Date")
  tab.click("Copy the table")
  choose(tab, named)
  tab.reload()
  expect tab.browser_messages() == [] and dates(tab) == ["03 Apr 2026"]
}
