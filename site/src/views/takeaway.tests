import test_tabs { BrowserTab, css }
import ../helpers { copied, dates, open_sample, open_sheet }
import ../rules/sheet

with test_tabs

const orders = "Office;Note;Due\nLeeds;a, b;13/04/2026\nYork;;03/04/2026\nYork;;31/04/2026"

test "the table is copied with tabs, and downloaded as it came" {
  tab = open_sheet(orders)
  expect tab.texts(css(".takeaway small")) == ["3 rows", "2 cases"]
  expected =
    "Office;Note;Due\nLeeds;a, b;2026-04-13\nYork;;[open] 03/04/2026\nYork;;[rejected] 31/04/2026\n"

  // A search narrows what's shown, and not what leaves.
  tab.type("Search the table", "leeds")
  test_tabs.wait(1s)
  expect dates(tab) == ["2026-04-13"]
  expect copied(tab) == expected.replace(";", "\t")
  tab.click("Download the table")
  expect tab.downloads().map(it => (it.name, it.body))
    == [("untangled.csv", "\u{feff}{expected}".bytes.list())]
}

test "the open cases leave with their reasons, less those that are answered" {
  tab = open_sheet(orders)
  expect copied(tab, what: "the open cases").lines()[1..] == [
    "3\tDue\tYork\t“03/04/2026”\topen\tIt can be read in 2 ways\t2026-04-03 or 2026-03-04",
    "4\tDue\tYork\t“31/04/2026”\trejected\tApril 2026 has only 30 days\t",
  ]
  tab.click("3 Apr 2026 for row 3, Due")
  expect copied(tab, what: "the open cases").lines().size == 2
}

test "an empty heading and a formula leave as they came, but not in the list of cases" {
  tab = open_sheet("Office\t\n=Leeds\t03/04/2026")
  tab.click("Download the table")
  tab.click("Download the open cases")
  [table, cases] = tab.downloads() else panic("there should be two files")
  expect (table.name, cases.name) == ("untangled.tsv", "open-cases.tsv")
  expect table.body == "\u{feff}Office\t\n=Leeds\t[open] 03/04/2026\n".bytes
  expect sheet.read(cases.body.utf8_lossy()).rows[1..].map(line => line.join("|"))
    == ["2|Column 2|'=Leeds|“03/04/2026”|open|It can be read in 2 ways|2026-04-03 or 2026-03-04"]
}

test "the sample's output goes through the page again unchanged" {
  first = open_sample()
  if each(false, true) { first.click("3 Feb 2026 for row 6, Ordered") }
  output = copied(first)

  second = open_sheet(output)
  second.click("Use 2026")
  second.type("Add a hint", "Ordered before Shipped")
  second.click("Copy the open cases")
  expect copied(second) == output
}

// A page can't tell a reload from a close, and a test can still look at it after a reload.
fn asks_before_closing(tab: BrowserTab) -> Bool {
  tab.reload()
  tab.browser_messages() == ["Leave site?"]
}

test "the browser asks before it closes a tab that has answers" {
  tab = open_sheet(orders)
  tab.click("3 Apr 2026 for row 3, Due")
  expect asks_before_closing(tab)
}

test "it asks exactly when an answer isn't in a table that was taken" {
  set_time_limit(120s)
  tab = open_sheet("{orders}\nYork;;05/06/2026")
  var is_at_risk = false
  for step in [
    each("3 Apr 2026 for row 3, Due", css(".tally")),
    each("Copy the table", "Download the table", "Copy the open cases"),
    each(css(".choice[data-format=day_first]"), css(".tally")),
  ] {
    before = dates(tab)
    tab.click(step)
    is_at_risk = dates(tab) != before or (is_at_risk and not step.ends_with("the table"))
  }

  expect asks_before_closing(tab) == is_at_risk
}
