import test_tabs { BrowserTab, css, wait }
import ../helpers { dates, open_sheet }

with test_tabs

// The rows that a search leaves in the table.
fn found(tab: BrowserTab, words: Str) -> List<Text> {
  tab.type("Search the table", words)
  wait(1s)
  tab.texts(css("#table tbody tr > :first-child"))
}

test "a converted date is found as it was written, and as it leaves" {
  tab = open_sheet("Office\tDate\nLeeds\t25/02/2026\nLeeds\t03/04/2026")
  expect found(tab, "2026-04-03") == ["3"]
  expect found(tab, "03/04/2026") == ["3"]
}

test "whatever a cell shows finds its row, and no other" {
  tab = open_sheet(
    "Office\tDate\nLeeds\t25/02/2026 9:30\nReno\tMarch 14, 2026\nLyon\t05/06/2026\nOslo\t07/08/2026\nYork\t31/04/2026\nBonn\t2026-09-01"
  )
  tab.click("5 Jun 2026 for row 4, Date")
  for row in 2..=7 {
    line = "#table tbody tr:nth-child({row - 1})"
    shown = tab.texts(css("{line} > :nth-child(2), {line} .date, {line} .written"))
    expect shown.size == if row <= 4 { 3 } else { 2 }
    for text in shown { expect found(tab, text) == ["{row}"] }
    expect found(tab, "").size == 6
  }
}
