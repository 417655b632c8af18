import test_tabs { BrowserTab, css, wait }
import ../helpers { dates, open_sheet }

with test_tabs

// The rows that a search leaves in the table.
fn found(tab: BrowserTab, words: Str) -> List<Text> {
  tab.type("Search the table", words)
  wait(1s)
  tab.texts(css("#table tbody tr > :first-child"))
}

test "a converted date is found as it was written, and as it leaves" {
  tab = open_sheet("Office\tDate\nLeeds\t25/02/2026\nLeeds\t03/04/2026")
  expect found(tab, "2026-04-03") == ["3"]
  expect found(tab, "03/04/2026") == ["3"]
}
