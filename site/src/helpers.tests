import test_tabs { BrowserTab, css, open_tab }

// A paste, and its dates as they leave.
pub const two_offices = "Office\tDue\nLeeds\t13/04/2026\nLeeds\t03/04/2026\nYork\t03/04/2026"
pub const two_offices_leave: List<Text> = ["2026-04-13", "2026-04-03", "[open] 03/04/2026"]

pub fn open_sample() -> BrowserTab {
  tab = open_tab("/")
  tab.click("Try the sample")
  tab
}

pub fn open_sheet(text: Str) -> BrowserTab {
  tab = open_tab("/")
  tab.paste("Paste your sheet", text)
  tab.click("Untangle")
  tab
}

pub fn open_one_office(text: Str) -> BrowserTab {
  tab = open_sheet(text)
  tab.type("Office column", "None: it's all one office")
  tab
}

pub fn open_in_2026(text: Str) -> BrowserTab {
  tab = open_sheet(text)
  set_years(tab, "2026", "2026")
  tab
}

pub fn set_years(tab: BrowserTab, first: Str, last: Str) {
  tab.type("First year", first)
  tab.type("Last year", last)
  tab.click("Set the years")
}

// The four counts in the top bar.
pub fn tally(tab: BrowserTab) -> Text { tab.texts(css(".counts > span")).join(", ") }

// The dates on the table's first page, as they'll leave.
pub fn dates(tab: BrowserTab) -> List<Text> { tab.texts(css("#table .date")) }

// Presses "Copy the table" or "Copy the open cases", and returns what that copied.
pub fn copied(tab: BrowserTab, what: Str = "the table") -> Text {
  tab.click("Copy {what}")
  tab.copied() else panic("nothing was copied")
}
