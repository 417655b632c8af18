import test_tabs { BrowserTab, open_tab }

pub fn open_sample() -> BrowserTab {
  tab = open_tab("/")
  tab.click("Try the sample")
  tab
}

pub fn open_sheet(text: Str) -> BrowserTab {
  tab = open_tab("/")
  tab.type("Paste your sheet", text)
  tab.click("Untangle")
  tab
}
