import test_tabs { BrowserTab, css }
import ../helpers { copied, dates, open_one_office, open_sample, open_sheet }
import ../rules/small_sheets { pasted }

with test_tabs

fn end_of_thread(tab: BrowserTab, format: Str) -> Text {
  points = tab.attribute(css("polyline[data-format={format}]"), "points") else ""
  points.cut_last(' ').1 else ""
}

test "each office's threads are cut at the stage that ruled them out" {
  tab = open_sample()
  expect tab.texts(css(".loom .office b"))
    == ["London", "Osaka", "Chicago", "Berlin", "Toronto", "No office"]
  expect tab.texts(css(".loom .outcome b")) == [
    "Day first", "Year first", "From 1900", "Month first", "Day first", "Still tangled",
    "Each date alone",
  ]
  expect tab.texts(css(".cut[data-stage=years]")) == ["day first", "from 1904", "year first"]
  expect tab.texts(css(".cut[data-stage=weekdays]")) == ["day first"]
}

test "the surviving thread runs straight to the end, and a cut one stops in its stage" {
  tab = open_one_office("Due\n13/04/2026")
  expect end_of_thread(tab, "day_first") == "100.00,50.0"
  expect end_of_thread(tab, "month_first") == "20.00,17.0"
}

test "clues that disagree cut nothing" {
  tab = open_one_office("Due\n13/04/2026\n04/13/2026")
  expect tab.texts(css(".loom .outcome b")) == ["Clues disagree"] and tab.count(css(".cut")) == 0
  expect end_of_thread(tab, "month_first").starts_with("100.00,")
}

test "an office that mixes formats has each date judged alone" {
  tab = open_sheet("Office,Due\nLeeds,13/04/2026\nLeeds,03/04/2026")
  tab.click("Leeds mixes formats")
  expect dates(tab) == ["2026-04-13", "[open] 03/04/2026"]
  tab.click("Leeds mixes formats")
  expect dates(tab) == ["2026-04-13", "2026-04-03"]
}

test "mixing formats is forgotten with the office column, and comes back with one Undo" {
  tab = open_sheet(pasted("Office= Depot; Date | Leeds; 25/02/2026 | Leeds; 03/04/2026"))
  tab.click("Leeds mixes formats")
  expect dates(tab) == ["2026-02-25", "[open] 03/04/2026"]
  tab.type("Office column", "Depot")
  expect dates(tab) == ["2026-02-25", "2026-04-03"]
  tab.click("Undo")
  expect dates(tab) == ["2026-02-25", "[open] 03/04/2026"]
}

test "an office goes by its first spelling, whatever the case, spaces or typing of an accent" {
  shouted = "KO\u{308}LN "
  tab = open_sheet(
    pasted("Office= Date | Köln= 25.02.2026 | {shouted}= 03.04.2026 | Koln= 03.04.2026")
  )
  expect tab.texts(css(".loom .office b")) == ["Köln", "Koln"]
  expect copied(tab).lines()[1..]
    == ["Köln\t2026-02-25", "{shouted}\t2026-04-03", "Koln\t[open] 03.04.2026"]
}

test "a long list of offices is shown a few at a time" {
  tab = open_sample()
  tab.type("Office column", "Order")
  expect tab.count(css(".habit")) == 8
  tab.click(css(".loom > button"))
  expect tab.count(css(".habit")) == 24
}

test "the keyboard can find out what mixing formats means" {
  tab = open_sample()
  tab.focus("London mixes formats")
  tab.press("tab")
  test_tabs.wait(1s)
  expect tab.is_visible("Its people don't all write dates alike, so judge each date alone.")
}
