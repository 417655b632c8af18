// The work that's saved in the tab.
import test_tabs { open_tab }
import ./helpers { dates, open_sheet, two_offices, two_offices_leave }

with test_tabs

test "a pasted sheet is untangled, and outlasts a reload" {
  tab = open_sheet(two_offices)
  expect dates(tab) == two_offices_leave
  tab.reload()
  expect dates(tab) == two_offices_leave
}

test "the page works when the sheet is too large to save" {
  tab = open_tab("/")
  tab.set_storage_full(true)
  tab.click("Try the sample")
  expect tab.is_visible("Walnut desk")
}

test "saved settings that don't fit their sheet are set aside" {
  tab = open_sheet(two_offices)
  saved = tab.stored(:tab, "work") else panic("nothing was saved")
  tab.store(:tab, "work", saved.replace(`"date_columns":[1]`, `"date_columns":[9]`))
  tab.reload()
  expect dates(tab) == [] and tab.is_visible("York")
}

test "work that was saved before batches could be answered still opens" {
  tab = open_sheet(two_offices)
  saved = tab.stored(:tab, "work") else panic("nothing was saved")
  older = saved.replace(`,"swaps":[]`, "")
  expect saved.contains("swaps") and not older.contains("swaps")
  tab.store(:tab, "work", older)
  tab.reload()
  expect dates(tab) == two_offices_leave
}

test "work that was saved before there were two forms still opens" {
  tab = open_sheet(two_offices)
  tab.store(
    :tab,
    "work",
    `{"text":"Office,Date\nLeeds,25/02/2026\nReno,46078","settings":{"has_headings":true,"offices":"just_one","date_columns":[1],"years":{"first":2026,"last":2026},"hints":[],"mixed_offices":[],"formats":[],"dates":[],"swaps":[]}}`,
  )
  tab.reload()
  expect dates(tab) == ["2026-02-25", "2026-02-25"]
}

test "saved answers about dates with month names still open" {
  tab = open_sheet(two_offices)
  tab.store(
    :tab,
    "work",
    `{"text":"Office,Date\nLeeds,4 March 2026\nOsaka,01-Feb-23","settings":{"has_headings":true,"offices":"just_one","date_columns":[1],"years":{"first":2000,"last":2026},"hints":[],"mixed_offices":[],"formats":[{"office":"The whole sheet","format":"year_then_name"}],"dates":[],"swaps":[{"batch":{"office":"The whole sheet","column":1,"kind":"names","is_marked":false},"swap":"swapped"}]},"form":"month_names"}`,
  )
  tab.reload()
  expect dates(tab) == ["03 Apr 2026", "23 Feb 2001"]
}
