import test_tabs { css, open_tab }
import ./helpers { copied, dates, open_sample, open_sheet }

with test_tabs

const two_offices = "Office\tDue\nLeeds\t13/04/2026\nLeeds\t03/04/2026\nYork\t03/04/2026"
const untangled: List<Text> = ["2026-04-13", "2026-04-03", "[open] 03/04/2026"]

test "a pasted sheet is untangled, and outlasts a reload" {
  tab = open_sheet(two_offices)
  expect dates(tab) == untangled
  tab.reload()
  expect dates(tab) == untangled
}

test "a paste that can't be read says why, and stays to be mended" {
  tab = open_sheet("Office,Due\nLeeds,March 3, 2026")
  expect tab.has_text(css("form .alert"), "Row 2 has more cells than the first row.")
  expect tab.value("Paste your sheet") == "Office,Due\nLeeds,March 3, 2026"
  tab.type("Paste your sheet", "")
  expect tab.count(css("form .alert")) == 0
  tab.click("Untangle")
  expect tab.has_text(css("form .alert"), "There's nothing to read yet.")
}

test "a dropped file is opened if it's text" {
  tab = open_tab("/")
  tab.add_file("book.xlsx", "application/zip", [0x50, 0x4b, 0xff, 0xfe])
  tab.drop_files(css(".drop-zone"), ["book.xlsx"])
  expect tab.has_text(css("form .alert"), "That file isn't UTF-8 text.")
  tab.add_file("due.tsv", "text/plain", two_offices.bytes)
  tab.drop_files(css(".drop-zone"), ["due.tsv"])
  expect dates(tab) == untangled
}

test "a sheet is put away only if the user agrees" {
  tab = open_sample()
  tab.click("New sheet")
  tab.click("Cancel")
  expect tab.is_visible("Walnut desk")
  tab.click("New sheet")
  tab.click("Put it away")
  tab.reload()
  expect tab.value("Paste your sheet") == ""
}

test "the page works when the sheet is too large to save" {
  tab = open_tab("/")
  tab.set_storage_full(true)
  tab.click("Try the sample")
  expect tab.is_visible("Walnut desk")
}

test "saved settings that don't fit their sheet are set aside" {
  tab = open_sheet(two_offices)
  saved = tab.stored(:tab, "work") else panic("nothing was saved")
  tab.store(:tab, "work", saved.replace(`"date_columns":[1]`, `"date_columns":[9]`))
  tab.reload()
  expect dates(tab) == [] and tab.is_visible("York")
}

test "both screens fit a phone" {
  tab = open_tab("/")
  tab.resize(360, 740)
  expect not tab.overflows_horizontally(css("html"))
  tab.click("Try the sample")
  expect not tab.overflows_horizontally(css("html"))
}

test "random use doesn't break the page" {
  set_time_limit(120s)
  open_sample().run_random_steps(80)
}

test "every tooltip is on a control, where the keyboard can reach it" {
  tab = open_sheet(two_offices)
  expect tab.count(css("[data-tip]")) > 0
  expect tab.count(css("[data-tip]:not(button, input, label:has(input[data-tip]))")) == 0
}

test "ditto marks keep their rows beside a note of two lines, or a short line" {
  (note, leaves_as) = each(("\t\"two\nlines\"", "\t\"two\nlines\""), ("", "\t"))
  start = "Office\tDate\tNote\nLeeds\t"
  first =
    open_sheet("{start}25/02/2026{note}\n\"\t26/02/2026\tx\n\"\t27/02/2026\ty\nReno\t02/28/2026\tz")
  expect dates(first) == ["2026-02-25", "2026-02-26", "2026-02-27", "2026-02-28"]

  ditto = `""""`
  output = "{start}2026-02-25{leaves_as}\n{ditto}\t2026-02-26\tx\n{ditto}\t2026-02-27\ty\nReno\t2026-02-28\tz\n"
  expect copied(first) == output
  second = open_sheet(output)
  expect copied(second) == output
}

test "a single column with no heading isn't cut at its commas" {
  tab = open_sheet("March 3, 2026\nMarch 14, 2026\nApril 5, 2026")
  expect copied(tab) == "2026-03-03\n2026-03-14\n2026-04-05\n"
}

test "FR gets its cell rejected, and Fr settles its office" {
  start = "Office\tDate\nLyon\t"
  expect dates(open_sheet("{start}03/04/2026 (FR)\nLyon\t05/06/2026"))
    == ["[rejected] 03/04/2026 (FR)", "[open] 05/06/2026"]
  expect dates(open_sheet("{start}Fr 03.04.2026\nLyon\t05/06/2026")) == ["2026-04-03", "2026-06-05"]
}

test "work that was saved before batches could be answered still opens" {
  tab = open_sheet(two_offices)
  saved = tab.stored(:tab, "work") else panic("nothing was saved")
  older = saved.replace(`,"swaps":[]`, "")
  expect saved.contains("swaps") and not older.contains("swaps")
  tab.store(:tab, "work", older)
  tab.reload()
  expect dates(tab) == untangled
}
