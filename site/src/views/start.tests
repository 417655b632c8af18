// Pasting a sheet, or dropping its file.
import test_tabs { css, open_tab }
import ../helpers { copied, dates, open_sheet, two_offices, two_offices_leave }

with test_tabs

test "a paste that can't be read says why, and stays to be mended" {
  tab = open_sheet("Office,Due\nLeeds,March 3, 2026")
  expect tab.has_text(css("form .alert"), "Row 2 has more cells than the first row.")
  expect tab.value("Paste your sheet") == "Office,Due\nLeeds,March 3, 2026"
  tab.type("Paste your sheet", "")
  expect tab.count(css("form .alert")) == 0
  tab.click("Untangle")
  expect tab.has_text(css("form .alert"), "There's nothing to read yet.")
}

test "a dropped file is opened if it's text" {
  tab = open_tab("/")
  tab.add_file("book.xlsx", "application/zip", [0x50, 0x4b, 0xff, 0xfe])
  tab.drop_files(css(".drop-zone"), ["book.xlsx"])
  expect tab.has_text(css("form .alert"), "That file isn't UTF-8 text.")
  tab.add_file("due.tsv", "text/plain", two_offices.bytes)
  tab.drop_files(css(".drop-zone"), ["due.tsv"])
  expect dates(tab) == two_offices_leave
}

test "ditto marks keep their rows beside a note of two lines, or a short line" {
  (note, leaves_as) = each(("\t\"two\nlines\"", "\t\"two\nlines\""), ("", "\t"))
  start = "Office\tDate\tNote\nLeeds\t"
  first =
    open_sheet("{start}25/02/2026{note}\n\"\t26/02/2026\tx\n\"\t27/02/2026\ty\nReno\t02/28/2026\tz")
  expect dates(first) == ["2026-02-25", "2026-02-26", "2026-02-27", "2026-02-28"]

  ditto = `""""`
  output = "{start}2026-02-25{leaves_as}\n{ditto}\t2026-02-26\tx\n{ditto}\t2026-02-27\ty\nReno\t2026-02-28\tz\n"
  expect copied(first) == output
  second = open_sheet(output)
  expect copied(second) == output
}

test "a single column with no heading isn't cut at its commas" {
  tab = open_sheet("March 3, 2026\nMarch 14, 2026\nApril 5, 2026")
  expect copied(tab) == "2026-03-03\n2026-03-14\n2026-04-05\n"
}
