// What the page draws mustn't grow with a sheet's width, or a small file could freeze it.
import test_tabs { css, open_tab }
import ../helpers { copied, open_sheet, tally }

with test_tabs

// `gaps` has the number of empty columns before each cell, and after the last.
fn spread(rows: [[Str; 3]], gaps: [Int; 4], blank: Str) -> Text {
  lines = rows.map(row => {
    var cells = List<Text>()
    for i, gap in gaps {
      cells.grow_by(gap, blank)
      if row.get(i) is some(text) { cells.push(text) }
    }

    "{cells.join(",")}\n"
  })

  lines.join("")
}

test "empty columns add nothing to the page, and leave as they came" {
  gaps = each([1, 0, 0, 0], [0, 2, 0, 0], [0, 0, 3, 0], [0, 0, 0, 1], [70, 80, 90, 100])
  blank = each("", " ")
  rows = [["Office", "Date", "Note"], ["Leeds", "25/02/2026", ""], ["York", "03/04/2026", ""]]
  (narrow, text) = (open_sheet(spread(rows, [0; 4], "")), spread(rows, gaps, blank))
  wide = open_sheet(text)
  expect wide.texts(css("main")) == narrow.texts(css("main"))
  expect wide.count(css("*")) == narrow.count(css("*"))
  expect wide.value("Office column") == "{gaps[0]}"

  // Each control still acts on its own column.
  wide.type("Office column", "Note")
  wide.click(css(".chip", text: "Office"))
  expect copied(wide)
    == text
      .replace(",", "\t")
      .replace("25/02/2026", "2026-02-25")
      .replace("03/04", "[open] 03/04")
      .replace("Leeds", "[rejected] Leeds")
      .replace("York", "[rejected] York")
}

fn with_headings(count: Int) -> Text {
  "{List.filled_by(count, i => "Field {i}").join(",")}\n25/02/2026"
}

test "a sheet with more columns than can be shown is refused, with the reason" {
  expect open_sheet(with_headings(257)).texts(css("form .alert")) == [
    "This sheet has 257 columns with something in them, and the page can show only 256. Copy just the columns that you need.",
  ]
}

test "a saved sheet that's too wide is refused on a reload too, with the reason" {
  tab = open_sheet(with_headings(2))
  saved = tab.stored(:tab, "work") else panic("nothing was saved")
  tab.store(:tab, "work", saved.replace("Field 1", "x,".repeat(300)))
  tab.reload()
  expect tab.has_text(css("form .alert"), "This sheet has 301 columns with something in them")
}

test "a file that's padded to a spreadsheet's last column is downloaded with all of them" {
  padding = ",".repeat(each(1_024, 16_384) - 2)
  text = "Office,Date{padding}\n{"Leeds,25/02/2026{padding}\n".repeat(25)}"
  tab = open_tab("/")
  tab.add_file("wide.csv", "text/csv", text.bytes)
  tab.drop_files(css("form"), ["wide.csv"])
  expect tally(tab) == "25 settled, 0 chosen, 0 open, 0 rejected"
  tab.click("Download the table")
  expect tab.downloads().map(it => it.body)
    == ["\u{feff}{text.replace("25/02/2026", "2026-02-25")}".bytes.list()]
}
