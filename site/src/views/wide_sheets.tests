// What the page draws mustn't grow with a sheet's width, or a small file could freeze it.
import test_tabs { BrowserTab, css }
import ../helpers { dates, open_sheet, tally }

with test_tabs

type Gap = Int where 0 <= it <= 9

// `gaps` has the number of empty columns before each cell, and after the last.
fn spread(rows: [[Str; 3]], gaps: [Gap; 4], blank: Str) -> Text {
  lines = rows.map(row => {
    var cells = List<Text>()
    for i, gap in gaps {
      cells.grow_by(gap, blank)
      if row.get(i) is some(text) { cells.push(text) }
    }

    "{cells.join(",")}\n"
  })

  lines.join("")
}

test "empty columns add nothing to the page, and leave as they came" (
  gaps: [Gap; 4],
  has_spaces: Bool,
) {
  blank = if has_spaces { " " } else { "" }
  rows = [["Office", "Date", "Note"], ["Leeds", "25/02/2026", ""], ["York", "03/04/2026", ""]]
  (narrow, text) = (open_sheet(spread(rows, [0; 4], "")), spread(rows, gaps, blank))
  wide = open_sheet(text)
  expect wide.screen() == narrow.screen() and wide.count(css("*")) == narrow.count(css("*"))

  // Each control still acts on its own column.
  wide.type("Office column", "Note")
  wide.click(css(".chip", text: "Office"))
  wide.click("Copy the table")
  expect wide.copied()
    == text
      .replace(",", "\t")
      .replace("25/02/2026", "2026-02-25")
      .replace("03/04", "[open] 03/04")
      .replace("Leeds", "[rejected] Leeds")
      .replace("York", "[rejected] York")
}

fn with_headings(count: Int) -> Text {
  "{List.filled_by(count, i => "Field {i}").join(",")}\n25/02/2026"
}

test "a sheet with more columns than can be shown is refused, with the reason" {
  expect open_sheet(with_headings(256)).count(css("#table th")) == 257
  expect open_sheet(with_headings(257)).texts(css("form .alert")) == [
    "This sheet has 257 columns with something in them, and the page can show only 256. Copy just the columns that you need.",
  ]
}
