// A table as it's pasted from a spreadsheet, or read from a CSV file.
import csv

pub table Separator | byte: csv.Separator | extension: Str {
  tab               | '\t'                | "tsv"
  semicolon         | ';'                 | "csv"
  comma             | ','                 | "csv"
}

pub data Sheet { rows: List<List<Text>>, separator: Separator }
  where every row in rows { row.size == rows[0].size }

pub type Problem = empty | bad_quotes(line: Int) | too_many_cells(row: Int)

pub fn Problem.message(self) -> Text {
  match self {
    :empty =>
      "There's nothing to read yet. Copy some cells from your spreadsheet, and paste them here."
    :bad_quotes(line) =>
      "Line {line} has a quote mark or a line break that can't be read as part of a table."
    :too_many_cells(row) => "Row {row} has more cells than the first row. A date with a comma in it needs quotes around it."
  }
}

// Blank rows inside the table are kept, so that it still lines up when it's pasted back.
pub fn read(pasted: Str) -> Sheet fails Problem {
  text = without_blank_start(pasted)
  separator = separator_of(text)
  var rows = split(text, separator) catch error { fail Problem.bad_quotes(error.line) }
  while rows.last() is some(last) and is_blank(last) { _ = rows.pop() }
  if rows.is_empty() { fail Problem.empty }

  width = rows.map(row => row.size).max() else 0
  first_width = rows[0].size
  for index, edit row in rows {
    // A tab can't have strayed into a cell, but a comma can, and would shift the columns after it.
    if separator != :tab and row.size > first_width and not is_blank(row[first_width..]) {
      fail Problem.too_many_cells(index + 1)
    }

    row.grow_by(width - row.size, "")
  }

  Sheet { rows, separator }
}

pub fn write(rows: [List<Text>], separator: Separator) -> Text {
  var text = ""
  for index, row in rows {
    csv.add_exact_row(edit text, row, separator.byte, line_ending: :lf)

    // The first row decides the separator, so its cells are quoted if they'd suggest another.
    if index == 0 and separator_of(text) != separator {
      quoted = row.map(cell => "\"{cell.replace(`"`, `""`)}\"")
      text = quoted.join("{Char(separator.byte)}") + "\n"
    }
  }

  text
}

pub fn Sheet.width(self) -> Size { @rows.first()?.size else 0 }

pub fn Sheet.cell(self, row: Size, column: Size) -> Str { @rows[row][column] }

fn without_blank_start(text: Str) -> Str {
  text.trim_prefix("\u{feff}").trim_start_chars(ascii_set("\r\n"))
}

fn is_blank(row: [Text]) -> Bool { row.all(cell => cell.is_blank()) }

// Only the first row is asked, since the commas in a column of "March 3, 2026" separate nothing.
fn separator_of(text: Str) -> Separator {
  found = first_row_separators(text)
  if found.is_empty() or found.has(:tab) { return :tab }
  if found.count(it => it == :comma) * 2 > found.size { :comma } else { :semicolon }
}

// Each possible separator in the first row that isn't inside a quoted cell.
fn first_row_separators(text: Str) -> List<Separator> {
  var found = List<Separator>(), is_quoted = false, may_open_quote = true
  for byte in text.bytes {
    if byte == '"' and may_open_quote {
      is_quoted = not is_quoted
    } else if not is_quoted {
      if byte is '\r' | '\n' { break }
      separator = Separator.all.first_where(it => it.byte == byte)
      if separator is some(it) { found.push(it) }
      may_open_quote = separator is not none
    }
  }

  found
}

fn split(text: Str, separator: Separator) -> List<List<Text>> {
  strict = csv.repair(text, separator.byte, csv.Leniency { quotes: :allow_stray })
  var reader = csv.reader_with_blank_lines(strict, separator.byte), rows = List<List<Text>>()
  while reader.next() { rows.push(reader.row) }
  rows
}
