// A table as it's pasted from a spreadsheet, or read from a CSV file.
import csv
import ./cell
import ./dittos
import ./readings { readings_of }

const line_breaks = ascii_set("\r\n")

pub table Separator | byte: csv.Separator | extension: Str {
  tab               | '\t'                | "tsv"
  semicolon         | ';'                 | "csv"
  comma             | ','                 | "csv"
}

// The time to draw the table grows with the square of the number of columns that it shows.
const most_filled_columns = 256

// A sheet can be wider than that if the rest is empty, but every row is then padded to its width.
const most_padded_cells = 20_000_000

pub data Sheet { rows: List<List<Text>>, separator: Separator }
  where every row in rows { row.size == rows[0].size }

pub type Problem =
  | empty
  | bad_quotes(line: Int)
  | unclear_quote(line: Int)
  | too_many_cells(row: Int)
  | too_wide(filled_columns: Int)
  | too_much_padding(rows: Int, columns: Int)

pub fn Problem.message(self) -> Text {
  match self {
    :empty =>
      "There's nothing to read yet. Copy some cells from your spreadsheet, and paste them here."
    :bad_quotes(line) =>
      "Line {line} has a quote mark or a line break that can't be read as part of a table."
    :unclear_quote(line) => "Line {line} starts what could be a cell in quotes, or cells with a ditto mark (\"). Write out what the mark stands for, or take any tab or line break off the ends of that cell."
    :too_many_cells(row) => "Row {row} has more cells than the first row. A date with a comma in it needs quotes around it."
    :too_wide(count) => "This sheet has {count.with_commas()} columns with something in them, and the page can show only {most_filled_columns}. Copy just the columns that you need."
    :too_much_padding(rows, columns) => "This sheet has {rows.with_commas()} rows of {columns.with_commas()} columns, and the page can hold only {most_padded_cells.with_commas()} cells of a sheet that wide. Copy just the columns that you need."
  }
}

// Blank rows inside the table are kept, so that it still lines up when it's pasted back.
pub fn read(pasted: Str) -> Sheet fails Problem {
  text = without_blank_start(pasted)
  separator = separator_of(text)
  skipped = pasted.size - text.size
  var rows = split(text, separator) catch error {
    match error {
      csv.ParseError(it) => fail Problem.bad_quotes(line_at(pasted, skipped) + it.line - 1)
      dittos.Unclear(it) => fail Problem.unclear_quote(line_at(pasted, skipped + it.at))
    }
  }

  while rows.last() is some(last) and is_blank(last) { _ = rows.pop() }
  if rows.is_empty() { fail Problem.empty }

  width = rows.map(row => row.size).max() else 0
  check_width(rows, width, separator)
  for edit row in rows { row.grow_by(width - row.size, "") }
  Sheet { rows, separator }
}

// This is asked before the rows are padded to `width`, since there may be no room to pad them.
fn check_width(rows: [List<Text>], width: Size, separator: Separator) fails Problem {
  if width > most_filled_columns and rows.size > most_padded_cells / width {
    fail Problem.too_much_padding(rows.size, width)
  }

  // A tab can't have strayed into a cell, but a comma can, and would shift the columns after it.
  if separator != :tab and first_overflowing(rows) is some(index) {
    fail Problem.too_many_cells(index + 1)
  }

  filled = filled_columns_of(rows, width).size
  if filled > most_filled_columns { fail Problem.too_wide(filled) }
}

fn first_overflowing(rows: [List<Text>]) -> Size? {
  first_width = rows[0].size
  rows.find_where(row => row.size > first_width and not is_blank(row[first_width..]))
}

pub fn write(rows: [List<Text>], separator: Separator) -> Text {
  text = plainly_written(rows, separator)
  first = rows.first() else return text

  // A table that's all in quotes has no ditto marks.
  if not dittos.reads_back(text, separator.byte) {
    return rows.map(row => in_quotes(row, separator)).join("")
  }

  // A first row that's all in quotes leaves no doubt about the separator.
  if separator_of(text) == separator { return text }
  "{in_quotes(first, separator)}{plainly_written(rows[1..], separator)}"
}

fn in_quotes(row: [Text], separator: Separator) -> Text {
  "{row.map(cell => dittos.quoted(cell)).join("{Char(separator.byte)}")}\n"
}

fn plainly_written(rows: [List<Text>], separator: Separator) -> Text {
  var text = ""
  for row in rows {
    csv.add_exact_row(edit text, row, separator.byte, line_ending: :lf)
  }

  text
}

pub fn Sheet.width(self) -> Size { @rows.first()?.size else 0 }

// A spreadsheet may save thousands of columns that have nothing in them, not even a heading.
pub fn Sheet.filled_columns(self) -> List<Size> {
  claim every column: Size {
    result.has(column) == (any row in @rows { column < row.size and not row[column].is_blank() })
  }

  filled_columns_of(@rows, @width())
}

fn filled_columns_of(rows: [List<Text>], width: Size) -> List<Size> {
  columns: List<Size> = List.filled_by(width, column => column)
  columns.filter(column => rows.any(row => column < row.size and not row[column].is_blank()))
}

pub fn Sheet.cell(self, row: Size, column: Size) -> Str { @rows[row][column] }

// In a table of one column, a blank line is an empty cell, and stays.
fn without_blank_start(pasted: Str) -> Str {
  text = pasted.trim_prefix("\u{feff}")
  rest = text.trim_start_chars(line_breaks)
  if is_one_column(rest) { text } else { rest }
}

fn line_at(text: Str, at: Size) -> Int { dittos.lines(text[..at]).size }

fn is_blank(row: [Text]) -> Bool { row.all(cell => cell.is_blank()) }

// Only the first row is asked, since the commas in a column of "March 3, 2026" separate nothing.
fn separator_of(text: Str) -> Separator {
  found = first_row_separators(text)
  if found.has(:tab) or is_one_column(text) { return :tab }
  if found.count(it => it == :comma) * 2 > found.size { :comma } else { :semicolon }
}

fn is_one_column(text: Str) -> Bool {
  first_row_separators(text).is_empty()
    or (not text.has('\t') and is_one_date(text.trim_start().cut_in(line_breaks).0))
}

// A person puts a space after a comma, and a CSV file doesn't, as in "25/02/2026,10:00".
fn is_one_date(line: Str) -> Bool {
  spaced_commas = line.count(", ") + line.count(",\u{a0}") + line.count(",\u{202f}")
  if spaced_commas != line.count(",") { return false }
  match cell.content(line) {
    :date(date) => not readings_of(date.shape).is_empty()
    :lookalike(it) => it.keeps_commas
    :other => false
  }
}

// Each possible separator in the first row that isn't inside a quoted cell.
fn first_row_separators(text: Str) -> List<Separator> {
  var found = List<Separator>(), is_quoted = false, may_open_quote = true
  for byte in text.bytes {
    if byte == '"' and may_open_quote {
      is_quoted = not is_quoted
    } else if not is_quoted {
      if byte is '\r' | '\n' { break }
      separator = Separator.all.first_where(it => it.byte == byte)
      if separator is some(it) { found.push(it) }
      may_open_quote = separator is not none
    }
  }

  found
}

fn split(text: Str, separator: Separator) -> List<List<Text>> {
  strict = dittos.to_strict_csv(text, separator.byte)
  var reader = csv.reader_with_blank_lines(strict, separator.byte), rows = List<List<Text>>()
  while reader.next() { rows.push(reader.row) }
  rows
}
