// Tells a ditto mark from the quote that opens a cell. Taken for a quote, it would swallow the rows
// down to the next one. No other file judges that.
import csv

const line_breaks = ascii_set("\r\n")
const spaces = ascii_set(" ")

// A quote that could be either. `at` is its position in the text.
pub data Unclear { at: Size }

type Meaning = ditto | quote | unclear

// What comes next to a quote on its inner side, apart from spaces.
type Edge = separator | line_break | digit | text

// What lies between two quotes. With both, a cell could hide whole rows.
type Holds = neither | separator | line_break | both

// How a number of cells compares with the first row's.
type Fit = short | full | long

// Two quotes that could be the ends of one cell.
data Pair {
  first: Edge,
  last: Edge,
  holds: Holds,
  // How their lines fit if they're text, and how their row fits if they enclose a cell.
  as_text: Fit,
  as_cell: Fit,
}

// Rewrites the text so that every quote either encloses a cell, or is doubled inside one.
pub fn to_strict_csv(text: Str, separator: csv.Separator) -> Text fails Unclear {
  if has_only_plain_quotes(text, separator) {
    return csv.repair(text, separator, csv.Leniency { quotes: :off })
  }

  csv.repair(escape(text, separator), separator, csv.Leniency { quotes: :allow_stray })
}

// Whether strict CSV would be taken as it stands, with none of its quotes for a ditto mark.
pub fn reads_back(strict: Str, separator: csv.Separator) -> Bool {
  is_unchanged = (escape(strict, separator) == strict) catch _ { false }
  is_unchanged and not has_only_plain_quotes(strict, separator)
}

// Returns the text with each ditto mark written as CSV writes a quote.
fn escape(text: Str, separator: u8) -> Text fails Unclear {
  if not text.has('"') or is_all_quoted(text, separator) { return text }

  var escaped = "", start: Size = 0, column = 0, width: Int? = none
  while start < text.size {
    meaning = meaning_at(text, start, separator, column, width)
    if meaning == :unclear { fail Unclear { at: start } }
    last_quote = if meaning == :quote { closing_quote(text, start) else start } else { start }
    end = cell_end(text, last_quote, separator)
    escaped.add(if meaning == :ditto { quoted(text[start..end]) } else { text[start..end] })
    if end == text.size { break }

    escaped.add(text[end..end + 1])
    (start, column) = (end + 1, column + 1)
    if text[end] != separator { (width, column) = (width else column, 0) }
  }

  escaped
}

pub fn quoted(cell: Str) -> Text { "\"{cell.replace(`"`, `""`)}\"" }

// A line may end in CR, LF or both.
pub fn lines(text: Str) -> List<Text> {
  text.replace("\r\n", "\n").split_in(line_breaks).map(line => "{line}")
}

// Whether a paste has a bare ditto mark and no cell that needs quotes, so that all its quotes are
// text. A cell with a tab or a line break leaves uneven lines, or a quote open before some text.
fn has_only_plain_quotes(text: Str, separator: u8) -> Bool {
  if separator != '\t' or not text.has('"') or text.starts_with(`"`) { return false }
  whole_lines = lines(text.trim_end_chars(line_breaks))
  rows = whole_lines.map(line => line.split('\t').list())
  rows.any(cells => cells.has(`"`))
    and rows.all(
      cells => cells.size == rows[0].size and not cells.any(cell => leaves_quote_open(cell))
    )
}

fn leaves_quote_open(cell: Str) -> Bool {
  cell.size > 1 and cell.starts_with(`"`) and cell.bytes.count(byte => byte == '"') % 2 == 1
}

// What the quote that starts this cell means, if one does. `width` is none in the first row.
fn meaning_at(text: Str, start: Size, separator: u8, column: Int, width: Int?) -> Meaning? {
  if text[start] != '"' { return none }
  is_alone = stands_alone(text, start, separator)
  if separator != '\t' and not is_alone { return :quote }
  if enclosing_quote(text, start, separator) is some(close) {
    pair = Pair(text[start + 1..close], text[close + 1..], separator, column, width)
    return if separator == '\t' { pair.meaning_between_tabs() } else { pair.meaning_in_csv() }
  }

  if separator == '\t' and is_alone { :ditto } else { :quote }
}

fn Pair.new(inside: Str, after: Str, separator: u8, column: Int, width: Int?) -> Pair {
  // These count the cells on each line, from the first quote's to the second's.
  var counts = lines(inside).map(line => line.bytes.count(byte => byte == separator) + 1)
  cells_after = cells_left_in_row(after, separator)
  counts[0] += column
  counts[counts.size - 1] += cells_after

  trimmed = inside.trim_chars(spaces).bytes
  Pair {
    first: edge(trimmed.first(), separator),
    last: edge(trimmed.last(), separator),
    holds: holds(inside.has(separator), counts.size > 1),
    as_text: fit(counts, width),
    as_cell: fit([column + 1 + cells_after], width),
  }
}

// A spreadsheet may copy a ditto mark bare, and puts quotes around a cell with a tab or a line
// break. Each example comes under two headings. ⇥ is a tab, and ⏎ a line break.
fn Pair.meaning_between_tabs(self) -> Meaning {
  if @first is :separator | :line_break {
    meaning_of_lone_quote(@first, @last, @holds, @as_text, @as_cell)
  } else {
    meaning_before_text(@last, @holds, @as_cell)
  }
}

// The first quote has text after it. So it opens a cell, unless the second could be a ditto mark.
table meaning_before_text(last: Edge, holds: Holds, as_cell: Fit) -> Meaning {
  :separator or :line_break | :both       | _     => :unclear  // "Leeds⇥1⏎"⇥2
  :separator or :line_break | :line_break | :long => :unclear  // 1⇥"urgent⏎"⇥2
  _                         | _           | _     => :quote    // "two⏎lines"⇥1
}

table meaning_of_lone_quote(
  first: Edge,
  last: Edge,
  holds: Holds,
  as_text: Fit,
  as_cell: Fit,
) -> Meaning {
  // As text, they leave every line as wide as the first row: "⇥1⏎"⇥2
  _          | _           | _                         | :full | _     => :ditto
  // The second follows text, and no row could be hidden between them: "⏎late"⇥1
  _          | :text       | :separator or :line_break | _     | _     => :quote
  // As text, they make their one line too wide. A tab may guard a number's zeros: "⇥007"⇥1
  _          | :digit      | :separator                | :long | _     => :quote
  // Otherwise that line may just have a cell too many: "⇥"⇥wide
  _          | _           | :separator                | :long | _     => :unclear
  // A real cell hardly starts with a tab and ends with a line break: "⇥1⏎short⏎"⇥2
  :separator | :line_break | _                         | _     | _     => :ditto
  // Nor does it end with a tab: 1⇥"⏎short⏎2⇥"
  _          | :separator  | _                         | _     | _     => :ditto
  // As one cell, they'd make their row too wide: 1⇥"⏎short⏎"⇥2
  _          | _           | _                         | _     | :long => :ditto
  // A real cell may well start and end with a line break: "⏎late⏎"⇥1
  _          | _           | _                         | _     | _     => :unclear
}

// CSV has no bare ditto marks, but a file that was typed by hand mustn't lose its rows to them.
// This is asked only if the first quote stands alone.
fn Pair.meaning_in_csv(self) -> Meaning {
  could_be_text = @last != :text or @as_text == :full
  if could_be_text and @holds == :both { :unclear } else { :quote }
}

table holds(has_separator: Bool, has_line_break: Bool) -> Holds {
  false | false => :neither
  true  | false => :separator
  false | true  => :line_break
  true  | true  => :both
}

fn edge(next: u8?, separator: u8) -> Edge {
  byte = next else return :text
  if byte == separator { return :separator }
  match byte {
    '\r' | '\n' => :line_break
    '0'..='9' => :digit
    else => :text
  }
}

fn fit(counts: [Int], width: Int?) -> Fit {
  full = width else return :short
  if counts.any(count => count > full) { return :long }
  if counts.all(count => count == full) { :full } else { :short }
}

// `rest` begins at the end of a cell. A quote that stands alone in it is counted as a ditto mark.
fn cells_left_in_row(rest: Str, separator: u8) -> Int {
  var count = 0, at: Size = 0
  while rest.get(at) == separator {
    at += 1
    if rest.get(at) == '"' and not stands_alone(rest, at, separator) {
      at = closing_quote(rest, at) else at
    }

    at = cell_end(rest, at, separator)
    count += 1
  }

  count
}

fn stands_alone(text: Str, quote: Size, separator: u8) -> Bool {
  text[quote + 1..cell_end(text, quote, separator)].is_blank()
}

fn is_all_quoted(text: Str, separator: u8) -> Bool {
  var at: Size = 0
  while at < text.size {
    if text[at] != '"' { return false }
    end = (enclosing_quote(text, at, separator) else return false) + 1
    at = if text.get(end) == separator { end + 1 } else { text.bytes.skip(end, line_breaks) }
  }

  true
}

// The closing quote, if a cell could end there.
fn enclosing_quote(text: Str, start: Size, separator: u8) -> Size? {
  close = try closing_quote(text, start)
  if cell_end(text, close, separator) == close + 1 { close } else { none }
}

// The next quote that isn't doubled.
fn closing_quote(text: Str, start: Size) -> Size? {
  var at = start + 1
  loop {
    at += try text.bytes[at..].find('"')
    if text.get(at + 1) != '"' { return at }
    at += 2
  }
}

fn cell_end(text: Str, from: Size, separator: u8) -> Size {
  rest = text.bytes[from..]
  from + (rest.find_where(byte => byte == separator or line_breaks.has(byte)) else rest.size)
}
