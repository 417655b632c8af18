test "tabs, commas and semicolons are told apart" {
  text = each("a\tb\n1,5\t2", "a,b\r\n\"1,5\",2\r\n", "\u{feff}a;b\n1,5;2\n\n", "\na;b\n1,5;2")
  expect read(text).rows == [["a", "b"], ["1,5", "2"]]
}

test "one column of dates isn't split at its commas, and keeps its gaps" {
  expect read("Due\nMarch 3, 2026\n\nMay 4, 2026").rows
    == [["Due"], ["March 3, 2026"], [""], ["May 4, 2026"]]
}

expect read("a\tb\n12\" pipe").rows == [["a", "b"], ["12\" pipe", ""]]
expect read("a;\"b\tc\"").rows == [["a", "b\tc"]]
expect read(" \n\t\n") fails :empty
expect read("a,b\n1,\"2") fails :bad_quotes(2)
expect read("Office,Due\nLeeds,March 3, 2026") fails :too_many_cells(2)

table Piece  | text: Str {
  word       | "é"
  comma      | ","
  semicolon  | ";"
  tab        | "\t"
  quote      | "\""
  line_break | "\n"
  space      | " "
}

fn spelled(pieces: [Piece]) -> Text { pieces.map(piece => "{piece.text}").join("") }

test "what is written reads back the same" (
  cells: List<(List<Piece>, List<Piece>)>,
  separator: Separator,
) {
  var rows = List<List<Text>>()
  for (left, right) in cells { rows.push([spelled(left), spelled(right)]) }
  rows.push(["last", "row"])
  expect read(write(rows, separator)) == Sheet { rows, separator }
}

expect read("\n13/04/2026\n14/04/2026").rows == [[""], ["13/04/2026"], ["14/04/2026"]]

expect read("Office\tDue\nLeeds\t1/4/2026\n\"\t13/4/2026\n\"\t14/4/2026").rows[2..]
  == [["\"", "13/4/2026"], ["\"", "14/4/2026"]]

table Copied | text: Str {
  empty      | ""
  date       | "13/04/2026"
  ditto      | "\""
  inches     | "12\""
  nickname   | "\"Big\" desk"
}

// These are copied as they are, with no quotes around them.
test "each pasted cell keeps its row and its column" (cells: List<(Copied, Copied, Copied)>) {
  width = each(1, 2, 3)
  var rows = cells.map(((a, b, c)) => [a, b, c][..width].map(it => "{it.text}"))
  rows.insert(0, List.filled(width, "{each("first", "")}"))
  rows.push(List.filled(width, "last"))
  line_end = each("\n", "\r\n")
  expect read(rows.map(row => "{row.join("\t")}{line_end}").join("")).rows == rows
}

expect read("Due\n\"1/4/2026\n\"\n2/4/2026").rows[1..] == [["1/4/2026\n"], ["2/4/2026"]]
expect read("Note,Due\n\"\nlate\n\",1/4/2026").rows[1..] == [["\nlate\n", "1/4/2026"]]

// In these tests ' stands for a quote, | for a tab and / for a line break.
fn drawn(picture: Str) -> Text {
  picture.replace("'", `"`).replace("|", "\t").replace("/", "\n")
}

fn problem_with(text: Str) -> Problem? {
  _ = read(text) catch problem { return problem }
  none
}

test "a quote that could be a ditto mark or the end of a cell is refused, by its line" {
  (picture, line) = each(
    ("a|b/'/late/'|1", 2),
    ("//a|b/'x/y'|1/'/late/'|1", 6),
    ("a|b/'Leeds|1/'|2", 2),
    ("a|b/1|'urgent/'|2", 2),
    ("a|b/'|1/short/12'|2", 2),
    ("a|b/'|'|wide", 2),
    ("a,b/x,1/',2/',3", 3),
    ("a;b/1;'/2;'", 2),
  )
  text = drawn(picture).replace("\n", each("\n", "\r\n", "\r"))
  expect problem_with(text) == :unclear_quote(line)
}

expect read("\n\na,b\n1,\"2") fails :bad_quotes(4)

test "a quote that stands alone is told by the cells around it" {
  (picture, cells) = each(
    ("'|1/'|2", "'+1 '+2"),
    ("'a'|'b'/'|1/'|2", "a+b '+1 '+2"),
    ("'a/b'/1/'/2/'", "a/b 1 ' 2 '"),
    ("a|b|c/x/'|'|1/'|'", "a+b+c x++ '+'+1 '+'+"),
    ("a|b|c/x|1|'/'|2", "a+b+c x+1+' '+2+"),
    ("title/a|b/'|1/'|2", "title+ a+b '+1 '+2"),
    ("a|b/x/'|1/12'|2", "a+b x+ '+1 12'+2"),
    ("a|b/'|'Big'", "a+b '+'Big'"),
    ("a|b/'/late'|'early/'", "a+b /late+early/"),
    ("a|b/'|007'|1", "a+b |007+1"),
    ("a,b/',',', and/so on'", "a+b ,+, and/so on"),
  )
  expect read(drawn(picture)).rows.map(row => row.join("+")).join(" ") == drawn(cells)
}

test "a space before a quote is refused, unless a bare ditto mark shows that all quotes are text" {
  expect problem_with(drawn(each("a|b/ '|1", "a|b/ 'x'|1"))) == :bad_quotes(2)
  expect read(drawn("a|b/ '|1/'|2")).rows[1..] == [[` "`, "1"], [`"`, "2"]]
}

test "a cell whose quotes could pass for ditto marks reads back the same" {
  rows: List<List<Text>> = [["a", "b"], ["\t1\n", "2"]]
  expect read(write(rows, :tab)).rows == rows
}

table Pasted | text: Str          | cell: Str {
  empty      | ""                 | ""
  date       | "13/04/2026"       | "13/04/2026"
  ditto      | "\""               | "\""
  padded     | "\" "              | "\" "
  nickname   | "\"Big\" desk"     | "\"Big\" desk"
  two_lines  | "\"two\nlines\""   | "two\nlines"
  quoting    | "\"a\t\"\"\nb 2\"" | "a\t\"\nb 2"
  inches     | "12\""             | "12\""
  late_start | "\"\nlate\""       | "\nlate"
  early_end  | "\"early\n\""      | "early\n"
}

type Length = Int where 1 <= it <= 3
data Line { cells: (Pasted, Pasted, Pasted), length: Length }

fn Line.pasted(self) -> List<Pasted> { [@cells.0, @cells.1, @cells.2][..@length].list() }

// Returns a paste of three columns, and the rows that it stands for.
fn paste_of(heading: Pasted, lines: [List<Pasted>], line_end: Str) -> (Text, List<List<Text>>) {
  var text = "{heading.text}\tb\tc{line_end}"
  var rows: List<List<Text>> = [[heading.cell, "b", "c"]]
  for line in lines {
    text.add("{line.map(it => "{it.text}").join("\t")}{line_end}")
    rows.push(List.filled_by(3, column => "{line.get(column)?.cell else ""}"))
  }

  rows.push(["last", "", ""])
  ("{text}last", rows)
}

test "a paste keeps every row, or is refused at a line where a quote stands alone" (
  lines: List<Line>,
) {
  heading = each(Pasted.date, Pasted.two_lines)
  (text, rows) = paste_of(heading, lines.map(it => it.pasted()), each("\n", "\r\n"))
  sheet = read(text) catch problem {
    line = problem.message().words().list()[1].to_int() else panic("no line is named")
    expect text.lines()[line - 1].split('\t').list().any(cell => cell.trim() == `"`)
    return
  }

  expect sheet.rows == rows
}

test "ditto marks down a column are read beside short lines and cells of two lines" {
  others = Pasted.all.filter(it => it is not :ditto | :padded | :inches | :late_start)
  for column in 0..3 {
    for other in others {
      for length in 1..=3 {
        var marked = List.filled(max(length, max(column + 1, 2)), other)
        marked[column] = :ditto
        plain = List.filled(length, other)
        (text, rows) = paste_of(:two_lines, [plain, marked, marked, plain, marked], "\n")
        expect read(text).rows == rows
      }
    }
  }
}

// Every text of up to three pieces.
fn short_texts() -> List<Text> {
  pieces = Piece.all.map(it => "{it.text}") + [""]
  pieces.flat_map(a => pieces.flat_map(b => pieces.map(c => "{a}{b}{c}")))
}

test "what is written is never refused or misread, wherever its quotes fall" {
  set_time_limit(120s)
  (separator, width) =
    each((Separator.tab, 1), (Separator.tab, 2), (Separator.comma, 2), (Separator.semicolon, 2))
  (row, column) = (each(0, 1), each(0..width))
  for text in short_texts() {
    var rows: List<List<Text>> = List.filled(3, List.filled(width, "12"))
    rows[row][column] = text
    expect read(write(rows, separator)) == Sheet { rows, separator }
  }
}

test "text that starts with a date is one column, wherever that has a comma and a space" {
  mark = each("", "[open] ")
  weekday = each("", "Tue, ")
  date = each("March 3, 2026", "3rd March,\u{a0}26", "03/03/2026", "February 30, 2026")
  first = "{mark}{weekday}{date}{each("", ", 2:30 PM")}"
  lines: List<Text> = [first, "", "soon; or,later", "April 5, 2026"]
  above: List<Text> = List.filled(each(0, 2), "")
  rows: List<List<Text>> = (above + lines).map(line => [line].list())
  expect read((above + lines).join(each("\n", "\r\n"))).rows == rows
  expect read(write(rows, :tab)).rows == rows
}

test "a column that starts with two days of a month isn't cut at its commas either" {
  first = each("Mar 10/11, 2026", "Mar 10, 11, 2026", "Tue, March 10/11")
  expect read("{first}\nApril 5, 2026").rows == [[first], ["April 5, 2026"]]
}

test "any other comma in the first line separates columns" {
  text = each(
    "25/02/2026,10:00\n26/02/2026,11:00",
    "March 3,2026",
    "Leeds, 25/02/2026",
    "25/02/2026, 26/02/2026",
    "25/02/2026,",
    "1 2, 3",
    "25/02/2026, 10:00\n26/02/2026, a\tb",
  )
  expect read(text).width() == 2
}

test "two columns that would read as one date are written so that they stay two" {
  rows: List<List<Text>> = [["2026-02-25", " 10:00"], ["2026-02-26", " 11:00"]]
  expect read(write(rows, :comma)).rows == rows
}

test "a sheet may have 256 filled columns, in any rows, and any number of empty ones" {
  headings = "x, ,,".repeat(255)
  expect read("{headings}x").filled_columns().size == 256
  expect read("{headings}x\n,,y") fails :too_wide(257)
}

test "short lines aren't padded to more cells than the page can hold" {
  expect read("a{",".repeat(16_383)}\n{"b\n".repeat(1_220)}") fails :too_much_padding(1_221, 16_384)
}
