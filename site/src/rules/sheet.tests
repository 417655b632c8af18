test "tabs, commas and semicolons are told apart" {
  text = each("a\tb\n1,5\t2", "a,b\r\n\"1,5\",2\r\n", "\u{feff}a;b\n1,5;2\n\n", "\na;b\n1,5;2")
  expect read(text).rows == [["a", "b"], ["1,5", "2"]]
}

test "one column of dates isn't split at its commas, and keeps its gaps" {
  expect read("Due\nMarch 3, 2026\n\nMay 4, 2026").rows
    == [["Due"], ["March 3, 2026"], [""], ["May 4, 2026"]]
}

expect read("a\tb\n12\" pipe").rows == [["a", "b"], ["12\" pipe", ""]]
expect read("a;\"b\tc\"").rows == [["a", "b\tc"]]
expect read(" \n\t\n") fails :empty
expect read("a,b\n1,\"2") fails :bad_quotes(2)
expect read("Office,Due\nLeeds,March 3, 2026") fails :too_many_cells(2)

table Piece  | text: Str {
  word       | "é"
  comma      | ","
  semicolon  | ";"
  tab        | "\t"
  quote      | "\""
  line_break | "\n"
  space      | " "
}

fn spelled(pieces: [Piece]) -> Text { pieces.map(piece => "{piece.text}").join("") }

test "what is written reads back the same" (
  cells: List<(List<Piece>, List<Piece>)>,
  separator: Separator,
) {
  var rows = List<List<Text>>()
  for (left, right) in cells { rows.push([spelled(left), spelled(right)]) }
  rows.push(["last", "row"])
  expect read(write(rows, separator)) == Sheet { rows, separator }
}

expect read("\n13/04/2026\n14/04/2026").rows == [[""], ["13/04/2026"], ["14/04/2026"]]

expect read("Office\tDue\nLeeds\t1/4/2026\n\"\t13/4/2026\n\"\t14/4/2026").rows[2..]
  == [["\"", "13/4/2026"], ["\"", "14/4/2026"]]

table Copied | text: Str {
  empty      | ""
  date       | "13/04/2026"
  ditto      | "\""
  inches     | "12\""
  nickname   | "\"Big\" desk"
}

// These are copied as they are, with no quotes around them.
test "each pasted cell keeps its row and its column" (cells: List<(Copied, Copied, Copied)>) {
  width = each(1, 2, 3)
  var rows = cells.map(((a, b, c)) => [a, b, c][..width].map(it => "{it.text}"))
  rows.insert(0, List.filled(width, "{each("first", "")}"))
  rows.push(List.filled(width, "last"))
  line_end = each("\n", "\r\n")
  expect read(rows.map(row => "{row.join("\t")}{line_end}").join("")).rows == rows
}

expect read("Due\n\"1/4/2026\n\"\n2/4/2026").rows[1..] == [["1/4/2026\n"], ["2/4/2026"]]
expect read("Note\tDue\n\"\nlate\n\"\t1/4/2026").rows[1..] == [["\nlate\n", "1/4/2026"]]

test "a cell whose quotes could pass for ditto marks reads back the same" {
  rows: List<List<Text>> = [["a", "b"], ["\t1\n", "2"]]
  expect read(write(rows, :tab)).rows == rows
}
