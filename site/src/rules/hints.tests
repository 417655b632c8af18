import ./clues
import ./entry { Place }
import ./verdict { Verdict }

const left_to_right = [Hint { earlier: 0, later: 1 }, Hint { earlier: 1, later: 2 }]

// What each cell of a row may still mean, given that its dates run from left to right.
fn narrowed(texts: [Str], shares_format: Bool = true) -> List<Text> {
  var row = List<Entry>()
  for column, text in texts { row.push(Entry(text, place: Place { row: 0, column })) }
  for edit entry in row { clues.apply(edit entry, none) }
  _ = apply(edit row, with_implied(left_to_right), shares_format)
  row.map(entry => Verdict(entry).choices().map(date => "{date}").join(" "))
}

test "a format that would ship before the order is struck out" {
  expect narrowed(["09/02/2026", "03/03/2026"]) == ["2026-02-09", "2026-03-03"]
  expect narrowed(["1 April 2026", "03/04/2026"]) == ["2026-04-01", "2026-04-03"]
}

test "the same day is in order" {
  expect narrowed(["4 March 2026", "03/04/2026"]) == ["2026-03-04", "2026-04-03 2026-03-04"]
}

test "a row that's backward either way keeps its readings" {
  expect narrowed(["1 May 2026", "03/04/2026"]) == ["2026-05-01", "2026-04-03 2026-03-04"]
}

test "less follows when the two dates may be in different formats" {
  texts: List<Str> = ["05/03/2026", "04/06/2026"]
  expect narrowed(texts) == ["2026-03-05", "2026-06-04"]
  expect narrowed(texts, shares_format: false) == ["2026-03-05 2026-05-03", "2026-06-04 2026-04-06"]
}

test "hints chain across a cell that has no date" {
  expect narrowed(["1 April 2026", "soon", "03/04/2026"]) == ["2026-04-01", "", "2026-04-03"]
}

expect not are_circular(left_to_right)
expect are_circular(left_to_right.list() + [Hint { earlier: 2, later: 0 }])

test "what one hint settles helps another" {
  expect narrowed(["05/03/2026", "04/12/2026", "1 June 2026"], shares_format: false)
    == ["2026-03-05", "2026-04-12", "2026-06-01"]
}
