import ./entry { Entry, Place }

fn kind(text: Str) -> Kind? { Entry(text).batch()?.kind }

test "a date's kind goes by how it's written, whatever its weekday or time" {
  expect kind(each("46085", "46085.5", "Wed 46085")) == :counts
  expect kind(each("04-Mar-26", "March 4, 2026", "2026-Mar-04", "4 mars 2026 9:30")) == :names
  expect kind(each("2026-03-04 09:30", "2026/3/4", "20260304", "mar. 2026-03-03")) == :year_first
}

test "a typed date is in no batch, and nor is other text" {
  expect kind(each("03/04/2026", "26/03/04", "03042026", "Wed 3.4.26", "[open] 3/4/26", "soon"))
    is none
}

test "a batch has its date's office and column, and keeps marked cells apart" {
  mark = each("", "[open] ", "[rejected] ")
  expect Entry("{mark}46085", place: Place { row: 7, column: 2 }, office: "Leeds").batch()
    == Batch { office: "Leeds", column: 2, kind: :counts, is_marked: mark != "" }
}
