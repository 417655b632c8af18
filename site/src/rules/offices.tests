type Mark = u8 where it is '!'..='/' | ':'..='@' | '['..='`' | '{'..='~' | ' '

fn spelled(marks: [Mark]) -> Text { marks.map(mark => "{Char(mark)}").join("") }

fn office_of(text: Str) -> Text {
  office_names(Sheet { rows: [[text]], separator: :tab }, :named_in(0))[0]
}

test "punctuation doesn't make an office of a placeholder" (before: List<Mark>, after: List<Mark>) {
  for word in ["", "—", "––", "…", "N/A", "None", "NULL", "tbd", "TBC", "tba", "Unknown", "blank"] {
    expect office_of("{spelled(before)}{word}{spelled(after)}") == ""
  }
}

test "punctuation doesn't make a placeholder of an office" (before: List<Mark>, after: List<Mark>) {
  for word in ["Leeds", "3", "NA", "N.A", "東京", "🇬🇧", "Blankenese"] {
    expect office_of("{spelled(before)}{word}{spelled(after)}") != ""
  }
}

test "a spreadsheet's error is no office" {
  expect office_of(each("#REF!", "#VALUE!", "#NAME?", "#DIV/0!", "#NUM!", "#ERROR!", "#NV", "#N/D"))
    == ""
  expect office_of("NV") == "NV"
}
