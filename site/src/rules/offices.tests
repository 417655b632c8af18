type Mark = u8 where it is '!'..='/' | ':'..='@' | '['..='`' | '{'..='~' | ' '

fn spelled(marks: [Mark]) -> Text { marks.map(mark => "{Char(mark)}").join("") }

fn office_of(text: Str) -> Text {
  office_names(Sheet { rows: [[text]], separator: :tab }, :named_in(0))[0]
}

test "punctuation doesn't make an office of a placeholder" (before: List<Mark>, after: List<Mark>) {
  for word in [
    "", "—", "––", "…", "🇬🇧", "N/A", "N.A.", "None", "NULL", "tbd", "TBC", "tba", "Unknown",
    "blank", "Ditto", "idem",
  ] {
    expect office_of("{spelled(before)}{word}{spelled(after)}") == ""
  }
}

test "punctuation makes a placeholder of an office only as in #Leeds! or N.A." (
  before: List<Mark>,
  after: List<Mark>,
) {
  for word in ["Leeds", "3", "NA", "N.A", "東京", "Blankenese"] {
    text = "{spelled(before)}{word}{spelled(after)}"
    is_error = text.trim().bytes is ['#', .., '!' | '?']
    expect (office_of(text) == "") == (is_error or text.contains("N.A."))
  }
}

test "a spreadsheet's error is no office" {
  expect office_of(each("#REF!", "#VALUE!", "#NAME?", "#DIV/0!", "#NUM!", "#ERROR!", "#NV", "#N/D"))
    == ""
  expect office_of("NV") == "NV"
}

// Unicode's blocks of punctuation, arrows and mathematics, boxes and shapes, and pictures.
type Symbol = Char
  where it is '\u{2000}'..='\u{206f}' | '\u{2190}'..='\u{23ff}' | '\u{2500}'..='\u{26ff}'
    | '\u{3000}'..='\u{3004}' | '\u{1f1e6}'..='\u{1f1ff}' | '\u{1f300}'..='\u{1f64f}'

test "it takes a letter or a digit, in any script, to name an office" (
  symbols: List<Symbol>,
  marks: List<Mark>,
) {
  text = "{symbols.map(symbol => "{symbol}").join("")}{spelled(marks)}"
  expect office_of(text) == ""
  for name in ["É", "Ж", "Ω", "京", "서", "ق", "ก", "7", "٣", "७", "７", "Ⅳ", "①"] {
    expect office_of("{name}{text}") != ""
  }
}

test "a formula's error is no office in any language" (word: Text) {
  expect office_of(" #{word}{each("!", "?")} ") == ""
  expect office_of(each("#{word}1", "1{word}!", "1{word}?")) != ""
}

test "a word for a ditto mark is no office in any case" (capitals: [Bool; 5]) {
  var word = ""
  for i, letter in each("ditto", "idem", "n.a.").bytes {
    word.add(if capitals[i] { "{Char(letter)}".upper_ascii() } else { "{Char(letter)}" })
  }

  expect office_of(word) == "" and office_of("{word}s") != ""
}
