import ./small_sheets { run }

type Mark = u8 where it is '!'..='/' | ':'..='@' | '['..='`' | '{'..='~' | ' '

fn spelled(marks: [Mark]) -> Text { marks.map(mark => "{Char(mark)}").join("") }

fn office_of(text: Str) -> Text {
  office_names(Sheet { rows: [[text]], separator: :tab }, :named_in(0))[0]
}

test "punctuation doesn't make an office of a placeholder" (before: List<Mark>, after: List<Mark>) {
  for word in [
    "", "—", "––", "…", "🇬🇧", "N/A", "N.A.", "None", "NULL", "tbd", "TBC", "tba", "Unknown",
    "blank", "Ditto", "idem",
  ] {
    expect office_of("{spelled(before)}{word}{spelled(after)}") == ""
  }
}

test "punctuation makes a placeholder of an office only as in #Leeds! or N.A." (
  before: List<Mark>,
  after: List<Mark>,
) {
  for word in ["Leeds", "3", "NA", "N.A", "東京", "Blankenese"] {
    text = "{spelled(before)}{word}{spelled(after)}"
    is_error = text.trim().bytes is ['#', .., '!' | '?']
    expect (office_of(text) == "") == (is_error or text.contains("N.A."))
  }
}

test "a spreadsheet's error is no office" {
  expect office_of(each("#REF!", "#VALUE!", "#NAME?", "#DIV/0!", "#NUM!", "#ERROR!", "#NV", "#N/D"))
    == ""
  expect office_of("NV") == "NV"
}

// Unicode's blocks of punctuation, arrows and mathematics, boxes and shapes, and pictures.
type Symbol = Char
  where it is '\u{2000}'..='\u{206f}' | '\u{2190}'..='\u{23ff}' | '\u{2500}'..='\u{26ff}'
    | '\u{3000}'..='\u{3004}' | '\u{1f1e6}'..='\u{1f1ff}' | '\u{1f300}'..='\u{1f64f}'

test "it takes a letter or a digit, in any script, to name an office" (
  symbols: List<Symbol>,
  marks: List<Mark>,
) {
  text = "{symbols.map(symbol => "{symbol}").join("")}{spelled(marks)}"
  expect office_of(text) == ""
  for name in ["É", "Ж", "Ω", "京", "서", "ق", "ก", "7", "٣", "७", "７", "Ⅳ", "①"] {
    expect office_of("{name}{text}") != ""
  }
}

test "a formula's error is no office in any language" (word: Text) {
  expect office_of(" #{word}{each("!", "?")} ") == ""
  expect office_of(each("#{word}1", "1{word}!", "1{word}?")) != ""
}

test "a word for a ditto mark is no office in any case" (capitals: [Bool; 5]) {
  var word = ""
  for i, letter in each("ditto", "idem", "n.a.").bytes {
    word.add(if capitals[i] { "{Char(letter)}".upper_ascii() } else { "{Char(letter)}" })
  }

  expect office_of(word) == "" and office_of("{word}s") != ""
}

test "rows with no office are no evidence for each other" {
  expect run("= 13/04/2026 | = 03/04/2026") == "= 2026-04-13 | = [open] 03/04/2026"
}

test "a placeholder names no office, but NA does" {
  nobody = each(" ", "-", "N/A", "none", "tbd")
  expect run("{nobody}= 13/04/2026 | {nobody}= 03/04/2026").ends_with("= [open] 03/04/2026")
  expect run("NA= 13/04/2026 | NA= 03/04/2026") == "NA= 2026-04-13 | NA= 2026-04-03"
}

test "rows whose office wasn't found or isn't known are no evidence for each other" {
  nobody = each("#N/A", "?", "unknown")
  expect run("{nobody}= 13/04/2026 | {nobody}= 03/04/2026").ends_with("= [open] 03/04/2026")
}

test "a ditto mark or a formula's error under two offices is no office of its own" {
  mark = each("”", "\u{3003}", "−", "↑", "Ditto", "idem", "n.a.", "#SPILL!", "#BEZUG!", "#NOM?")
  expect run("24/02/2026 | {mark}= 25/02/2026 | Reno= 02/26/2026 | {mark}= 03/04/2026")
    == "2026-02-24 | {mark}= 2026-02-25 | Reno= 2026-02-26 | {mark}= [open] 03/04/2026"
}

test "a name in any script, or a number, is an office" {
  name = each("東京", "Москва", "#12", "NA")
  expect run("24/02/2026 | {name}= 25/02/2026 | Reno= 02/26/2026 | {name}= 03/04/2026")
    == "2026-02-24 | {name}= 2026-02-25 | Reno= 2026-02-26 | {name}= 2026-04-03"
}
