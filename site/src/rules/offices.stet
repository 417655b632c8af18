// Which office wrote each row.
import unicode
import ./settings { Offices }
import ./sheet { Sheet }

const punctuation = ascii_set_where(c => c is not 'a'..='z' | 'A'..='Z' | '0'..='9')

// "NA" is left out, since it may well be North America.
const placeholders = [
  "n/a", "none", "null", "tbd", "tbc", "tba", "unknown", "blank", "ditto", "idem",
]

// A formula that fails leaves a # and a word, and most such words end in ! or ?. These count with
// any ending. "nv" and "n/d" are "n/a" in other languages.
const errors = ["ref", "value", "name", "div/0", "num", "error", "nv", "n/d"]

// A row that names no office gets the empty name. Two other rows can get the same name only if
// their cells differ in no more than case, outer spaces, or how an accent was typed.
pub spec fn is_office_of(name: Str, row: [Text], offices: Offices) -> Bool {
  opaque

  match offices {
    :unknown => name == ""
    :just_one => name != ""
    :named_in(column) => column < row.size
      and if names_no_office(row[column]) {
        name == ""
      } else {
        unicode.name_key(name) == unicode.name_key(unicode.trim(row[column]))
      }
  }
}

// Each row's office. "LEEDS " is the same office as "Leeds", and goes by the spelling seen first.
pub fn office_names(sheet: Sheet, offices: Offices) -> List<Text> {
  claim result.size == sheet.rows.size
  claim every row in 0..result.size { is_office_of(result[row], sheet.rows[row], offices) }

  column = match offices {
    :unknown => return List.filled(sheet.rows.size, "")
    :just_one => return List.filled(sheet.rows.size, "The whole sheet")
    :named_in(named) => named
  }

  var spellings = Map<Text, Text>(), names = List<Text>()
  for row in sheet.rows {
    invariant every key, spelling in spellings { unicode.name_key(spelling) == key }

    if names_no_office(row[column]) {
      names.push("")
    } else {
      name = unicode.trim(row[column])
      names.push(spellings.get_or_insert(unicode.name_key(name), name))
    }
  }

  names
}

fn names_no_office(text: Str) -> Bool {
  name = unicode.trim(text).lower_ascii()
  word = name.trim_chars(punctuation)
  not name.chars.any(c => is_letter_or_digit(c))
    or placeholders.has(word)
    or (word == "n.a" and name.contains("n.a."))
    or (name.starts_with("#") and (name.ends_with("!") or name.ends_with("?") or errors.has(word)))
}

// Offices may be numbered Ⅳ or ①, too.
fn is_letter_or_digit(c: Char) -> Bool {
  unicode.is_letter(c) or unicode.category(c) is :decimal_number | :letter_number | :other_number
}
