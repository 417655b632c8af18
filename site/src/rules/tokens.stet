// Cuts the text of a date into numbers and words.
import text_search
import unicode
import ./names

// The count of digits matters, since "04" may be a year and "4" may not.
pub data Number { value: Int, digits: Int }

// A word is in lower case, without its accents.
pub type Token = number(Number) | word(Text)

pub const punctuation = ascii_set(" \t/\\-.,'()")
const digits = ascii_set("0123456789")
const letters = ascii_set_where(c => c is 'a'..='z' | 'A'..='Z')

// Replaces the accents, dashes and spaces that ASCII lacks, and keeps the capitals.
pub fn simplify(text: Str) -> Text {
  if text.bytes.all(byte => byte < 128) { return text }
  var simple = ""
  for character in unicode.nfkc(text).chars {
    folded = text_search.fold("{character}")
    simple.add(if unicode.is_upper(character) { folded.upper_ascii() } else { folded })
  }

  simple.replace("–", "-").replace("’", "'")
}

// The text has been simplified. Returns none if it has something that no date has.
pub fn tokenize(text: Str) -> List<Token>? {
  // Without this, a negative number would be read as a date.
  if text.trim().starts_with("-") { return none }

  var tokens = List<Token>(), at = 0
  while at < text.size {
    start = at
    if digits.has(text[at]) {
      at = text.bytes.skip(at, digits)
      tokens.push(:number(Number { value: try text[start..at].to_int(), digits: at - start }))
    } else if letters.has(text[at]) {
      at = text.bytes.skip(at, letters)
      word = text[start..at].lower_ascii()
      if names.is_filler(word) and not is_thursday(text, start, at) { continue }
      if is_two_capitals(text[start..at]) { return none }
      tokens.push(:word(word))
    } else if punctuation.has(text[at]) {
      at += 1
    } else {
      return none
    }
  }

  tokens
}

// "th" usually ends a number, but it's a weekday if it stands by itself at either end of the date.
fn is_thursday(text: [u8], start: Size, end: Size) -> Bool {
  if not text[start..end].equals_no_case_ascii("th") { return false }
  text.skip(0, punctuation) == start
    or (text.skip(end, punctuation) == text.size and not digits.has(text[start - 1]))
}

// "FR" and "SA" are as likely to be countries as weekdays.
fn is_two_capitals(word: Str) -> Bool {
  word.size == 2 and word.bytes.all(byte => byte is 'A'..='Z')
}

// Punctuation counts as nothing.
pub fn is_weekday_or_nothing(text: Str) -> Bool {
  simple = simplify(text)
  if is_two_capitals(simple.trim_chars(punctuation)) { return false }
  lower = simple.lower_ascii().replace("feira", "")
  word = lower.trim_chars(punctuation)
  word.is_empty() or not names.weekdays_called(word).is_empty()
}
