// A time after a date is carried along with it. It's never evidence, and never moves the date.
import ./tokens

const digits = ascii_set("0123456789")
const word_characters = ascii_set_where(c => c is 'a'..='z' | 'A'..='Z' | '.')
const decimal_marks = ascii_set(".,")
const joiners = ascii_set(" ,-.")
const seconds_a_day = 86_400

// Only these words are part of a time. Any other might be a weekday, or a note about the date.
const twelve_hour_words = ["am", "pm", "a.m.", "p.m.", "a. m.", "p. m."]
const any_hour_words = ["h", "hrs", "uhr"]

const zones = [
  "z", "utc", "gmt", "bst", "wet", "west", "cet", "cest", "mez", "mesz", "eet", "eest", "msk",
  "wat", "cat", "eat", "sast", "gst", "pkt", "ist", "ict", "wib", "sgt", "hkt", "pht", "jst", "kst",
  "awst", "acst", "acdt", "aest", "aedt", "nzst", "nzdt", "brt", "art", "nst", "ndt", "ast", "adt",
  "et", "est", "edt", "ct", "cst", "cdt", "mt", "mst", "mdt", "pt", "pst", "pdt", "akst", "akdt",
  "hst",
]

// What a time is, part by part, as in " 2:30", ":15.5", " PM", " GMT" and "+01:00". Each part but
// the first may be empty.
pub spec fn is_time(text: [u8]) -> Bool {
  opaque

  any a in 0..=text.size {
    any b in a..=text.size {
      any c in b..=text.size {
        any d in c..=text.size { has_parts(text, a, b, c, d) }
      }
    }
  }
}

spec fn has_parts(text: [u8], seconds: Int, word: Int, zone: Int, offset: Int) -> Bool {
  0 <= seconds <= word <= zone <= offset <= text.size
    and is_hour_and_minute(text[..seconds])
    and is_seconds(text[seconds..word])
    and (is_word(text[word..zone], twelve_hour_words) or is_word(text[word..zone], any_hour_words))
    and is_word(text[zone..offset], zones)
    and is_offset(text[offset..])
}

spec fn is_number(text: [u8], most: Int) -> Bool {
  match text {
    [ones] => ones.is_digit() and Int(ones) - 48 <= most
    [tens, ones] =>
      tens.is_digit() and ones.is_digit() and (Int(tens) - 48) * 10 + Int(ones) - 48 <= most
    else => false
  }
}

spec fn is_hour_and_minute(text: [u8]) -> Bool {
  colon = text.size - 3
  colon >= 2
    and text[0] is ' ' | 'T'
    and is_number(text[1..colon], 23)
    and text[colon] == ':'
    and is_number(text[colon + 1..], 59)
}

spec fn is_seconds(text: [u8]) -> Bool {
  if text.size == 0 { return true }
  text.size >= 3
    and text[0] == ':'
    and is_number(text[1..3], 59)
    and (text.size == 3
      or (text.size > 4 and text[3] == '.' and every i in 4..text.size { text[i].is_digit() }))
}

spec fn is_word(text: [u8], words: [Str]) -> Bool {
  if text.size == 0 { return true }
  is_among(text[if text[0] == ' ' { 1 } else { 0 }..], words)
}

spec fn is_offset(text: [u8]) -> Bool {
  if text.size == 0 { return true }
  sign = if text[0] == ' ' { 1 } else { 0 }
  if sign == text.size or text[sign] is not '+' | '-' { return false }
  amount = text[sign + 1..]
  if amount.size <= 3 { return is_number(amount, 14) }
  minutes = amount.size - 2
  is_number(amount[..if amount[minutes - 1] == ':' { minutes - 1 } else { minutes }], 14)
    and is_number(amount[minutes..], 59)
}

// Whether text may follow a date: nothing, or a time such as " 2:30 PM" or "T14:30:00Z".
pub fn is_suffix(text: [u8]) -> Bool {
  claim if result { text.is_empty() or is_time(text) }

  text.is_empty() or time_size(text) == text.size
}

// A time is still one with a space in place of its T.
pub proof fn may_start_with_a_space(text: [u8], spaced: [u8]) {
  require text.size > 0 and is_suffix(text)
  require spaced.size == text.size and spaced[0] == ' ' and spaced[1..] == text[1..]
  claim is_suffix(spaced)

  if hour_and_minute(text) is some((hour, seconds)) {
    word = seconds_end(text, seconds)
    prove seconds_end(spaced, seconds) == word
    ends_alike(text, spaced, word, twelve_hour_words)
    ends_alike(text, spaced, word, any_hour_words)
    half_day_end = word_end(text, word, twelve_hour_words)
    zone = if half_day_end > word { half_day_end } else { word_end(text, word, any_hour_words) }
    ends_alike(text, spaced, zone, zones)
    offset = word_end(text, zone, zones)
    prove offset_end(spaced, offset, offset > zone) == offset_end(text, offset, offset > zone)
  }
}

proof fn ends_alike(text: [u8], other: [u8], start: Size, words: [Str]) {
  require 1 <= start <= text.size and other.size == text.size
  require every i in 1..text.size { other[i] == text[i] }
  claim word_end(other, start, words) == word_end(text, start, words)
}

// A cell's text, cut at either end of its time. With no time, all of it is `before`.
pub data Parts { before: Text, clock: Text = "", weekday: Text = "" }

// A weekday after the time goes with the date.
pub fn Parts.date_text(self) -> Text {
  if @clock.is_empty() { @before } else { "{@before} {@weekday}".trim_end_chars(joiners) }
}

pub fn split(text: Str) -> Parts {
  claim is_suffix(result.clock)

  found = split_clock_time(text) else split_fraction(text) else return Parts { before: text }
  if is_suffix(found.clock) { found } else { Parts { before: text } }
}

fn split_clock_time(written: Str) -> Parts? {
  if not written.has(':') { return none }
  text = written.replace("\u{a0}", " ").replace("\u{202f}", " ")
  start = try Size.of(text.cut(':').0.trim_end_chars(digits).size - 1)
  end = start + try time_size(text.bytes[start..])

  // Anything but a weekday after the time may change what it means.
  weekday = (try text.slice(end, text.size)).trim()
  if not tokens.is_weekday_or_nothing(weekday) { return none }
  Parts { before: try text.slice(0, start), clock: try text.slice(start, end), weekday }
}

// The size of the time that the text starts with.
fn time_size(text: [u8]) -> Size? {
  claim if result == text.size { is_time(text) }

  (hour, seconds) = try hour_and_minute(text)
  word = seconds_end(text, seconds)
  half_day_end = word_end(text, word, twelve_hour_words)
  if half_day_end > word and hour > 12 { return none }
  zone = if half_day_end > word { half_day_end } else { word_end(text, word, any_hour_words) }
  offset = word_end(text, zone, zones)
  end = offset_end(text, offset, offset > zone) else offset
  prove if end == text.size { has_parts(text, seconds, word, zone, offset) }
  end
}

// Returns the hour, and where the minutes end.
fn hour_and_minute(text: [u8]) -> (Int, Size)? {
  claim if result is some((_, end)) { end <= text.size and is_hour_and_minute(text[..end]) }

  if (try text.first()) is not ' ' | 'T' { return none }
  (hour, colon) = try hours_at(text, 1)
  if hour > 23 or text.get(colon) != ':' or (try pair_at(text, colon + 1)) > 59 { return none }
  (hour, colon + 3)
}

fn seconds_end(text: [u8], start: Size) -> Size {
  proved require start <= text.size
  claim start <= result <= text.size and is_seconds(text[start..result])

  seconds = pair_at(text, start + 1) else return start
  if text[start] != ':' or seconds > 59 { return start }
  has_fraction = text.get(start + 3) == '.' and digit_at(text, start + 4) is not none
  if has_fraction { text.skip(start + 4, digits) } else { start + 3 }
}

fn word_end(text: [u8], start: Size, words: [Str]) -> Size {
  proved require start <= text.size
  claim start <= result <= text.size and is_word(text[start..result], words)

  first = if text.get(start) == ' ' { start + 1 } else { start }
  end = text.skip(first, word_characters)
  if end > first and is_among(text[first..end], words) { return end }
  if text.get(end) != ' ' { return start }

  // A word may have a space in it, as "p. m." does.
  spaced_end = text.skip(end + 1, word_characters)
  if is_among(text[first..spaced_end], words) { spaced_end } else { start }
}

fn offset_end(text: [u8], start: Size, follows_zone: Bool) -> Size? {
  claim if result is some(end) { start <= end <= text.size and is_offset(text[start..end]) }

  sign = if text.get(start) == ' ' { start + 1 } else { start }
  if (try text.get(sign)) is not '+' | '-' { return none }
  (hours, hours_end) = try hours_at(text, sign + 1)

  // "GMT+1" is an offset, but a timetable's "10:00 +1" is on the next day.
  if hours > 14 or (hours_end == sign + 2 and not follows_zone) { return none }
  minutes_start = if text.get(hours_end) == ':' { hours_end + 1 } else { hours_end }
  if pair_at(text, minutes_start) is some(0..=59) { minutes_start + 2 } else { hours_end }
}

fn is_among(text: [u8], words: [Str]) -> Bool { words.any(word => text.equals_no_case_ascii(word)) }

// Reads one digit or two, and also returns where they end.
fn hours_at(text: [u8], at: Int) -> (Int, Size)? {
  if pair_at(text, at) is some(hours) { (hours, at + 2) } else { (try digit_at(text, at), at + 1) }
}

fn pair_at(text: [u8], at: Int) -> Int? {
  (try digit_at(text, at)) * 10 + try digit_at(text, at + 1)
}

fn digit_at(text: [u8], at: Int) -> Int? {
  byte = try text.get(at)
  if byte.is_digit() { Int(byte - '0') } else { none }
}

// A spreadsheet writes noon on day 46115 as 46115.5.
fn split_fraction(text: Str) -> Parts? {
  (days, some(decimals)) = text.cut_in(decimal_marks) else return none
  if days.size != 5 or not "{days}{decimals}".bytes.all(byte => byte.is_digit()) { return none }
  fraction = try "0.{decimals}".to_float()
  if fraction == 0.0 { return Parts { before: days } }

  // Rounding stops short of midnight, which would belong to the next day.
  seconds = (fraction * F64(seconds_a_day)).round().to_int_clamped(0, seconds_a_day - 1)
  (hour, minute, second) = (seconds / 3600, seconds / 60 % 60, seconds % 60)
  Parts { before: days, clock: " {hour.zero_pad(2)}:{minute.zero_pad(2)}:{second.zero_pad(2)}" }
}
