// A time after a date is carried along with it. It's never evidence, and never moves the date.

const digits = ascii_set("0123456789")

const time_characters =
  ascii_set_where(c => c is '0'..='9' | 'a'..='z' | 'A'..='Z' | ':' | '.' | '+' | '-' | ' ')

const decimal_marks = ascii_set(".,")
const seconds_a_day = 86_400

// Whether text may follow a date: nothing, or something like " 2:30 PM" or "T14:30:00Z".
pub fn is_suffix(text: [u8]) -> Bool {
  if text.is_empty() { return true }
  if text.size < 5 or text[0] is not ' ' | 'T' or not text[1].is_digit() { return false }
  (text[2] == ':' or text[3] == ':') and text.all(byte => time_characters.has(byte))
}

// Returns the date and the time, which is empty if there's none.
pub fn split(text: Str) -> (Text, Text) {
  claim is_suffix(result.1)

  found = split_clock_time(text) else split_fraction(text) else (text, "")
  if is_suffix(found.1) { found } else { (text, "") }
}

fn split_clock_time(text: Str) -> (Text, Text)? {
  (before_colon, some(_)) = text.cut(':') else return none
  start = before_colon.trim_end_chars(digits).size - 1
  (try text.slice(0, start), try text.slice(start, text.size))
}

// A spreadsheet writes noon on day 46115 as 46115.5.
fn split_fraction(text: Str) -> (Text, Text)? {
  (days, some(decimals)) = text.cut_in(decimal_marks) else return none
  if days.size != 5 or not "{days}{decimals}".bytes.all(byte => byte.is_digit()) { return none }
  fraction = try "0.{decimals}".to_float()
  if fraction == 0.0 { return (days, "") }

  // Rounding stops short of midnight, which would belong to the next day.
  seconds = (fraction * F64(seconds_a_day)).round().to_int_clamped(0, seconds_a_day - 1)
  (hour, minute, second) = (seconds / 3600, seconds / 60 % 60, seconds % 60)
  (days, " {hour.zero_pad(2)}:{minute.zero_pad(2)}:{second.zero_pad(2)}")
}

expect split("3/4/26 2:30 PM") == ("3/4/26", " 2:30 PM")
expect split("2026-04-03T14:30:00+02:00") == ("2026-04-03", "T14:30:00+02:00")
expect split("46115.75") == ("46115", " 18:00:00")
expect split("46115,00") == ("46115", "")
expect split("46115.9999999") == ("46115", " 23:59:59")
expect split("03.04.2026") == ("03.04.2026", "")
expect split("14:30") == ("14:30", "")
expect split("due: 3/4/26") == ("due: 3/4/26", "")
