// Whether a cell keeps its time when the user chooses its date. That date replaces all that comes
// before the time, which may have been part of what the time means, as in "25/02/2026 PM 2:30".
import ./names { month_called }
import ./readings { SheetDate, readings_of }
import ./time_of_day
import ./tokens { Token, is_weekday_or_nothing, punctuation, simplify, tokenize }
import ./written

const digits = ascii_set("0123456789")

// The time that stays, or else nothing. The text has no mark.
pub fn time_kept(text: Str, date: SheetDate) -> Text {
  claim time_of_day.is_suffix(result)

  parts = time_of_day.split(text)
  if parts.clock.is_empty() { return "" }

  // To choose one of the cell's own readings is to agree that all of it is a date. So the 12 in
  // "2 Mar 12 - 5:30" is then a year, though it could have been an hour.
  if can_mean(parts.date_text(), date) { return parts.clock }
  if is_date_at_most(parts.before) { parts.clock } else { "" }
}

fn can_mean(text: Str, date: SheetDate) -> Bool {
  found = written.parse(text) else return false
  readings_of(found.shape).any(it => it.date() == date or it.twin()?.date() == date)
}

// Whether the text before a time is no more than a date and its weekday. The date may be
// impossible, or have no year.
fn is_date_at_most(text: Str) -> Bool {
  simple = simplify(text)
  date = simple.trim_end_chars(punctuation)
  is_whole = written.parse(date) is not none
  (is_whole and not may_end_in_hour(simple)) or lacks_year(date) or is_weekday_or_nothing(date)
}

// The 9 in "Feb 25, 9 - 5:30" isn't a year, but the start of a range of hours.
fn may_end_in_hour(text: Str) -> Bool {
  start = text.trim_end().strip_suffix("-")?.trim_end() else return false
  date = start.trim_end_chars(digits)
  start[date.size..].to_int() is some(0..=23) and date.bytes is [.., ' ' | ','] and lacks_year(date)
}

// Whether it's a day and a month, with or without a weekday.
fn lacks_year(text: Str) -> Bool {
  match tokenize(text) else [] {
    [first, second] => are_day_and_month(first, second)
    [first, second, third] => (is_weekday(first) and are_day_and_month(second, third))
      or (are_day_and_month(first, second) and is_weekday(third))
    else => false
  }
}

fn are_day_and_month(first: Token, second: Token) -> Bool {
  match (first, second) {
    (:number(one), :number(other)) => one.digits <= 2 and other.digits <= 2
    (:number(day), :word(name)) | (:word(name), :number(day)) =>
      day.digits <= 2 and month_called(name) is not none
    else => false
  }
}

fn is_weekday(token: Token) -> Bool {
  token is :word(word) and not names.weekdays_called(word).is_empty()
}
