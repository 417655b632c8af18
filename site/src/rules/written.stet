// Takes a cell's text apart, without deciding which number is the day and which is the month.
import time { Date }
import ./names { month_called }
import ./tokens { Number, Token, is_weekday_or_nothing, punctuation, simplify, tokenize }

// Two days have no reading, but still show that their column holds dates.
pub type Shape =
  | numbers(first: Number, second: Number, third: Number)  // 03/04/26
  | around_name(first: Number, month: Int, last: Number)   // 03-Apr-26
  | in_known_order(year: Number, month: Int, day: Number)  // April 3, 26 or 2026/04/03
  | day_count(days: DayCount)                              // 46115
  | two_days                                               // April 3/4 or Mar 3/4, 2026

pub fn Shape.has_full_year(self) -> Bool {
  match self {
    :numbers(_, _, year) | :in_known_order(year, _, _) => year.digits == 4
    :around_name(_, _, _) | :day_count(_) | :two_days => false
  }
}

// A smaller number would be a day before mid-1927, and is far likelier to be a year or a quantity.
pub type DayCount = Int where 10_000 <= it <= 99_999

// `weekdays` has each day that the written weekday could name, and is empty if there's none.
pub data Written { shape: Shape, weekdays: List<Int> = [], has_month_name: Bool = false }

const digits = ascii_set("0123456789")
const non_digits = ascii_set_where(c => c is not '0'..='9')
const non_letters = ascii_set_where(c => c is not 'a'..='z' | 'A'..='Z')

// Reads a date that has no time of day after it. Returns none if the text isn't shaped like one.
pub fn parse(text: Str) -> Written? {
  simple = simplify(text)
  tokens = try tokenize(simple)
  found = try from_tokens(tokens)
  is_range = starts_with_range(simple, found.shape) or may_end_in_range(simple)
  if is_range or is_amount(simple, found) { return none }
  is_two_days = has_days_and_year(simple, tokens) or has_days_alone(simple, found.shape)
  if is_two_days { Written { ..found, shape: :two_days } } else { found }
}

// "Mar 10/11, 2026" may be two days in March, though "mar 10/11/2026" is a Tuesday.
fn has_days_and_year(text: Str, tokens: [Token]) -> Bool {
  [:word(name), :number(_), :number(_), :number(_)] = tokens else return false
  month_called(name) is not none and has_any(text.trim_chars(non_digits), " \t,")
}

// The 11 in "March 10/11" may be a day, though it's a year in "March 10, 11" and "Mar/10/11". A
// short year's place is known only if the date starts with its month's name.
fn has_days_alone(text: Str, shape: Shape) -> Bool {
  :in_known_order(year, _, day) = shape else return false
  if year.digits > 2 or day.digits > 2 { return false }
  name = text.cut_in(digits).0
  after_name = name[name.trim_end_chars(non_letters).size..]
  between = text.trim_chars(non_digits)
  has_any(after_name, " \t")
    and not has_any(after_name, "/-")
    and has_any(between, "/.-")
    and not has_any(between, ",'")
}

fn has_any(text: Str, marks: [u8]) -> Bool { marks.any(mark => text.has(mark)) }

// Whether the only dash comes between two days in rising order, as in "March 24-26" or "10-12/03".
fn starts_with_range(text: Str, shape: Shape) -> Bool {
  is_rising = match shape {
    :numbers(from, to, _) => from.value < to.value
    :in_known_order(to, _, from) => to.digits == 2 and from.value < to.value
    :around_name(_, _, _) | :day_count(_) | :two_days => false
  }

  (before, some(after)) = text.cut('-') else return false
  is_rising and not after.has('-') and tokenize(before)?.count(it => it is :number(_)) == 1
}

// "3/24-26" may be three days in March. Only offices that put the day first write a date that way,
// as in the Nordic "24/3-26".
fn may_end_in_range(text: Str) -> Bool {
  if not text.has('/') or not text.has('-') { return false }
  numbers = text.trim_chars(non_digits)
  [slash, dash] = numbers.split_in(digits).filter(gap => not gap.is_empty()) else return false
  [:number(day), :number(month), :number(year)] = (tokenize(numbers) else []) else return false

  // Any day that 19xx has, 20xx has too.
  slash.has('/')
    and dash.has('-')
    and year is Number { value: 0..=99, digits: 2 }
    and Date.of(2000 + year.value, month.value, day.value) is none
}

// Whether a lone number has punctuation, as in "(46115)". A spreadsheet's ' only marks it as text.
fn is_amount(text: Str, found: Written) -> Bool {
  found.shape is :day_count(_)
    and found.weekdays.is_empty()
    and text.trim().trim_prefix("'").parse_digits(10) is none
}

fn from_tokens(tokens: [Token]) -> Written? {
  if without_weekday(tokens) is some(found) { return found }

  // A word is a weekday only if the rest is a whole date. That tells the "mar" of martes from the
  // "mar" of March.
  with_weekday(try tokens.first(), tokens[1..])
    else with_weekday(try tokens.last(), tokens[..tokens.size - 1])
}

// Whether the text before a time is no more than a date and its weekday. The date may be
// impossible, or have no year.
pub fn is_date_at_most(text: Str) -> Bool {
  simple = simplify(text)
  date = simple.trim_end_chars(punctuation)
  is_whole = parse(date) is some(found) and found.shape != :two_days
  (is_whole and not may_end_in_hour(simple)) or lacks_year(date) or is_weekday_or_nothing(date)
}

// The 9 in "Feb 25, 9 - 5:30" isn't a year, but the start of a range of hours.
fn may_end_in_hour(text: Str) -> Bool {
  start = text.trim_end().strip_suffix("-")?.trim_end() else return false
  date = start.trim_end_chars(digits)
  start[date.size..].to_int() is some(0..=23) and date.bytes is [.., ' ' | ','] and lacks_year(date)
}

// Whether it's a day and a month, with or without a weekday.
fn lacks_year(text: Str) -> Bool {
  match tokenize(text) else [] {
    [first, second] => are_day_and_month(first, second)
    [first, second, third] => (is_weekday(first) and are_day_and_month(second, third))
      or (are_day_and_month(first, second) and is_weekday(third))
    else => false
  }
}

fn are_day_and_month(first: Token, second: Token) -> Bool {
  match (first, second) {
    (:number(one), :number(other)) => one.digits <= 2 and other.digits <= 2
    (:number(day), :word(name)) | (:word(name), :number(day)) =>
      day.digits <= 2 and month_called(name) is not none
    else => false
  }
}

fn is_weekday(token: Token) -> Bool {
  token is :word(word) and not names.weekdays_called(word).is_empty()
}

fn with_weekday(token: Token, rest: [Token]) -> Written? {
  :word(word) = token else return none
  weekdays = names.weekdays_called(word)
  if weekdays.is_empty() { none } else { Written { ..try without_weekday(rest), weekdays } }
}

fn without_weekday(tokens: [Token]) -> Written? {
  Written { shape: try shape_of(tokens), has_month_name: tokens.any(it => it is :word(_)) }
}

fn shape_of(tokens: [Token]) -> Shape? {
  match tokens {
    [:number(packed)] if packed.digits == 8 => unpack(packed.value)
    [:number(count)] if count.digits == 5 => :day_count(try DayCount.of(count.value))
    [:number(first), :number(second), :number(third)] if second.digits <= 2 => {
      if first.digits == 4 { return :in_known_order(first, second.value, third) }
      if first.digits <= 2 { :numbers(first, second, third) } else { none }
    }
    [:number(first), :word(name), :number(last)] => {
      month = try month_called(name)
      if first.digits == 4 { return :in_known_order(first, month, last) }
      if last.digits == 4 { return :in_known_order(last, month, first) }
      :around_name(first, month, last)
    }
    [:word(name), :number(day), :number(year)] => :in_known_order(year, try month_called(name), day)
    else => none
  }
}

// Splits 03042026 or 20260403. No month is 19 or 20, so one can't be taken for the other.
fn unpack(packed: Int) -> Shape? {
  (front, back) = (packed / 10_000, packed % 10_000)
  if back / 100 is 19 | 20 {
    :numbers(pair(front / 100), pair(front % 100), Number { value: back, digits: 4 })
  } else if front / 100 is 19 | 20 {
    :in_known_order(Number { value: front, digits: 4 }, back / 100, pair(back % 100))
  } else {
    none
  }
}

fn pair(value: Int) -> Number { Number { value, digits: 2 } }
