// Text that looks like a date, but is rejected for what else it could mean. It has no readings, so
// it's never evidence. A new rule of this sort goes in `find`, and a new sort in the table.
import time { Date }
import unicode
import ./cell
import ./names { month_called }
import ./tokens { Number, Token, tokenize }
import ./written { Content, Shape, Written }

const digits = ascii_set("0123456789")
const non_digits = ascii_set_where(c => c is not '0'..='9')
const non_letters = ascii_set_where(c => c is not 'a'..='z' | 'A'..='Z')

// One that `counts_as_date` shows the guess that its column holds dates and its row isn't headings,
// or else it would leave with no mark. A single column that starts with one that `keeps_commas`
// isn't cut at them.
pub table Lookalike | counts_as_date: Bool | keeps_commas: Bool {
  range             | false                | false  // March 24-26 or 10-12/03
  amount            | false                | false  // (46115)
  two_days          | true                 | true   // March 10/11 or Mar 10/11, 2026
  near_miss         | true                 | false  // 03/04/2026 (FR) or 3/24-26
}

// What else the text could be, though its tokens make this date.
pub fn find(text: Str, tokens: [Token], date: Written) -> Lookalike? {
  if starts_with_range(text, date.shape) or may_end_in_range(text) { return :range }
  if is_amount(text, date) { return :amount }
  if has_days_and_year(text, tokens) or has_days_alone(text, date.shape) { return :two_days }
  none
}

// A cell's content, with the near misses told apart. A near miss is any text, even a range or an
// amount, that would count as a date but for its capitals and slashes. It's rejected either way, so
// only the guess pays for this second look.
pub fn with_near_misses(text: Str) -> Content {
  content = cell.content(text)
  if content.counts_as_date() { return content }
  plain = cell.content(unicode.lower(text).replace("/", " "))
  if plain.counts_as_date() { :lookalike(:near_miss) } else { content }
}

// Whether the only dash comes between two days in rising order, as in "March 24-26" or "10-12/03".
fn starts_with_range(text: Str, shape: Shape) -> Bool {
  is_rising = match shape {
    :numbers(from, to, _) => from.value < to.value
    :in_known_order(to, _, from) => to.digits == 2 and from.value < to.value
    :around_name(_, _, _) | :day_count(_) => false
  }

  (before, some(after)) = text.cut('-') else return false
  is_rising and not after.has('-') and tokenize(before)?.count(it => it is :number(_)) == 1
}

// "3/24-26" may be three days in March. Only offices that put the day first write a date that way,
// as in the Nordic "24/3-26".
fn may_end_in_range(text: Str) -> Bool {
  if not text.has('/') or not text.has('-') { return false }
  numbers = text.trim_chars(non_digits)
  [slash, dash] = numbers.split_in(digits).filter(gap => not gap.is_empty()) else return false
  [:number(day), :number(month), :number(year)] = (tokenize(numbers) else []) else return false

  // Any day that 19xx has, 20xx has too.
  slash.has('/')
    and dash.has('-')
    and year is Number { value: 0..=99, digits: 2 }
    and Date.of(2000 + year.value, month.value, day.value) is none
}

// Whether a lone number has punctuation, as in "(46115)". A spreadsheet's ' only marks it as text.
fn is_amount(text: Str, found: Written) -> Bool {
  found.shape is :day_count(_)
    and found.weekdays.is_empty()
    and text.trim().trim_prefix("'").parse_digits(10) is none
}

// "Mar 10/11, 2026" may be two days in March, though "mar 10/11/2026" is a Tuesday.
fn has_days_and_year(text: Str, tokens: [Token]) -> Bool {
  [:word(name), :number(_), :number(_), :number(_)] = tokens else return false
  month_called(name) is not none and has_any(text.trim_chars(non_digits), " \t,")
}

// The 11 in "March 10/11" may be a day, though it's a year in "March 10, 11" and "Mar/10/11". A
// short year's place is known only if the date starts with its month's name.
fn has_days_alone(text: Str, shape: Shape) -> Bool {
  :in_known_order(year, _, day) = shape else return false
  if year.digits > 2 or day.digits > 2 { return false }
  name = text.cut_in(digits).0
  after_name = name[name.trim_end_chars(non_letters).size..]
  between = text.trim_chars(non_digits)
  has_any(after_name, " \t")
    and not has_any(after_name, "/-")
    and has_any(between, "/.-")
    and not has_any(between, ",'")
}

fn has_any(text: Str, marks: [u8]) -> Bool { marks.any(mark => text.has(mark)) }
