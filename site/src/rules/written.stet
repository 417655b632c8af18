// Takes a cell's text apart, without deciding which number is the day and which is the month.
import ./lookalikes { Lookalike }
import ./names { month_called }
import ./tokens { Number, Token, simplify, tokenize }

pub type Shape =
  | numbers(first: Number, second: Number, third: Number)  // 03/04/26
  | around_name(first: Number, month: Int, last: Number)   // 03-Apr-26
  | in_known_order(year: Number, month: Int, day: Number)  // April 3, 26 or 2026/04/03
  | day_count(days: DayCount)                              // 46115

pub fn Shape.has_full_year(self) -> Bool {
  match self {
    :numbers(_, _, year) | :in_known_order(year, _, _) => year.digits == 4
    :around_name(_, _, _) | :day_count(_) => false
  }
}

// A smaller number would be a day before mid-1927, and is far likelier to be a year or a quantity.
pub type DayCount = Int where 10_000 <= it <= 99_999

// `weekdays` has each day that the written weekday could name, and is empty if there's none.
pub data Written { shape: Shape, weekdays: List<Int> = [], has_month_name: Bool = false }

// A date may still be impossible, but only a date has readings.
pub type Content = date(Written) | lookalike(Lookalike) | other

pub fn Content.as_date(take self) -> Written? {
  if take self is :date(date) { date } else { none }
}

pub fn Content.counts_as_date(self) -> Bool {
  match self {
    :date(_) => true
    :lookalike(it) => it.counts_as_date
    :other => false
  }
}

// Reads text that has no time of day after it.
pub fn content(text: Str) -> Content {
  simple = simplify(text)
  tokens = tokenize(simple) else return :other
  date = from_tokens(tokens) else return :other
  if lookalikes.find(simple, tokens, date) is some(it) { :lookalike(it) } else { :date(date) }
}

pub fn parse(text: Str) -> Written? { content(text).as_date() }

fn from_tokens(tokens: [Token]) -> Written? {
  if without_weekday(tokens) is some(found) { return found }

  // A word is a weekday only if the rest is a whole date. That tells the "mar" of martes from the
  // "mar" of March.
  with_weekday(try tokens.first(), tokens[1..])
    else with_weekday(try tokens.last(), tokens[..tokens.size - 1])
}

fn with_weekday(token: Token, rest: [Token]) -> Written? {
  :word(word) = token else return none
  weekdays = names.weekdays_called(word)
  if weekdays.is_empty() { none } else { Written { ..try without_weekday(rest), weekdays } }
}

fn without_weekday(tokens: [Token]) -> Written? {
  Written { shape: try shape_of(tokens), has_month_name: tokens.any(it => it is :word(_)) }
}

fn shape_of(tokens: [Token]) -> Shape? {
  match tokens {
    [:number(packed)] if packed.digits == 8 => unpack(packed.value)
    [:number(count)] if count.digits == 5 => :day_count(try DayCount.of(count.value))
    [:number(first), :number(second), :number(third)] if second.digits <= 2 => {
      if first.digits == 4 { return :in_known_order(first, second.value, third) }
      if first.digits <= 2 { :numbers(first, second, third) } else { none }
    }
    [:number(first), :word(name), :number(last)] => {
      month = try month_called(name)
      if first.digits == 4 { return :in_known_order(first, month, last) }
      if last.digits == 4 { return :in_known_order(last, month, first) }
      :around_name(first, month, last)
    }
    [:word(name), :number(day), :number(year)] => :in_known_order(year, try month_called(name), day)
    else => none
  }
}

// Splits 03042026 or 20260403. No month is 19 or 20, so one can't be taken for the other.
fn unpack(packed: Int) -> Shape? {
  (front, back) = (packed / 10_000, packed % 10_000)
  if back / 100 is 19 | 20 {
    :numbers(pair(front / 100), pair(front % 100), Number { value: back, digits: 4 })
  } else if front / 100 is 19 | 20 {
    :in_known_order(Number { value: front, digits: 4 }, back / 100, pair(back % 100))
  } else {
    none
  }
}

fn pair(value: Int) -> Number { Number { value, digits: 2 } }
