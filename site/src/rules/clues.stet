// The evidence that a date carries in its own cell.
import ./entry { Entry, Reason }
import ./grounds { has_grounds_in_cell }
import ./readings { Reading }

pub type Year = Int where 1900 <= it <= 2099, "Give a year from 1900 to 2099."

// The years that the user says the sheet covers.
pub data Years { first: Year, last: Year } where first <= last

pub fn Years.has(self, year: Int) -> Bool { @first <= year <= @last }

pub fn Years.label(self) -> Text {
  if @first == @last { "{@first}" } else { "{@first}–{@last}" }
}

pub fn apply(edit entry: Entry, years: Years?) {
  claim entry.is_same_cell(old entry)
  claim every it in entry.struck {
    (old entry.struck).has(it) or has_grounds_in_cell(it, entry, years)
  }

  // A year that's written in full is believed, even if the user didn't expect it.
  limit: Years? = if entry.has_full_year { none } else { years }
  entry.awaits_years = not entry.has_full_year and years is none
  weekdays = entry.weekdays
  entry.strike(reading => objection(reading, limit, weekdays))
}

// A reading such as 31 April is left standing, though it can never be converted. It's far likelier
// to be a slip than a sign of another format, and striking it would turn 31/04/26 into 2031.
fn objection(reading: Reading, years: Years?, weekdays: [Int]) -> Reason? {
  // A real date is struck exactly when it goes against a clue.
  claim if reading.date() is some(date) {
    (result is none)
      == ((if years is some(span) { span.first <= date.year <= span.last })
        and (weekdays.is_empty() or weekdays.has(date.weekday())))
  }

  if reading.month is not 1..=12 or reading.day is not 1..=31 { return :impossible_number }
  if years is some(span) and not span.has(reading.year) { return :outside_years }
  if weekdays.is_empty() { return none }
  if weekdays.has((try reading.date()).weekday()) { none } else { :wrong_weekday }
}
