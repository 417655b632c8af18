// Puts the evidence into words.
import time { Date }
import ../rules/batches { Batch }
import ../rules/cell
import ../rules/entry { Entry, Struck }
import ../rules/habits { Exclusion }
import ../rules/readings { Reading }
import ../rules/verdict { Verdict }

const weekdays = ["Monday", "Tuesday", "Wednesday", "Thursday", "Friday", "Saturday", "Sunday"]

// The month is always spelled out, so that the page's own dates can't be misread.
pub fn date(day: Date) -> Text {
  "{day.day} {time.month_names[day.month - 1][..3]} {day.year}"
}

pub fn weekday(day: Date) -> Text { weekdays[day.weekday() - 1] }

pub fn office(name: Str) -> Text {
  if name.is_empty() { "No office" } else { name }
}

pub fn batch(named: Batch, heading: Str) -> Text {
  marked = if named.is_marked { "marked " } else { "" }
  "{office(named.office)}, {marked}{named.kind.label} in {heading}"
}

pub fn capitalized(text: Str) -> Text {
  first = text.first_chars(1)
  "{first.upper_ascii()}{text[first.size..]}"
}

pub fn why_struck(struck: Struck, headings: [Text]) -> Text {
  objection(struck, spelled_out(struck.reading), headings)
}

pub fn why_overruled(struck: Struck, headings: [Text]) -> Text {
  format = struck.reading.format else panic("only a reading in a format can be an answer's")
  but = objection(struck, "that", headings)
  "Your answer of {format.label} would give {spelled_out(struck.reading)}. But {but}"
}

fn spelled_out(reading: Reading) -> Text { reading.date().map(it => date(it)) else "that" }

// `spelled` is what to call the reading's date.
fn objection(struck: Struck, spelled: Str, headings: [Text]) -> Text {
  Reading { format, year, month, day, .. } = struck.reading
  match struck.reason {
    :impossible_number if month is 1..=12 => "no month has a day {day}"
    :impossible_number => "there is no month {month}"
    :outside_years => "{year} is outside the sheet's years"
    :wrong_weekday =>
      "{spelled} is a {struck.reading.date().map(it => weekday(it)) else "different day"}"
    :replaced_by_twin => "you said that its day and month were swapped"
    :earlier_than(column) => "{spelled} would be before the {headings[column]} date"
    :later_than(column) => "{spelled} would be after the {headings[column]} date"
    :format_ruled_out(_) => "the office's other dates aren't {format?.label else "like that"}"
  }
}

pub fn why_too_long(reading: Reading) -> Text {
  require 1 <= reading.month <= 12

  length = time.days_in_month(reading.year, reading.month)
  "{time.month_names[reading.month - 1]} {reading.year} has only {length} days"
}

pub fn why_excluded(exclusion: Exclusion, headings: [Text]) -> Text {
  match most_telling(exclusion.witness.struck_in(exclusion.format)) {
    some(struck) => why_struck(struck, headings)
    none => "its year is at the other end"
  }
}

pub fn why_rejected(entry: Entry, headings: [Text]) -> Text {
  if entry.survivors.last() is some(slip) { return why_too_long(slip) }
  match most_telling(entry.struck) {
    some(struck) => capitalized(why_struck(struck, headings))
    none => "This can't be read as a date"
  }
}

pub fn why_open(verdict: Verdict) -> Text {
  entry = verdict.entry
  if entry.awaits_years { return "It needs the sheet's years" }
  if entry.awaits_swap() { return "A spreadsheet may have swapped its day and month" }
  if entry.is_disputed { return "The office's clues disagree" }
  if verdict.choices().size > 1 { return "It can be read in {verdict.choices().size} ways" }
  if entry.remaining().last_where(reading => reading.date() is none) is some(slip) {
    return "It may be a slip, since {why_too_long(slip)}"
  }

  "An earlier run left it for you to choose"
}

// The reading that lasted longest is the one that a person would have had in mind.
fn most_telling(struck: [Struck]) -> Struck? {
  struck.max_by(it => (Int(it.reason.stage()), it.reading.year))
}
