// One cell's text: what it holds when it comes, and what is written in it when the table leaves.
//
// A date that wasn't converted leaves with a mark in front of it. That stops a spreadsheet from
// guessing at it, and it's what makes a second run harmless: the evidence is different by then,
// since the neighbors have been converted, but only the user's choice can change a marked cell.
import time { Date }
import unicode
import ./forms { Form }
import ./mending
import ./readings { SheetDate }
import ./time_of_day
import ./tokens { Number }
import ./written { Content, Shape, Written }

const open_mark = "[open] "
const rejected_mark = "[rejected] "

// The evidence settles a date, and the user chooses one.
pub type Outcome = settled(date: SheetDate) | chosen(date: SheetDate) | open | rejected

pub type OutcomeKind = settled | chosen | open | rejected

pub fn Outcome.kind(self) -> OutcomeKind {
  match self {
    :settled(_) => :settled
    :chosen(_) => :chosen
    :open => :open
    :rejected => :rejected
  }
}

pub fn Outcome.date(self) -> Date? {
  match self {
    :settled(date) | :chosen(date) => date
    :open | :rejected => none
  }
}

// Whether the cell says that it has no date. Such a cell is left alone.
pub fn is_empty(text: Str) -> Bool {
  // Nothing with a number in it is passed over.
  claim if result {
    every byte in unicode.trim(text).bytes { not byte.is_digit() }
  }

  unicode.trim(text).lower_ascii() is "" | "-" | "–" | "—" | "n/a" | "na" | "none" | "null" | "tbd"
}

pub fn parse(text: Str) -> Written? {
  claim never panics
  claim terminates
  claim if is_uniform(text) {
    result?.shape is some(:in_known_order(year, _, _)) and year.digits == 4
  }

  content(text).as_date()
}

// What a cell holds, apart from its mark and its time.
pub fn content(text: Str) -> Content {
  // A uniform date is read directly, so that it can't be taken for a typed one on a second run.
  named = uniform_date(text, :month_names)
  if (named else uniform_date(text, :iso)) is some(date) {
    (year, day) = (Number { value: date.year, digits: 4 }, Number { value: date.day, digits: 2 })
    shape = Shape.in_known_order(year, date.month, day)
    return :date(Written { shape, has_month_name: named is not none })
  }

  written.content(time_of_day.split(unmarked(text)).date_text())
}

pub fn unmarked(text: Str) -> Str {
  unicode.trim(text.strip_prefix(open_mark) else text.trim_prefix(rejected_mark))
}

pub fn is_marked(text: Str) -> Bool {
  text.starts_with(open_mark) or text.starts_with(rejected_mark)
}

// The date of a cell that's written just as this form has it, with or without a time.
pub fn uniform_date(text: Str, form: Form) -> SheetDate? {
  claim if result is some(date) {
    text.size >= form.size
      and form.read(text.bytes[..form.size]) == date
      and (text.size == form.size or time_of_day.is_time(text.bytes[form.size..]))
  }

  if text.size < form.size { return none }
  date = try form.read(text.bytes[..form.size])
  clock = text.bytes[form.size..]
  if form == :month_names and clock.first() == 'T' { return none }
  if time_of_day.is_suffix(clock) { date } else { none }
}

pub fn is_in_form(text: Str, form: Form) -> Bool { uniform_date(text, form) is not none }

pub fn is_uniform(text: Str) -> Bool { is_in_form(text, :iso) or is_in_form(text, :month_names) }

pub fn is_in_form_or_marked(text: Str, form: Form) -> Bool {
  is_in_form(text, form) or is_marked(text)
}

pub fn rewrite(text: Str, outcome: Outcome, form: Form = :iso) -> Text {
  claim is_in_form_or_marked(result, form)
  claim if is_marked(text) and outcome is not :chosen(_) { result == text }
  claim if is_in_form(text, form) and outcome is :settled(_) | :rejected { result == text }
  claim if outcome is :open and not is_marked(text) { result == "[open] {text}" }
  claim if outcome is :rejected { result == text or result == "[rejected] {text}" }
  claim if is_marked(result) {
    outcome is :open | :rejected or (outcome is :settled(_) and is_marked(text))
  }

  claim if outcome is :chosen(date) { uniform_date(result, form) == date }
  claim if outcome is :settled(date) and not is_in_form_or_marked(text, form) {
    uniform_date(result, form) == date
  }

  if is_marked(text) and outcome is not :chosen(_) { return text }
  if is_in_form(text, form) and outcome is :settled(_) | :rejected { return text }
  match outcome {
    :settled(date) => in_form(date, time_of_day.split(unmarked(text)).clock, form)
    :chosen(date) => in_form(date, mending.time_kept(unmarked(text), date), form)
    :open => "{open_mark}{text}"
    :rejected => "{rejected_mark}{text}"
  }
}

fn in_form(date: SheetDate, clock: Str, form: Form) -> Text {
  proved require time_of_day.is_suffix(clock)
  claim uniform_date(result, form) == date and not is_marked(result)

  (start, rest) = (form.write(date), form.write_time(clock))
  prove time_of_day.is_suffix(rest) by {
    if rest != clock { time_of_day.may_start_with_a_space(clock, rest) }
  }

  text = "{start}{rest}"
  prove text.bytes[..form.size] == start.bytes and text.bytes[form.size..] == rest.bytes
  text
}

// This holds whatever the evidence makes of the cell on the second run, unless it suspects a
// uniform date. consequences.stet proves that it doesn't.
pub proof fn a_second_run_changes_no_cell(text: Str, first: Outcome, second: Outcome, form: Form) {
  require second is not :chosen(_)
  require second != :open or is_marked(rewrite(text, first, form: form))
  claim rewrite(rewrite(text, first, form: form), second, form: form)
    == rewrite(text, first, form: form)
}
