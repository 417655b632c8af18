// Decides whether a date is converted. Nothing else does.
import time { Date }
import ./cell { Outcome }
import ./entry { Answer, Entry, Stage, Struck, latest, readings_in }
import ./forms { Form }
import ./readings { Reading, SheetDate, is_on_calendar }

spec fn means(reading: Reading, date: Date) -> Bool {
  (reading.year, reading.month, reading.day) == (date.year, date.month, date.day)
}

spec fn is_left_by_format(date: Date, entry: Entry) -> Bool {
  entry.answer.format is not none
    and (any reading in entry.survivors { reading.format == entry.answer.format })
    and every reading in entry.survivors {
      reading.format != entry.answer.format or means(reading, date)
    }
}

spec fn is_left_by_swap(date: Date, entry: Entry) -> Bool {
  entry.answer.swap is not none
    and not entry.awaits_years
    and entry.survivors.size > 0
    and (every reading in entry.survivors { means(reading, date) })
    and (not entry.is_disputed or every it in entry.struck { it.reading.date() is none })
}

pub type Verdict { pub readonly entry: Entry, pub readonly outcome: Outcome }
  // The evidence converts a date only if every surviving reading is that very date.
  claim if @outcome is :settled(date) {
    @entry.survivors.size > 0 and every reading in @entry.survivors { means(reading, date) }
  }
  // It never converts one that's marked or waiting for the sheet's years, and never to a twin.
  claim if @outcome is :settled(_) { not cell.is_marked(@entry.text) and not @entry.awaits_years }
  claim if @outcome is :settled(_) {
    every reading in @entry.survivors { not reading.is_twin }
  }
  // A uniform date is settled only as itself.
  claim every form: Form {
    if @outcome is :settled(date) and cell.uniform_date(@entry.text, form) is some(own) {
      date == own
    }
  }
  // Where the clues disagree, it converts only a date that has one meaning on the calendar.
  claim if @outcome is :settled(_) and @entry.is_disputed {
    every it in @entry.struck { it.reading.date() is none }
  }
  // Otherwise the user picked the date, or gave an answer that leaves no other.
  claim if @outcome is :chosen(date) and @entry.answer.date != date {
    is_left_by_format(date, @entry) or is_left_by_swap(date, @entry)
  }
  claim if @entry.answer.date is some(date) { @outcome == :chosen(date) }
  // No date leaves as its twin unless the user picked it, or said that its batch has swaps.
  claim if @outcome.date() is some(date) and @entry.answer.date != date {
    (any reading in readings_in(@entry.text) { means(reading, date) })
      or (@outcome is :chosen(_) and @entry.answer.swap is some(:swapped | :some_of_each))
  }
  claim if @entry.awaits_swap() and @entry.answer.date is none { @outcome == :open }
  // Only a twin can get a uniform date marked.
  claim if @outcome == :open and cell.is_uniform(@entry.text) and not cell.is_marked(@entry.text) {
    @entry.allows_twins() or @entry.awaits_years or @entry.is_disputed
  }
  // A date is rejected exactly when nothing on the calendar is left, and the user hasn't fixed it.
  // One that awaits its batch's answer has a reading and its twin left, whatever the hints say.
  claim (@outcome == :rejected)
    == (@entry.answer.date is none
      and not @entry.awaits_swap()
      and every it in @entry.survivors { not is_on_calendar(it.year, it.month, it.day) })

pub fn Verdict.new(take entry: Entry) -> Verdict {
  claim identical(result.entry, old entry)

  outcome = decide(entry)
  Verdict { entry, outcome }
}

fn decide(entry: Entry) -> Outcome {
  if entry.answer.date is some(date) { return :chosen(date) }
  if entry.awaits_swap() { return :open }
  if entry.survivors.all(reading => reading.date() is none) { return :rejected }

  // Left to choose a century, one wrong weekday or one backward row would send a date to 1926.
  if entry.awaits_years and entry.family != :counts { return :open }
  if date_left(entry) is some(date) {
    rests_on_answer = cell.is_marked(entry.text) or entry.survivors.any(it => it.is_twin)
    return if rests_on_answer { :chosen(date) } else { :settled(date) }
  }

  if only_date(entry.in_answered_format()) is some(date) { return :chosen(date) }
  :open
}

// The date that needs neither a pick nor a format answer, if there is one.
fn date_left(entry: Entry) -> SheetDate? {
  if needs_confirming(entry) { none } else { only_date(entry.survivors) }
}

// When an office's clues disagree, one of them is wrong and we can't tell which. So there, a clue
// isn't enough to get rid of a reading that's on the calendar.
fn needs_confirming(entry: Entry) -> Bool {
  (cell.is_marked(entry.text) and (entry.answer.swap is none or not entry.has_twin()))
    or entry.awaits_years
    or (entry.is_disputed and entry.struck.any(it => it.reading.date() is not none))
}

fn only_date(all: [Reading]) -> SheetDate? {
  date = try (try all.first()).date()
  if all.all(reading => reading.date() == date) { date } else { none }
}

spec fn has_twin(reading: Reading) -> Bool {
  reading.day != reading.month
    and is_on_calendar(reading.year, reading.month, reading.day)
    and is_on_calendar(reading.year, reading.day, reading.month)
}

// Caution mustn't turn into asking about everything. In a suspect batch, only a date that has a
// twin may be held back.
pub proof fn a_clear_date_is_converted(entry: Entry, date: SheetDate) {
  require entry.answer == Answer {} and not cell.is_marked(entry.text)
  require not entry.is_disputed and not entry.awaits_years
  require if entry.is_in_question {
    every it: Reading { not (entry.stands_without_hints(it) and has_twin(it)) }
  }

  require entry.survivors.size > 0 and every reading in entry.survivors { means(reading, date) }
  claim Verdict(entry).outcome == :settled(date)

  prove every it: Reading { it.is_reversible() == has_twin(it) }
  prove not entry.awaits_swap()
  prove every it in entry.survivors { not it.is_twin and it.date() == date }
}

// The stage that left a converted date with just one meaning.
pub fn Verdict.settled_at(self) -> Stage? {
  match @outcome {
    :settled(date) => {
      rivals = @entry.struck.filter(it => it.reading.date() != date)
      latest(rivals.map(it => it.reason.stage()))
    }
    :chosen(_) => :answers
    :open | :rejected => none
  }
}

// Whether it's open, or would be but for its office's format answer.
pub fn Verdict.is_up_to_its_format(self) -> Bool {
  @outcome == :open
    or (@outcome is :chosen(_) and @entry.answer.date is none and date_left(@entry) is none)
}

pub fn Verdict.is_swapped_back(self) -> Bool {
  @outcome is :chosen(date) and @entry.reversible().any(it => it.is_twin and it.date() == date)
}

// The different dates that the user can choose among, in the order of their formats.
pub fn Verdict.choices(self) -> List<SheetDate> {
  claim if @entry.awaits_swap() {
    every it: Reading {
      if it.is_reversible() and @entry.stands_without_hints(it) {
        it.date() is some(date) and result.has(date)
      }
    }
  }

  if not @entry.awaits_swap() { return dates_of(@entry.remaining()) }
  offered = @entry.remaining() + @entry.reversible()
  dates_of(
    offered.sorted_by(it => (it.format.map(format => Int(format)) else 0, it.year, it.is_twin))
  )
}

fn dates_of(all: [Reading]) -> List<SheetDate> {
  claim every it in all {
    if it.date() is some(date) { result.has(date) }
  }

  var dates = List<SheetDate>()
  for reading in all {
    if reading.date() is some(date) and not dates.has(date) { dates.push(date) }
  }

  dates
}

// The user picked no date, and this one would follow from their format but for a hint or a weekday.
// The cell is converted all the same, to a date that no reading left in that format has.
pub spec fn Verdict.overrules(self, date: SheetDate) -> Bool {
  opaque

  @entry.answer.date is none
    and @entry.answer.format is some(format)
    and @outcome.date() is some(converted)
    and (every it in @entry.survivors { it.format != format or it.date() != converted })
    and any it in @entry.struck {
      it.reading.format == format
        and it.reading.date() == date
        and it.reason is :wrong_weekday | :earlier_than(_) | :later_than(_)
    }
}

// What the user's format would have given, if the date's own row got it converted to something
// else.
pub fn Verdict.overruled(self) -> List<Struck> {
  claim every date: SheetDate {
    @overrules(date) == (any it in result { it.reading.date() == date })
  }

  format = @entry.answer.format else return []
  if @outcome.date() is none or @entry.answer.date is not none { return [] }
  if not @entry.in_answered_format().is_empty() { return [] }
  @entry.struck_in(format).filter(it => {
    it.reading.date() is not none
      and it.reason is :wrong_weekday | :earlier_than(_) | :later_than(_)
  })
}
