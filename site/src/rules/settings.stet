// Everything that the user has said about a sheet.
import json { Json }
import time { Date }
import ./batches { Batch, Swap }
import ./clues { Years }
import ./entry { Place }
import ./formats { Family, Format }
import ./hints { Hint }
import ./readings { SheetDate }
import ./sheet { Sheet }

// Until the user says who wrote what, no row is evidence for another.
pub type Offices = unknown | just_one | named_in(column: Size)

pub data FormatAnswer { office: Text, format: Format }
pub data DateAnswer { place: Place, date: Date }
pub data SwapAnswer { batch: Batch, swap: Swap }

pub data Settings {
  has_headings: Bool = true,
  offices: Offices = :unknown,
  date_columns: List<Size> = [],
  years: Years? = none,
  hints: List<Hint> = [],
  // The offices whose people don't all use one format.
  mixed_offices: List<Text> = [],
  formats: List<FormatAnswer> = [],
  dates: List<DateAnswer> = [],
  swaps: List<SwapAnswer> = [],
}

pub Settings is Json

pub fn Settings.fits(self, sheet: Sheet) -> Bool {
  @date_columns.all(column => column < sheet.width())
    and not (@offices is :named_in(office_column) and office_column >= sheet.width())
    and @dates.all(answer => SheetDate.of(answer.date) is not none)
}

pub fn Settings.first_row(self) -> Size {
  if @has_headings { 1 } else { 0 }
}

pub fn Settings.has_answers(self) -> Bool {
  not @formats.is_empty() or not @dates.is_empty() or not @swaps.is_empty()
}

// Rows that name no office could be from anywhere.
pub fn Settings.shares_format(self, office: Str) -> Bool {
  not office.is_empty() and not @mixed_offices.has(office)
}

pub fn Settings.format_for(self, office: Str, family: Family?) -> Format? {
  claim if result is some(format) {
    format.family == family and any it in @formats { it.office == office and it.format == format }
  } else {
    every it in @formats { it.office != office or it.format.family != family }
  }

  @formats.first_where(it => it.office == office and it.format.family == family)?.format
}

pub fn Settings.date_for(self, place: Place) -> Date? {
  claim if result is some(date) {
    @dates.has(DateAnswer { place, date })
  } else {
    every it in @dates { it.place != place }
  }

  @dates.first_where(it => it.place == place)?.date
}

pub fn Settings.swap_for(self, batch: Batch?) -> Swap? {
  claim if result is some(swap) {
    any it in @swaps { it.batch == batch and it.swap == swap }
  } else {
    every it in @swaps { it.batch != batch }
  }

  @swaps.first_where(it => it.batch == batch)?.swap
}

// What was said about the old offices doesn't carry over, even to one that has the same name.
pub fn Settings.set_offices(edit self, offices: Offices) {
  if offices == @offices { return }
  (@offices, @mixed_offices, @formats, @swaps) = (offices, [], [], [])
}

pub fn Settings.set_date_column(edit self, column: Size, has_dates: Bool) {
  @date_columns.retain(other => other != column)
  if has_dates {
    @date_columns.push(column)
    @date_columns.sort()
  } else {
    @hints.retain(hint => hint.earlier != column and hint.later != column)
    @dates.retain(answer => answer.place.column != column)
    @swaps.retain(answer => answer.batch.column != column)
  }
}

// Whether a hint is new, and agrees with the others.
pub fn Settings.can_add(self, hint: Hint) -> Bool {
  not hints.with_implied(@hints).has(hint) and not hints.are_circular(@hints + [hint])
}

pub fn Settings.set_mixed(edit self, office: Str, is_mixed: Bool) {
  @mixed_offices.retain(other => other != office)
  if is_mixed { @mixed_offices.push(office) }
}

// An answer of none takes the last one back.
pub fn Settings.answer_format(edit self, office: Str, family: Family, answer: Format?) {
  // An answer is about one office's dates in one family, and no others.
  claim every it: FormatAnswer {
    if it.office != office or (it.format.family != family and it.format != answer) {
      @formats.has(it) == (old @formats).has(it)
    }
  }

  claim if answer is none or answer?.family == family { @format_for(office, family) == answer }

  if @format_for(office, family) == answer { return }
  @formats.retain(it => it.office != office or it.format.family != family)
  if answer is some(format) { @formats.push(FormatAnswer { office, format }) }
}

pub fn Settings.answer_date(edit self, place: Place, answer: SheetDate?) {
  claim @date_for(place) == answer
  claim every it: DateAnswer {
    if it.place != place { @dates.has(it) == (old @dates).has(it) }
  }

  if @date_for(place) == answer { return }
  @dates.retain(it => it.place != place)
  if answer is some(date) { @dates.push(DateAnswer { place, date }) }
}

pub fn Settings.answer_swap(edit self, batch: Batch, answer: Swap?) {
  claim @swap_for(batch) == answer
  claim every it: SwapAnswer {
    if it.batch != batch { @swaps.has(it) == (old @swaps).has(it) }
  }

  if @swap_for(batch) == answer { return }
  @swaps.retain(it => it.batch != batch)
  if answer is some(swap) { @swaps.push(SwapAnswer { batch, swap }) }
}
