// One date in the sheet, with each of its readings and whatever has been held against them.
import ./batches { Batch, Kind, Swap }
import ./cell
import ./formats { Family, Format }
import ./forms { Form }
import ./readings { Reading, SheetDate }

// The kinds of evidence, in the order in which they're told.
pub type Stage = as_written | months | years | weekdays | hints | answers

pub fn latest(stages: [Stage]) -> Stage { stages.max_by(stage => Int(stage)) else :as_written }

pub type Reason =
  | impossible_number
  | outside_years
  | wrong_weekday
  | replaced_by_twin
  | earlier_than(column: Size)
  | later_than(column: Size)
  | format_ruled_out(stage: Stage)

pub fn Reason.stage(self) -> Stage {
  match self {
    :impossible_number => :months
    :outside_years => :years
    :wrong_weekday => :weekdays
    // The twin carries on in its place, so this settles nothing and cuts no format at any stage.
    :replaced_by_twin => :as_written
    :earlier_than(_) | :later_than(_) => :hints
    :format_ruled_out(stage) => stage
  }
}

// Both count from 0, and the row of headings counts as a row.
pub data Place { row: Size, column: Size }

pub spec fn Place.is_before(self, other: Place) -> Bool {
  @row < other.row or (@row == other.row and @column < other.column)
}

pub data Struck { reading: Reading, reason: Reason }

// What the user has said: which date this very cell is, which format its office uses, or whether
// its batch was swapped.
pub data Answer { date: SheetDate? = none, format: Format? = none, swap: Swap? = none }

pub type Entry {
  pub readonly place: Place,
  pub readonly office: Text,
  pub readonly text: Text,
  pub readonly weekdays: List<Int>,
  pub readonly family: Family?,
  pub readonly kind: Kind?,
  pub readonly has_full_year: Bool,
  pub readonly survivors: List<Reading>,
  pub readonly struck: List<Struck> = [],
  // Whether its batch is suspect, and the user hasn't answered for it.
  pub readonly is_in_question: Bool = false,
  pub readonly answer: Answer = Answer {},
  // Whether its year isn't written in full, and the user hasn't said which years to expect.
  pub awaits_years: Bool = false,
  // Whether the clues from this office contradict each other.
  pub is_disputed: Bool = false,
}
  // Each reading of the text survives or has been struck, and there are no others but their twins.
  claim every reading in readings_in(@text) {
    @survivors.has(reading) or any it in @struck { it.reading == reading }
  }
  claim every reading in @survivors {
    if reading.is_twin {
      reading.is_reversible() and any it in readings_in(@text) { it.twin() == reading }
    } else {
      readings_in(@text).has(reading)
    }
  }
  claim if @answer.swap is not some(:swapped | :some_of_each) and not @is_in_question {
    every reading in @survivors { not reading.is_twin }
  }
  claim not @is_in_question or @answer.swap is none
  claim if (any it in @struck { it.reason == :replaced_by_twin }) {
    (any reading in @survivors { reading.is_twin })
      or any it in @struck { it.reading.is_twin and it.reading.is_reversible() }
  }
  claim if cell.is_uniform(@text) {
    @has_full_year and @family is none and readings_in(@text).size <= 1
  }
  claim every form: Form {
    if cell.uniform_date(@text, form) is some(date) {
      every it in readings_in(@text) { it.date() == date }
    }
  }
  claim @weekdays == weekdays_in(@text) and @has_full_year == has_full_year_in(@text)
  claim every reading in readings_in(@text) { reading.format?.family == @family }

pub spec fn readings_in(text: Str) -> [Reading] {
  opaque

  written = cell.parse(text) else return []
  readings.readings_of(written.shape)
}

spec fn weekdays_in(text: Str) -> [Int] {
  opaque

  cell.parse(text)?.weekdays else []
}

spec fn has_full_year_in(text: Str) -> Bool {
  opaque

  cell.parse(text)?.shape.has_full_year() else false
}

pub fn Entry.new(text: Str, place: Place = Place { row: 0, column: 0 }, office: Str = "") -> Entry {
  written = cell.parse(text)
  all = written.map(it => readings.readings_of(it.shape)) else []
  Entry {
    place,
    office,
    text,
    weekdays: written?.weekdays else [],
    family: all.first()?.format?.family,
    kind: if written is some(found) { batches.kind_of(found) } else { none },
    has_full_year: written?.shape.has_full_year() else false,
    survivors: all,
  }
}

// A pick stands under any answer, so it's then the cell's only reading, and is in no batch. The
// text changes too, since an entry has only the readings of its text.
pub fn Entry.keep_only_pick(edit self) {
  date = @answer.date else return
  self = Entry {
    place: @place,
    office: @office,
    text: Form.iso.write(date),
    weekdays: [],
    family: none,
    kind: none,
    has_full_year: true,
    survivors: [Reading { format: none, year: date.year, month: date.month, day: date.day }],
  }
}

pub fn Entry.set_answer(edit self, answer: Answer) {
  require answer.swap == @answer.swap or not @allows_twins()

  @answer = answer
}

pub fn Entry.batch(self) -> Batch? {
  Batch {
    office: @office,
    column: @place.column,
    kind: try @kind,
    is_marked: cell.is_marked(@text),
  }
}

pub spec fn are_in_order(entries: [Entry]) -> Bool {
  every later in 0..entries.size {
    every earlier in 0..later { entries[earlier].place.is_before(entries[later].place) }
  }
}

// Evidence may change an entry's readings, but none of this.
pub spec fn Entry.is_same_cell(self, other: Entry) -> Bool {
  @place == other.place
    and @office == other.office
    and @text == other.text
    and @weekdays == other.weekdays
    and @family == other.family
    and @kind == other.kind
    and @has_full_year == other.has_full_year
    and @answer == other.answer
}

pub fn Entry.allows_twins(self) -> Bool {
  @is_in_question or @answer.swap is some(:swapped | :some_of_each)
}

// Adding twins may put a date in question, or replace a reading with its twin, and strikes no
// other.
pub spec fn Entry.is_twinned(self, before: Entry, is_suspect: Bool) -> Bool {
  @is_same_cell(before)
    and @awaits_years == before.awaits_years
    and @is_disputed == before.is_disputed
    and @is_in_question == (before.is_in_question or (is_suspect and @answer.swap is none))
    and every it in @struck {
      before.struck.has(it)
        or (it.reason == :replaced_by_twin
          and @answer.swap == :swapped
          and it.reading.twin() is not none)
    }
}

// A reading that its own cell has struck gets no twin, so a weekday is checked as it was written.
pub fn Entry.add_twins(edit self, is_suspect: Bool) {
  claim @is_twinned(old self, is_suspect)
  claim every it in old @survivors {
    if @allows_twins() and it.twin() is some(twin) { @survivors.has(twin) }
  }

  if is_suspect and @answer.swap is none { @is_in_question = true }
  if not @allows_twins() { return }
  var all = List<Reading>()
  for reading in @survivors {
    // A reading is replaced only by putting its twin forward.
    invariant identical(@struck, old @struck) or any it in all { it.is_twin }

    if @answer.swap == :swapped and reading.twin() is not none {
      @struck.push(Struck { reading, reason: :replaced_by_twin })
    } else {
      all.push(reading)
    }

    if reading.twin() is some(twin) { all.push(twin) }
  }

  @survivors = all
}

// Nothing but a hint has been held against this reading, in its own row or through its office.
pub spec fn Entry.stands_without_hints(self, reading: Reading) -> Bool {
  @survivors.has(reading)
    or any it in @struck { it.reading == reading and it.reason.stage() == :hints }
}

// The twins, and the readings that have one, whatever the hints say.
pub fn Entry.reversible(self) -> List<Reading> {
  claim every it: Reading {
    result.has(it) == (it.is_reversible() and @stands_without_hints(it))
  }

  hinted = @struck.filter(it => it.reason.stage() == :hints).map(it => it.reading)
  (@survivors + hinted).filter(reading => reading.is_reversible())
}

pub fn Entry.has_twin(self) -> Bool {
  @survivors.any(reading => reading.is_reversible())
    or @struck.any(it => it.reason.stage() == :hints and it.reading.is_reversible())
}

// Whether it has to stay open until the user picks it, or answers for its batch.
pub fn Entry.awaits_swap(self) -> Bool { @is_in_question and @has_twin() }

// Strikes out each surviving reading that there's an objection to. This is the only way in which
// evidence acts, so it can never invent a date, or drop one without a reason.
pub fn Entry.strike(edit self, objection: pure fn(Reading) -> Reason?) {
  proved require every it in @survivors { objection(it) != :replaced_by_twin }
  claim @survivors == (old @survivors).filter(reading => objection(reading) is none)
  claim @survivors.size + @struck.size == old @survivors.size + old @struck.size
  claim every it in @struck { (old @struck).has(it) or objection(it.reading) == it.reason }

  var kept = List<Reading>()
  for at, reading in @survivors {
    invariant every done in @survivors[..at] {
      kept.has(done) or any it in @struck { it.reading == done }
    }

    match objection(reading) {
      some(reason) => @struck.push(Struck { reading, reason })
      none => kept.push(reading)
    }
  }

  @survivors = kept
}

// Strikes out a format's readings. One that's struck already keeps the earlier of its two reasons.
pub fn Entry.rule_out(edit self, format: Format, stage: Stage) {
  claim every it in @survivors { it.format != format }
  claim every it in @struck {
    (old @struck).has(it) or (it.reading.format == format and it.reason == :format_ruled_out(stage))
  }

  reason = Reason.format_ruled_out(stage)
  for edit it in @struck {
    if it.reading.format == format and Int(stage) < Int(it.reason.stage()) { it.reason = reason }
  }

  @strike(reading => if reading.format == format { reason } else { none })
}

pub fn Entry.struck_in(self, format: Format?) -> List<Struck> {
  @struck.filter(it => it.reading.format == format)
}

// A date that's impossible, or that the user has corrected, says nothing about its neighbors.
pub fn Entry.is_evidence(self) -> Bool {
  @survivors.any(reading => reading.date() is some(date) and (@answer.date else date) == date)
}

// The surviving readings in the format that the user gave, or all of them if none is.
pub fn Entry.remaining(self) -> List<Reading> {
  answered = @in_answered_format()
  if answered.is_empty() { @survivors } else { answered }
}

pub fn Entry.in_answered_format(self) -> List<Reading> {
  @survivors.filter(reading => reading.format is not none and reading.format == @answer.format)
}
