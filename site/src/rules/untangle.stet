// Runs every stage over a sheet.
import ./batches { Batch, Swap }
import ./cell
import ./clues
import ./entry { Answer, Entry, Place, Struck, readings_in }
import ./formats { Family }
import ./forms { Form }
import ./grounds { has_grounds_in_row, is_judged_by_row }
import ./habits { Habit }
import ./hints
import ./offices { is_office_of, office_names }
import ./settings { Settings }
import ./sheet { Sheet }
import ./suspicion { Suspicion }
import ./verdict { Verdict }

pub type Findings {
  pub readonly habits: List<Habit>,
  pub readonly suspects: Map<Batch, Suspicion>,
  pub readonly verdicts: List<Verdict>,
  // The table as it leaves, and the form of its dates.
  pub readonly rows: List<List<Text>>,
  pub readonly form: Form,
}
  // The verdicts are in the sheet's order, and no cell has two.
  claim are_in_order(@verdicts)
  claim every it in @verdicts { is_carried_out(it, @rows, @form) }
  // A converted date leaves as that very day, in the table's form, however it came.
  claim every it in @verdicts {
    if it.outcome.date() is some(date) {
      cell.uniform_date(@rows[it.entry.place.row][it.entry.place.column], @form) == date
    }
  }

spec fn are_in_order(verdicts: [Verdict]) -> Bool {
  every later in 0..verdicts.size {
    every earlier in 0..later {
      verdicts[earlier].entry.place.is_before(verdicts[later].entry.place)
    }
  }
}

spec fn is_carried_out(verdict: Verdict, rows: [List<Text>], form: Form) -> Bool {
  Place { row, column } = verdict.entry.place
  row < rows.size
    and column < rows[row].size
    and rows[row][column] == cell.rewrite(verdict.entry.text, verdict.outcome, form: form)
    and cell.is_finished(rows[row][column], form)
}

pub fn Findings.verdict_at(self, place: Place) -> read Verdict? {
  claim if result is some(it) { it.entry.place == place and @verdicts.has(it) }
  claim if result is none {
    every it in @verdicts { it.entry.place != place }
  }

  index = @verdicts.partition_point(
    it => (it.entry.place.row, it.entry.place.column) < (place.row, place.column)
  )
  found = try @verdicts.get(index)
  if found.entry.place == place { found } else { none }
}

pub spec fn is_date_cell(place: Place, sheet: Sheet, settings: Settings) -> Bool {
  settings.first_row() <= place.row < sheet.rows.size
    and place.column < sheet.rows[place.row].size
    and settings.date_columns.has(place.column)
    and not cell.is_empty(sheet.rows[place.row][place.column])
}

// An entry holds its own cell's text and its own row's office, and no answer but those that the
// user gave.
spec fn is_from(entry: Entry, sheet: Sheet, settings: Settings) -> Bool {
  is_date_cell(entry.place, sheet, settings)
    and entry.text == sheet.rows[entry.place.row][entry.place.column]
    and is_office_of(entry.office, sheet.rows[entry.place.row], settings.offices)
    and entry.answer.date == settings.date_for(entry.place)
    and entry.answer.format == settings.format_for(entry.office, entry.family)
    and entry.answer.swap == settings.swap_for(entry.batch())
}

// The table has the sheet's shape, and differs from it only in its date cells.
spec fn keeps_other_cells(rows: [List<Text>], sheet: Sheet, settings: Settings) -> Bool {
  rows.size == sheet.rows.size and every row in 0..rows.size {
    rows[row].size == sheet.rows[row].size and every column in 0..rows[row].size {
      is_date_cell(Place { row, column }, sheet, settings)
        or rows[row][column] == sheet.rows[row][column]
    }
  }
}

// A habit rests on this sheet's own dates, each judged by its row alone, so no conclusion can be
// its own evidence. It rules nothing out for an office that mixes formats, or for rows that name
// none.
spec fn is_founded(habit: Habit, sheet: Sheet, settings: Settings) -> Bool {
  every it in habit.exclusions {
    habit.office != ""
      and not settings.mixed_offices.has(habit.office)
      and is_from(it.witness, sheet, settings)
      and is_judged_by_row(it.witness, settings.years, settings.hints)
  }
}

// Each reading that was struck goes against its own row, or the habit of its own office and family.
spec fn is_judged_fairly(entry: Entry, habits: [Habit], settings: Settings) -> Bool {
  every it in entry.struck {
    has_grounds_in_row(it, entry, settings.years, settings.hints)
      or goes_against_habit(it, entry.office, entry.family, habits)
  }
}

spec fn goes_against_habit(struck: Struck, office: Str, family: Family?, habits: [Habit]) -> Bool {
  opaque

  any habit in habits {
    habit.office == office and habit.family == family and habit.rules_out(struck)
  }
}

// Every date is in this form or marked, as it is when a sheet leaves.
spec fn is_finished_in(form: Form, sheet: Sheet, settings: Settings) -> Bool {
  every place: Place {
    if is_date_cell(place, sheet, settings) {
      cell.is_finished(sheet.rows[place.row][place.column], form)
    }
  }
}

spec fn is_finished(sheet: Sheet, settings: Settings) -> Bool {
  is_finished_in(:iso, sheet, settings) or is_finished_in(:month_names, sheet, settings)
}

// The form is kept apart from the settings, so that no evidence can depend on it.
pub fn untangle(sheet: Sheet, settings: Settings, chosen_form: Form? = none) -> Findings {
  require settings.fits(sheet)
  claim every it in result.verdicts { is_from(it.entry, sheet, settings) }
  claim every place: Place {
    is_date_cell(place, sheet, settings) == (any it in result.verdicts { it.entry.place == place })
  }

  claim every habit in result.habits { is_founded(habit, sheet, settings) }
  claim every it in result.verdicts { is_judged_fairly(it.entry, result.habits, settings) }
  claim every it in result.verdicts { is_asked_fairly(it.entry, result.suspects) }
  claim if settings.years is none {
    every it in result.verdicts {
      if it.outcome is :settled(_) { it.entry.has_full_year }
    }
  }

  claim keeps_other_cells(result.rows, sheet, settings)
  claim every place: Place {
    if is_date_cell(place, sheet, settings) {
      cell.is_finished(result.rows[place.row][place.column], result.form)
    }
  }

  claim if not settings.has_answers() {
    every it in result.verdicts { it.outcome is not :chosen(_) }
  }

  claim if chosen_form is some(it) {
    result.form == it
  } else {
    (result.form == :month_names)
      == (is_finished_in(:month_names, sheet, settings)
        and not is_finished_in(:iso, sheet, settings))
  }

  claim if is_finished_in(result.form, sheet, settings) and not settings.has_answers() {
    result.rows == sheet.rows
  }

  (entries, suspects) = judged_by_row(sheet, settings)
  habits = habits_of(entries, settings)
  verdicts = entries.map(entry => judged_by_office(entry, habits))
  prove every i in 0..verdicts.size {
    every it in verdicts[i].entry.struck {
      if entries[i].struck.has(it) {
        has_grounds_in_row(it, verdicts[i].entry, settings.years, settings.hints)
      }
    }
  }

  prove if is_finished(sheet, settings) and not settings.has_answers() {
    every it in verdicts { cell.is_marked(it.entry.text) or not it.entry.allows_twins() }
  }

  prove if is_finished(sheet, settings) and not settings.has_answers() {
    every it in verdicts { cell.is_marked(it.entry.text) or it.outcome != :open }
  }

  form = chosen_form else starting_form(entries)
  rows = rewritten(sheet, verdicts, form)
  Findings { habits: habits.values(), suspects, verdicts, rows, form }
}

// A table that left with month names keeps them, or a second run would change all of its dates.
fn starting_form(entries: [Entry]) -> Form {
  keeps_names = entries.all(it => cell.is_finished(it.text, :month_names))
    and not entries.all(it => cell.is_finished(it.text, :iso))
  if keeps_names { :month_names } else { :iso }
}

// The first run may have any answers and form, and the second any offices, years and hints. There
// the user needn't choose the form again.
pub proof fn a_second_run_changes_nothing(
  sheet: Sheet,
  first: Settings,
  first_form: Form?,
  output: Sheet,
  second: Settings,
  second_form: Form?,
) {
  require first.fits(sheet) and second.fits(output) and not second.has_answers()
  require second.has_headings == first.has_headings
  require every column in second.date_columns { first.date_columns.has(column) }
  claim if untangle(sheet, first, chosen_form: first_form) returns once
      and untangle(output, second, chosen_form: second_form) returns twice
      and (second_form is none or second_form == once.form)
      and output.rows == once.rows {
    twice.rows == once.rows
  }
}

pub proof fn the_form_changes_no_verdict(sheet: Sheet, settings: Settings, a: Form?, b: Form?) {
  require settings.fits(sheet)
  claim if untangle(sheet, settings, chosen_form: a) returns one
      and untangle(sheet, settings, chosen_form: b) returns other {
    identical(one.verdicts, other.verdicts)
  }
}

// What untangle's claims come to for a date such as 03/04/2026. With no weekday, hint or office to
// go on, it isn't settled, whatever else is in the sheet.
pub proof fn a_lone_date_is_never_guessed(
  verdict: Verdict,
  habits: [Habit],
  sheet: Sheet,
  settings: Settings,
) {
  require every habit in habits { is_founded(habit, sheet, settings) }
  require is_judged_fairly(verdict.entry, habits, settings) and settings.hints.is_empty()
  require verdict.entry.office == "" or settings.mixed_offices.has(verdict.entry.office)
  require verdict.entry.has_full_year and verdict.entry.weekdays.is_empty()
  claim if verdict.outcome is :settled(date) {
    every reading in readings_in(verdict.entry.text) {
      reading.date() is none or reading.date() == date
    }
  }
}

// Where a date's own row leaves a reading standing, only an unmarked date can take it away.
pub proof fn a_marked_date_rules_out_no_format(sheet: Sheet, settings: Settings, form: Form?) {
  require settings.fits(sheet)
  claim if untangle(sheet, settings, chosen_form: form) returns findings {
    every verdict in findings.verdicts {
      every it in verdict.entry.struck {
        has_grounds_in_row(it, verdict.entry, settings.years, settings.hints)
          or is_opposed_by_unmarked(it, verdict.entry.office, sheet, settings)
      }
    }
  }
}

spec fn is_opposed_by_unmarked(
  struck: Struck,
  office: Str,
  sheet: Sheet,
  settings: Settings,
) -> Bool {
  struck.reading.format is some(format) and any witness: Entry {
    is_from(witness, sheet, settings)
      and witness.office == office
      and not cell.is_marked(witness.text)
      and habits.speaks_against(witness, format)
  }
}

fn rewritten(sheet: Sheet, verdicts: [Verdict], form: Form) -> List<List<Text>> {
  proved require are_in_order(verdicts)
  claim every it in verdicts {
    Place { row, column } = it.entry.place
    row < result.size
      and column < result[row].size
      and result[row][column] == cell.rewrite(sheet.rows[row][column], it.outcome, form: form)
      and cell.is_finished(result[row][column], form)
  }

  claim result.size == sheet.rows.size

  // No cell changes except as its own verdict says.
  claim every row in 0..result.size {
    result[row].size == sheet.rows[row].size and every column in 0..result[row].size {
      result[row][column] == sheet.rows[row][column] or any it in verdicts {
        it.entry.place == Place { row, column }
          and result[row][column] == cell.rewrite(sheet.rows[row][column], it.outcome, form: form)
      }
    }
  }

  var rows = sheet.rows
  for verdict in verdicts {
    Place { row, column } = verdict.entry.place
    rows[row][column] = cell.rewrite(sheet.cell(row, column), verdict.outcome, form: form)
  }

  rows
}

// These are all of one row's dates, in order, and only that row has been held against them.
spec fn are_dates_of(entries: [Entry], row: Int, sheet: Sheet, settings: Settings) -> Bool {
  entry.are_in_order(entries)
    and (every it in entries { is_from(it, sheet, settings) and it.place.row == row })
    and (every it in entries { is_judged_by_row(it, settings.years, settings.hints) })
    and every place: Place {
      if place.row == row and is_date_cell(place, sheet, settings) {
        any it in entries { it.place == place }
      }
    }
}

// A date is in question exactly when its own batch is suspect, and has no answer.
spec fn is_asked_fairly(entry: Entry, suspects: Map<Batch, Suspicion>) -> Bool {
  entry.is_in_question == (entry.answer.swap is none and is_suspect(entry, suspects))
}

fn is_suspect(entry: Entry, suspects: Map<Batch, Suspicion>) -> Bool {
  not suspects.is_empty() and entry.batch() is some(batch) and suspects.has(batch)
}

// The suspect batches are found between the clues in each cell and the hints, which have to allow
// for their twins.
fn judged_by_row(sheet: Sheet, settings: Settings) -> (List<Entry>, Map<Batch, Suspicion>) {
  claim every entry in result.0 { is_from(entry, sheet, settings) }
  claim every place: Place {
    if is_date_cell(place, sheet, settings) {
      any entry in result.0 { entry.place == place }
    }
  }

  claim entry.are_in_order(result.0)
  claim every entry in result.0 { is_judged_by_row(entry, settings.years, settings.hints) }
  claim every entry in result.0 { is_asked_fairly(entry, result.1) }
  claim if is_finished(sheet, settings) {
    every batch, _ in result.1 { batch.is_marked }
  }

  all_hints = hints.with_implied(settings.hints)
  names = office_names(sheet, settings.offices)
  rows = List.filled_by(sheet.rows.size, row => judged_by_cell(sheet, row, names[row], settings))
  prove if is_finished(sheet, settings) {
    every dates in rows {
      every it in dates { cell.is_uniform(it.text) or cell.is_marked(it.text) }
    }
  }

  suspects = suspicion.suspects(rows)
  var entries = List<Entry>()
  for row, alone in take rows {
    invariant every it in entries { it.place.row < row }
    invariant entry.are_in_order(entries)
    invariant every it in entries { is_from(it, sheet, settings) }
    invariant every it in entries { is_judged_by_row(it, settings.years, settings.hints) }
    invariant every it in entries { is_asked_fairly(it, suspects) }
    invariant every place: Place {
      if place.row < row and is_date_cell(place, sheet, settings) {
        any it in entries { it.place == place }
      }
    }

    var dates = alone
    add_twins(edit dates, suspects)
    prove are_dates_of(dates, row, sheet, settings)
    prove every it in dates { is_asked_fairly(it, suspects) }
    _ = hints.apply(edit dates, all_hints, settings.shares_format(names[row]))
    prove every it in dates { is_judged_by_row(it, settings.years, settings.hints) }
    prove are_dates_of(dates, row, sheet, settings)
    prove every it in dates { is_asked_fairly(it, suspects) }
    entries.append(dates)
  }

  (entries, suspects)
}

fn add_twins(edit dates: List<Entry>, suspects: Map<Batch, Suspicion>) {
  claim dates.size == old dates.size
  claim every i in 0..dates.size {
    dates[i].is_twinned(old dates[i], is_suspect(old dates[i], suspects))
  }

  for edit entry in dates { entry.add_twins(is_suspect(entry, suspects)) }
}

// How many of a batch's rows couldn't keep their hints if it had this answer, and all else that the
// user has said stayed as it is.
pub fn Findings.rows_out_of_order(
  self,
  batch: Batch,
  swap: Swap,
  sheet: Sheet,
  take settings: Settings,
) -> Int {
  settings.answer_swap(batch, swap)
  all_hints = hints.with_implied(settings.hints)
  @verdicts.count(verdict => {
    if verdict.entry.batch() != batch { return false }
    var dates = judged_by_cell(sheet, verdict.entry.place.row, batch.office, settings)
    add_twins(edit dates, @suspects)

    // A pick stands under any answer, so it's that cell's only reading.
    for edit entry in dates {
      if entry.answer.date is some(date) { entry = Entry("{date}", place: entry.place) }
    }

    not hints.apply(edit dates, all_hints, settings.shares_format(batch.office))
  })
}

fn judged_by_cell(sheet: Sheet, row: Size, office: Str, settings: Settings) -> List<Entry> {
  require row < sheet.rows.size
  claim if is_office_of(office, sheet.rows[row], settings.offices) {
    are_dates_of(result, row, sheet, settings)
  }

  claim every it in result { not it.is_in_question }

  if row < settings.first_row() { return [] }
  var entries = List<Entry>()
  for column, text in sheet.rows[row] {
    invariant every it in entries { it.place.row == row and it.place.column < column }
    invariant every it in entries {
      not it.is_in_question and is_judged_by_row(it, settings.years, settings.hints)
    }

    invariant if is_office_of(office, sheet.rows[row], settings.offices) {
      every it in entries { is_from(it, sheet, settings) }
    }

    invariant every done: Place {
      if done.row == row and done.column < column and is_date_cell(done, sheet, settings) {
        any it in entries { it.place == done }
      }
    }

    if not settings.date_columns.has(column) or cell.is_empty(text) { continue }
    place = Place { row, column }
    var entry = Entry(text, place: place, office: office)
    entry.set_answer(Answer {
      date: settings.date_for(place),
      format: settings.format_for(office, entry.family),
      swap: settings.swap_for(entry.batch()),
    })

    clues.apply(edit entry, settings.years)
    entries.push(entry)
  }

  entries
}

fn judged_by_office(take entry: Entry, habits: Map<(Text, Family), Habit>) -> Verdict {
  proved require every key, habit in habits { key == (habit.office, habit.family) }
  claim result.entry.is_same_cell(old entry) and result.entry.awaits_years == old entry.awaits_years
  claim result.entry.is_in_question == old entry.is_in_question
  claim if result.entry.family is none { result.entry.is_disputed == old entry.is_disputed }
  claim every it in result.entry.struck {
    (old entry.struck).has(it)
      or goes_against_habit(it, result.entry.office, result.entry.family, habits.values())
  }

  if entry.family is some(family) and habits.get((entry.office, family)) is some(habit) {
    habit.apply(edit entry)
  }

  Verdict(entry)
}

fn habits_of(entries: [Entry], settings: Settings) -> Map<(Text, Family), Habit> {
  claim every key, habit in result {
    key == (habit.office, habit.family) and habit.is_shared == settings.shares_format(habit.office)
  }

  claim every _, habit in result {
    every it in habit.exclusions {
      any entry in entries { identical(entry, it.witness) }
    }
  }

  var habits = Map<(Text, Family), Habit>()
  for office, dates in entries.group_by(entry => entry.office) {
    for family in Family.all {
      alike = dates.filter(entry => entry.family == family)
      if not alike.is_empty() {
        habits[(office, family)] = Habit(family, alike, settings.shares_format(office))
      }
    }
  }

  habits
}
