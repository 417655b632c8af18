// The terms in which untangle and its steps say what they promise. Only claims use this file.
import ./batches { Batch }
import ./by_row { is_suspect }
import ./cell
import ./entry { Entry, Place, Struck }
import ./formats { Family }
import ./forms { Form }
import ./grounds { has_grounds_in_row, is_judged_by_row }
import ./habits { Habit }
import ./offices { is_office_of }
import ./settings { Settings }
import ./sheet { Sheet }
import ./suspicion { Suspicion }
import ./verdict { Verdict }

pub spec fn is_date_cell(place: Place, sheet: Sheet, settings: Settings) -> Bool {
  settings.first_row() <= place.row < sheet.rows.size
    and place.column < sheet.rows[place.row].size
    and settings.date_columns.has(place.column)
    and not cell.is_empty(sheet.rows[place.row][place.column])
}

// An entry holds its own cell's text and its own row's office, and no answer but those that the
// user gave.
pub spec fn is_from(entry: Entry, sheet: Sheet, settings: Settings) -> Bool {
  is_date_cell(entry.place, sheet, settings)
    and entry.text == sheet.rows[entry.place.row][entry.place.column]
    and is_office_of(entry.office, sheet.rows[entry.place.row], settings.offices)
    and entry.answer.date == settings.date_for(entry.place)
    and entry.answer.format == settings.format_for(entry.office, entry.family)
    and entry.answer.swap == settings.swap_for(entry.batch())
}

pub spec fn are_in_order(verdicts: [Verdict]) -> Bool {
  every later in 0..verdicts.size {
    every earlier in 0..later {
      verdicts[earlier].entry.place.is_before(verdicts[later].entry.place)
    }
  }
}

pub spec fn is_carried_out(verdict: Verdict, rows: [List<Text>], form: Form) -> Bool {
  Place { row, column } = verdict.entry.place
  row < rows.size
    and column < rows[row].size
    and rows[row][column] == cell.rewrite(verdict.entry.text, verdict.outcome, form: form)
    and cell.is_in_form_or_marked(rows[row][column], form)
}

// The table has the sheet's shape, and differs from it only in its date cells.
pub spec fn keeps_other_cells(rows: [List<Text>], sheet: Sheet, settings: Settings) -> Bool {
  rows.size == sheet.rows.size and every row in 0..rows.size {
    rows[row].size == sheet.rows[row].size and every column in 0..rows[row].size {
      is_date_cell(Place { row, column }, sheet, settings)
        or rows[row][column] == sheet.rows[row][column]
    }
  }
}

// A date is in question exactly when its own batch is suspect, and has no answer.
pub spec fn is_asked_fairly(entry: Entry, suspects: Map<Batch, Suspicion>) -> Bool {
  entry.is_in_question == (entry.answer.swap is none and is_suspect(entry, suspects))
}

// A habit rests on this sheet's own dates, each judged by its row alone, so no conclusion can be
// its own evidence. It rules nothing out for an office that mixes formats, or for rows that name
// none.
pub spec fn is_founded(habit: Habit, sheet: Sheet, settings: Settings) -> Bool {
  every it in habit.exclusions {
    habit.office != ""
      and not settings.mixed_offices.has(habit.office)
      and is_from(it.witness, sheet, settings)
      and is_judged_by_row(it.witness, settings.years, settings.hints)
  }
}

// Each reading that was struck goes against its own row, or the habit of its own office and family.
pub spec fn is_judged_fairly(entry: Entry, habits: [Habit], settings: Settings) -> Bool {
  every it in entry.struck {
    has_grounds_in_row(it, entry, settings.years, settings.hints)
      or goes_against_habit(it, entry.office, entry.family, habits)
  }
}

pub spec fn goes_against_habit(
  struck: Struck,
  office: Str,
  family: Family?,
  habits: [Habit],
) -> Bool {
  opaque

  any habit in habits {
    habit.office == office and habit.family == family and habit.rules_out(struck)
  }
}

// Every date is in this form or marked, as it is when a sheet leaves.
pub spec fn could_have_left_in(form: Form, sheet: Sheet, settings: Settings) -> Bool {
  every place: Place {
    if is_date_cell(place, sheet, settings) {
      cell.is_in_form_or_marked(sheet.rows[place.row][place.column], form)
    }
  }
}

pub spec fn could_have_left(sheet: Sheet, settings: Settings) -> Bool {
  could_have_left_in(:iso, sheet, settings) or could_have_left_in(:month_names, sheet, settings)
}
