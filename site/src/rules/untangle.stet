// Runs every stage over a sheet. Each date is judged by its cell and its row, and then by its
// office, which gives it a verdict. Then the table is rewritten.
import ./batches { Batch }
import ./by_office { habits_of, judged_by_office }
import ./by_row { judged_by_row }
import ./cell
import ./entry { Entry, Place }
import ./forms { Form }
import ./grounds { has_grounds_in_row }
import ./habits { Habit }
import ./promises {
  are_in_order, is_asked_fairly, is_carried_out, is_date_cell, could_have_left, could_have_left_in,
  is_founded, is_from, is_judged_fairly, keeps_other_cells,
}
import ./settings { Settings }
import ./sheet { Sheet }
import ./suspicion { Suspicion }
import ./verdict { Verdict }

// The form is kept apart from the settings, so that no evidence can depend on it.
pub fn untangle(sheet: Sheet, settings: Settings, chosen_form: Form? = none) -> Findings {
  require settings.fits(sheet)
  claim every it in result.verdicts { is_from(it.entry, sheet, settings) }
  claim every place: Place {
    is_date_cell(place, sheet, settings) == (any it in result.verdicts { it.entry.place == place })
  }

  claim every habit in result.habits { is_founded(habit, sheet, settings) }
  claim every it in result.verdicts { is_judged_fairly(it.entry, result.habits, settings) }
  claim every it in result.verdicts { is_asked_fairly(it.entry, result.suspects) }
  claim if settings.years is none {
    every it in result.verdicts {
      if it.outcome is :settled(_) { it.entry.has_full_year }
    }
  }

  claim keeps_other_cells(result.rows, sheet, settings)
  claim every place: Place {
    if is_date_cell(place, sheet, settings) {
      cell.is_in_form_or_marked(result.rows[place.row][place.column], result.form)
    }
  }

  claim if not settings.has_answers() {
    every it in result.verdicts { it.outcome is not :chosen(_) }
  }

  claim if chosen_form is some(it) {
    result.form == it
  } else {
    (result.form == :month_names)
      == (could_have_left_in(:month_names, sheet, settings)
        and not could_have_left_in(:iso, sheet, settings))
  }

  claim if could_have_left_in(result.form, sheet, settings) and not settings.has_answers() {
    result.rows == sheet.rows
  }

  (entries, suspects) = judged_by_row(sheet, settings)
  habits = habits_of(entries, settings)
  verdicts = entries.map(entry => judged_by_office(entry, habits))
  prove every i in 0..verdicts.size {
    every it in verdicts[i].entry.struck {
      if entries[i].struck.has(it) {
        has_grounds_in_row(it, verdicts[i].entry, settings.years, settings.hints)
      }
    }
  }

  prove if could_have_left(sheet, settings) and not settings.has_answers() {
    every it in verdicts { cell.is_marked(it.entry.text) or not it.entry.allows_twins() }
  }

  prove if could_have_left(sheet, settings) and not settings.has_answers() {
    every it in verdicts { cell.is_marked(it.entry.text) or it.outcome != :open }
  }

  form = chosen_form else starting_form(entries)
  rows = rewritten(sheet, verdicts, form)
  Findings { habits: habits.values(), suspects, verdicts, rows, form }
}

// A table that left with month names keeps them, or a second run would change all of its dates.
fn starting_form(entries: [Entry]) -> Form {
  keeps_names = entries.all(it => cell.is_in_form_or_marked(it.text, :month_names))
    and not entries.all(it => cell.is_in_form_or_marked(it.text, :iso))
  if keeps_names { :month_names } else { :iso }
}

fn rewritten(sheet: Sheet, verdicts: [Verdict], form: Form) -> List<List<Text>> {
  proved require are_in_order(verdicts)
  claim every it in verdicts {
    Place { row, column } = it.entry.place
    row < result.size
      and column < result[row].size
      and result[row][column] == cell.rewrite(sheet.rows[row][column], it.outcome, form: form)
      and cell.is_in_form_or_marked(result[row][column], form)
  }

  claim result.size == sheet.rows.size

  // No cell changes except as its own verdict says.
  claim every row in 0..result.size {
    result[row].size == sheet.rows[row].size and every column in 0..result[row].size {
      result[row][column] == sheet.rows[row][column] or any it in verdicts {
        it.entry.place == Place { row, column }
          and result[row][column] == cell.rewrite(sheet.rows[row][column], it.outcome, form: form)
      }
    }
  }

  var rows = sheet.rows
  for verdict in verdicts {
    Place { row, column } = verdict.entry.place
    rows[row][column] = cell.rewrite(sheet.cell(row, column), verdict.outcome, form: form)
  }

  rows
}

pub type Findings {
  pub readonly habits: List<Habit>,
  pub readonly suspects: Map<Batch, Suspicion>,
  pub readonly verdicts: List<Verdict>,
  // The table as it leaves, and the form of its dates.
  pub readonly rows: List<List<Text>>,
  pub readonly form: Form,
}
  // The verdicts are in the sheet's order, and no cell has two.
  claim are_in_order(@verdicts)
  claim every it in @verdicts { is_carried_out(it, @rows, @form) }
  // A converted date leaves as that very day, in the table's form, however it came.
  claim every it in @verdicts {
    if it.outcome.date() is some(date) {
      cell.uniform_date(@rows[it.entry.place.row][it.entry.place.column], @form) == date
    }
  }

pub fn Findings.verdict_at(self, place: Place) -> read Verdict? {
  claim if result is some(it) { it.entry.place == place and @verdicts.has(it) }
  claim if result is none {
    every it in @verdicts { it.entry.place != place }
  }

  index = @verdicts.partition_point(
    it => (it.entry.place.row, it.entry.place.column) < (place.row, place.column)
  )
  found = try @verdicts.get(index)
  if found.entry.place == place { found } else { none }
}
