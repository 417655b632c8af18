// What follows from untangle's claims, mostly about two runs. Nothing here is ever called.
import ./cell
import ./entry { Entry, Struck, readings_in }
import ./forms { Form }
import ./grounds { has_grounds_in_row }
import ./habits { Habit }
import ./promises { is_founded, is_from, is_judged_fairly }
import ./settings { Settings }
import ./sheet { Sheet }
import ./untangle { untangle }
import ./verdict { Verdict }

// The first run may have any answers and form, and the second any offices, years and hints. There
// the user needn't choose the form again.
pub proof fn a_second_run_changes_nothing(
  sheet: Sheet,
  first: Settings,
  first_form: Form?,
  output: Sheet,
  second: Settings,
  second_form: Form?,
) {
  require first.fits(sheet) and second.fits(output) and not second.has_answers()
  require second.has_headings == first.has_headings
  require every column in second.date_columns { first.date_columns.has(column) }
  claim if untangle(sheet, first, chosen_form: first_form) returns once
      and untangle(output, second, chosen_form: second_form) returns twice
      and (second_form is none or second_form == once.form)
      and output.rows == once.rows {
    twice.rows == once.rows
  }
}

pub proof fn the_form_changes_no_verdict(sheet: Sheet, settings: Settings, a: Form?, b: Form?) {
  require settings.fits(sheet)
  claim if untangle(sheet, settings, chosen_form: a) returns one
      and untangle(sheet, settings, chosen_form: b) returns other {
    identical(one.verdicts, other.verdicts)
  }
}

// What untangle's claims come to for a date such as 03/04/2026. With no weekday, hint or office to
// go on, it isn't settled, whatever else is in the sheet.
pub proof fn a_lone_date_is_never_guessed(
  verdict: Verdict,
  habits: [Habit],
  sheet: Sheet,
  settings: Settings,
) {
  require every habit in habits { is_founded(habit, sheet, settings) }
  require is_judged_fairly(verdict.entry, habits, settings) and settings.hints.is_empty()
  require verdict.entry.office == "" or settings.mixed_offices.has(verdict.entry.office)
  require verdict.entry.has_full_year and verdict.entry.weekdays.is_empty()
  claim if verdict.outcome is :settled(date) {
    every reading in readings_in(verdict.entry.text) {
      reading.date() is none or reading.date() == date
    }
  }
}

// Where a date's own row leaves a reading standing, only an unmarked date can take it away.
pub proof fn a_marked_date_rules_out_no_format(sheet: Sheet, settings: Settings, form: Form?) {
  require settings.fits(sheet)
  claim if untangle(sheet, settings, chosen_form: form) returns findings {
    every verdict in findings.verdicts {
      every it in verdict.entry.struck {
        has_grounds_in_row(it, verdict.entry, settings.years, settings.hints)
          or is_opposed_by_unmarked(it, verdict.entry.office, sheet, settings)
      }
    }
  }
}

spec fn is_opposed_by_unmarked(
  struck: Struck,
  office: Str,
  sheet: Sheet,
  settings: Settings,
) -> Bool {
  struck.reading.format is some(format) and any witness: Entry {
    is_from(witness, sheet, settings)
      and witness.office == office
      and not cell.is_marked(witness.text)
      and habits.speaks_against(witness, format)
  }
}
