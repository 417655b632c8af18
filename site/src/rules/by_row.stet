// Judges each date by its own cell, and then by the other dates in its row.
import ./batches { Batch }
import ./cell
import ./clues
import ./entry { Answer, Entry, Place }
import ./grounds { is_judged_by_row }
import ./hints { Hint, follows_from }
import ./offices { is_office_of, office_names }
import ./promises { is_asked_fairly, is_date_cell, could_have_left, is_from }
import ./settings { Settings }
import ./sheet { Sheet }
import ./suspicion { Suspicion }

// The suspect batches are found between the clues in each cell and the hints, which have to allow
// for their twins.
pub fn judged_by_row(sheet: Sheet, settings: Settings) -> (List<Entry>, Map<Batch, Suspicion>) {
  claim every entry in result.0 { is_from(entry, sheet, settings) }
  claim every place: Place {
    if is_date_cell(place, sheet, settings) {
      any entry in result.0 { entry.place == place }
    }
  }

  claim entry.are_in_order(result.0)
  claim every entry in result.0 { is_judged_by_row(entry, settings.years, settings.hints) }
  claim every entry in result.0 { is_asked_fairly(entry, result.1) }
  claim if could_have_left(sheet, settings) {
    every batch, _ in result.1 { batch.is_marked }
  }

  all_hints = hints.with_implied(settings.hints)
  names = office_names(sheet, settings.offices)
  rows = List.filled_by(sheet.rows.size, row => judged_by_cell(sheet, row, names[row], settings))
  prove if could_have_left(sheet, settings) {
    every dates in rows {
      every it in dates { cell.is_uniform(it.text) or cell.is_marked(it.text) }
    }
  }

  suspects = suspicion.suspects(rows)
  var entries = List<Entry>()
  for row, alone in take rows {
    invariant every it in entries { it.place.row < row }
    invariant entry.are_in_order(entries)
    invariant every it in entries { is_from(it, sheet, settings) }
    invariant every it in entries { is_judged_by_row(it, settings.years, settings.hints) }
    invariant every it in entries { is_asked_fairly(it, suspects) }
    invariant every place: Place {
      if place.row < row and is_date_cell(place, sheet, settings) {
        any it in entries { it.place == place }
      }
    }

    var dates = alone
    prove are_dates_of(dates, row, sheet, settings)
    _ = judge_together(edit dates, suspects, all_hints, settings.shares_format(names[row]))
    prove every it in dates { is_judged_by_row(it, settings.years, settings.hints) }
    prove are_dates_of(dates, row, sheet, settings)
    prove every it in dates { is_asked_fairly(it, suspects) }
    entries.append(dates)
  }

  (entries, suspects)
}

pub fn judged_by_cell(sheet: Sheet, row: Size, office: Str, settings: Settings) -> List<Entry> {
  require row < sheet.rows.size
  claim if is_office_of(office, sheet.rows[row], settings.offices) {
    are_dates_of(result, row, sheet, settings)
  }

  claim every it in result { not it.is_in_question }

  if row < settings.first_row() { return [] }
  var entries = List<Entry>()
  for column, text in sheet.rows[row] {
    invariant every it in entries { it.place.row == row and it.place.column < column }
    invariant every it in entries {
      not it.is_in_question and is_judged_by_row(it, settings.years, settings.hints)
    }

    invariant if is_office_of(office, sheet.rows[row], settings.offices) {
      every it in entries { is_from(it, sheet, settings) }
    }

    invariant every done: Place {
      if done.row == row and done.column < column and is_date_cell(done, sheet, settings) {
        any it in entries { it.place == done }
      }
    }

    if not settings.date_columns.has(column) or cell.is_empty(text) { continue }
    place = Place { row, column }
    var entry = Entry(text, place: place, office: office)
    entry.set_answer(Answer {
      date: settings.date_for(place),
      format: settings.format_for(office, entry.family),
      swap: settings.swap_for(entry.batch()),
    })

    clues.apply(edit entry, settings.years)
    entries.push(entry)
  }

  entries
}

// Holds a row's dates against each other. Returns whether the row can keep its hints.
pub fn judge_together(
  edit dates: List<Entry>,
  suspects: Map<Batch, Suspicion>,
  all_hints: [Hint],
  shares_format: Bool,
) -> Bool {
  claim dates.size == old dates.size
  claim every i in 0..dates.size { dates[i].is_same_cell(old dates[i]) }
  claim every settings: Settings {
    if (every hint in all_hints { follows_from(hint, settings.hints) })
        and (every it in old dates { is_judged_by_row(it, settings.years, settings.hints) }) {
      every it in dates { is_judged_by_row(it, settings.years, settings.hints) }
    }
  }

  add_twins(edit dates, suspects)
  hints.apply(edit dates, all_hints, shares_format)
}

fn add_twins(edit dates: List<Entry>, suspects: Map<Batch, Suspicion>) {
  claim dates.size == old dates.size
  claim every i in 0..dates.size {
    dates[i].is_twinned(old dates[i], is_suspect(old dates[i], suspects))
  }

  for edit entry in dates { entry.add_twins(is_suspect(entry, suspects)) }
}

pub fn is_suspect(entry: Entry, suspects: Map<Batch, Suspicion>) -> Bool {
  not suspects.is_empty() and entry.batch() is some(batch) and suspects.has(batch)
}

// These are all of one row's dates, in order, and only that row has been held against them.
spec fn are_dates_of(entries: [Entry], row: Int, sheet: Sheet, settings: Settings) -> Bool {
  entry.are_in_order(entries)
    and (every it in entries { is_from(it, sheet, settings) and it.place.row == row })
    and (every it in entries { is_judged_by_row(it, settings.years, settings.hints) })
    and every place: Place {
      if place.row == row and is_date_cell(place, sheet, settings) {
        any it in entries { it.place == place }
      }
    }
}
