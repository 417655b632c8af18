// Runs every stage over a sheet.
import unicode
import ./cell
import ./clues
import ./entry { Answer, Entry, Place }
import ./formats { Family }
import ./habits { Habit }
import ./hints
import ./settings { Offices, Settings }
import ./sheet { Sheet }
import ./verdict { Verdict }

pub data Findings {
  habits: List<Habit>,
  // There's one for each date cell that isn't empty, in the sheet's order.
  verdicts: List<Verdict>,
  // The table as it leaves.
  rows: List<List<Text>>,
}

pub fn Findings.verdict_at(self, place: Place) -> read Verdict? {
  index = @verdicts.partition_point(
    it => (it.entry.place.row, it.entry.place.column) < (place.row, place.column)
  )
  found = try @verdicts.get(index)
  if found.entry.place == place { found } else { none }
}

spec fn is_date_cell(place: Place, sheet: Sheet, settings: Settings) -> Bool {
  settings.first_row() <= place.row < sheet.rows.size
    and place.column < sheet.rows[place.row].size
    and settings.date_columns.has(place.column)
    and not cell.is_empty(sheet.rows[place.row][place.column])
}

// An entry holds its own cell's text, and no answer but those that the user gave.
spec fn is_from(entry: Entry, sheet: Sheet, settings: Settings) -> Bool {
  is_date_cell(entry.place, sheet, settings)
    and entry.text == sheet.rows[entry.place.row][entry.place.column]
    and entry.answer.date == settings.date_for(entry.place)
    and entry.answer.format == settings.format_for(entry.office, entry.family)
}

pub fn untangle(sheet: Sheet, settings: Settings) -> Findings {
  require settings.fits(sheet)
  claim every it in result.verdicts { is_from(it.entry, sheet, settings) }
  claim if not settings.has_answers() {
    every it in result.verdicts { it.outcome is not :chosen(_) }
  }

  // A sheet whose dates are all uniform or marked, as they are when one leaves, comes back the
  // same.
  spec is_finished = every place: Place {
    if is_date_cell(place, sheet, settings) {
      cell.is_finished(sheet.rows[place.row][place.column])
    }
  }

  claim if is_finished and not settings.has_answers() { result.rows == sheet.rows }

  entries = judged_by_row(sheet, settings)
  habits = habits_of(entries, settings)
  verdicts = entries.map(entry => judged_by_office(entry, habits))
  rows = rewritten(sheet, verdicts)
  Findings { habits: habits.values(), verdicts, rows }
}

fn rewritten(sheet: Sheet, verdicts: [Verdict]) -> List<List<Text>> {
  claim result.size == sheet.rows.size

  // No cell changes except as its own verdict says.
  claim every row in 0..result.size {
    result[row].size == sheet.rows[row].size and every column in 0..result[row].size {
      result[row][column] == sheet.rows[row][column] or any it in verdicts {
        it.entry.place == Place { row, column }
          and result[row][column] == cell.rewrite(sheet.rows[row][column], it.outcome)
      }
    }
  }

  var rows = sheet.rows
  for verdict in verdicts {
    Place { row, column } = verdict.entry.place
    rows[row][column] = cell.rewrite(sheet.cell(row, column), verdict.outcome)
  }

  rows
}

fn judged_by_row(sheet: Sheet, settings: Settings) -> List<Entry> {
  claim every entry in result { is_from(entry, sheet, settings) }

  all_hints = hints.with_implied(settings.hints)
  offices = office_names(sheet, settings.offices)
  var entries = List<Entry>()
  for row in settings.first_row()..sheet.rows.size {
    var dates = judged_by_cell(sheet, row, offices[row], settings)
    hints.apply(edit dates, all_hints, settings.shares_format(offices[row]))
    entries.append(dates)
  }

  entries
}

fn judged_by_cell(sheet: Sheet, row: Size, office: Str, settings: Settings) -> List<Entry> {
  proved require row >= settings.first_row()
  claim every entry in result { is_from(entry, sheet, settings) }

  var entries = List<Entry>()
  for column, text in sheet.rows[row] {
    if not settings.date_columns.has(column) or cell.is_empty(text) { continue }
    place = Place { row, column }
    var entry = Entry(text, place: place, office: office)
    entry.answer = Answer {
      date: settings.date_for(place),
      format: settings.format_for(office, entry.family),
    }

    clues.apply(edit entry, settings.years)
    entries.push(entry)
  }

  entries
}

fn judged_by_office(take entry: Entry, habits: Map<(Text, Family), Habit>) -> Verdict {
  claim result.entry.is_same_cell(old entry)

  if entry.family is some(family) and habits.get((entry.office, family)) is some(habit) {
    habit.apply(edit entry)
  }

  Verdict(entry)
}

// Each row's office. "LEEDS " is the same office as "Leeds", and goes by the spelling seen first.
fn office_names(sheet: Sheet, offices: Offices) -> List<Text> {
  column = match offices {
    :unknown => return List.filled(sheet.rows.size, "")
    :just_one => return List.filled(sheet.rows.size, "The whole sheet")
    :named_in(named) => named
  }

  var spellings = Map<Text, Text>(), names = List<Text>()
  for row in sheet.rows {
    names.push(spellings.get_or_insert(unicode.name_key(row[column]), unicode.trim(row[column])))
  }

  names
}

fn habits_of(entries: [Entry], settings: Settings) -> Map<(Text, Family), Habit> {
  var habits = Map<(Text, Family), Habit>()
  for office, dates in entries.group_by(entry => entry.office) {
    for family in Family.all {
      alike = dates.filter(entry => entry.family == family)
      if not alike.is_empty() {
        habits[(office, family)] = Habit(family, alike, settings.shares_format(office))
      }
    }
  }

  habits
}
