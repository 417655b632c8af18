// Runs every stage over a sheet.
import unicode
import ./cell
import ./clues
import ./entry { Answer, Entry, Place }
import ./formats { Family }
import ./habits { Habit }
import ./hints
import ./settings { Settings }
import ./sheet { Sheet }
import ./verdict { Verdict }

pub const whole_sheet = "The whole sheet"

// There's a verdict for each date cell that isn't empty, in the sheet's order.
pub data Findings { habits: List<Habit>, verdicts: List<Verdict> }

// An entry holds its own cell's text, and no answer but those that the user gave.
spec fn is_from(entry: Entry, sheet: Sheet, settings: Settings) -> Bool {
  Place { row, column } = entry.place
  row < sheet.rows.size
    and column < sheet.rows[row].size
    and settings.date_columns.has(column)
    and entry.text == sheet.rows[row][column]
    and entry.answer.date == settings.date_for(entry.place)
    and entry.answer.format == settings.format_for(entry.office, entry.family)
}

pub fn untangle(sheet: Sheet, settings: Settings) -> Findings {
  claim every it in result.verdicts { is_from(it.entry, sheet, settings) }
  claim if not settings.has_answers() {
    every it in result.verdicts { it.outcome is not :chosen(_) }
  }

  entries = judged_by_row(sheet, settings)
  habits = habits_of(entries, settings)
  Findings {
    verdicts: entries.map(entry => judged_by_office(entry, habits)),
    habits: habits.values(),
  }
}

// The table as it leaves.
pub fn rewritten(sheet: Sheet, verdicts: [Verdict]) -> List<List<Text>> {
  var rows = sheet.rows
  for verdict in verdicts {
    Place { row, column } = verdict.entry.place
    rows[row][column] = cell.rewrite(sheet.cell(row, column), verdict.outcome)
  }

  rows
}

fn judged_by_row(sheet: Sheet, settings: Settings) -> List<Entry> {
  claim every entry in result { is_from(entry, sheet, settings) }

  all_hints = hints.with_implied(settings.hints)
  offices = office_names(sheet, settings.office_column)
  var entries = List<Entry>()
  for row in settings.first_row()..sheet.rows.size {
    var dates = judged_by_cell(sheet, row, offices[row], settings)
    hints.apply(edit dates, all_hints, settings.shares_format(offices[row]))
    entries.append(dates)
  }

  entries
}

fn judged_by_cell(sheet: Sheet, row: Size, office: Str, settings: Settings) -> List<Entry> {
  claim every entry in result { is_from(entry, sheet, settings) }

  var entries = List<Entry>()
  for column, text in sheet.rows[row] {
    if not settings.date_columns.has(column) or cell.is_empty(text) { continue }
    place = Place { row, column }
    var entry = Entry(text, place: place, office: office)
    entry.answer = Answer {
      date: settings.date_for(place),
      format: settings.format_for(office, entry.family),
    }

    clues.apply(edit entry, settings.years)
    entries.push(entry)
  }

  entries
}

fn judged_by_office(take entry: Entry, habits: Map<(Text, Family), Habit>) -> Verdict {
  claim result.entry.is_same_cell(old entry)

  if entry.family is some(family) and habits.get((entry.office, family)) is some(habit) {
    habit.apply(edit entry)
  }

  Verdict(entry)
}

// Each row's office. "LEEDS " is the same office as "Leeds", and goes by the spelling seen first.
fn office_names(sheet: Sheet, office_column: Size?) -> List<Text> {
  column = office_column else return List.filled(sheet.rows.size, "{whole_sheet}")
  var spellings = Map<Text, Text>(), names = List<Text>()
  for row in sheet.rows {
    names.push(spellings.get_or_insert(unicode.name_key(row[column]), unicode.trim(row[column])))
  }

  names
}

fn habits_of(entries: [Entry], settings: Settings) -> Map<(Text, Family), Habit> {
  var habits = Map<(Text, Family), Habit>()
  for office, dates in entries.group_by(entry => entry.office) {
    for family in Family.all {
      alike = dates.filter(entry => entry.family == family)
      if not alike.is_empty() {
        habits[(office, family)] = Habit(family, alike, settings.shares_format(office))
      }
    }
  }

  habits
}
