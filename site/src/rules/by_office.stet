// Finds each office's habits, and judges its dates by them.
import ./entry { Entry }
import ./formats { Family }
import ./habits { Habit }
import ./promises { goes_against_habit }
import ./settings { Settings }
import ./verdict { Verdict }

pub fn habits_of(entries: [Entry], settings: Settings) -> Map<(Text, Family), Habit> {
  claim every key, habit in result {
    key == (habit.office, habit.family) and habit.is_shared == settings.shares_format(habit.office)
  }

  claim every _, habit in result {
    every it in habit.exclusions {
      any entry in entries { identical(entry, it.witness) }
    }
  }

  var habits = Map<(Text, Family), Habit>()
  for office, dates in entries.group_by(entry => entry.office) {
    for family in Family.all {
      alike = dates.filter(entry => entry.family == family)
      if not alike.is_empty() {
        habits[(office, family)] = Habit(family, alike, settings.shares_format(office))
      }
    }
  }

  habits
}

pub fn judged_by_office(take entry: Entry, habits: Map<(Text, Family), Habit>) -> Verdict {
  proved require every key, habit in habits { key == (habit.office, habit.family) }
  claim result.entry.is_same_cell(old entry) and result.entry.awaits_years == old entry.awaits_years
  claim result.entry.is_in_question == old entry.is_in_question
  claim if result.entry.family is none { result.entry.is_disputed == old entry.is_disputed }
  claim every it in result.entry.struck {
    (old entry.struck).has(it)
      or goes_against_habit(it, result.entry.office, result.entry.family, habits.values())
  }

  if entry.family is some(family) and habits.get((entry.office, family)) is some(habit) {
    habit.apply(edit entry)
  }

  Verdict(entry)
}
