// The questions whose answers would settle many dates at once, with what each answer would do.
import time { Date }
import ../rules/clues { Year, Years }
import ../rules/entry { Answer, Entry, Place }
import ../rules/formats { Format }
import ../rules/habits { Habit }
import ../rules/hints { Hint }
import ../rules/untangle { Findings }
import ../rules/verdict { Verdict }

// The median number of days between a hint's two columns. It's shown to help a person choose, and
// is never used as evidence.
pub data Gap { hint: Hint, days: Int }

pub data Choice { key format: Format, conversions: List<(Text, Date)>, gap: Gap? }
pub data Question { habit: Habit, date_count: Int, choices: List<Choice> }

// A question stays once it's answered, so that the answer can be changed.
pub fn questions(findings: Findings, hints: [Hint]) -> List<Question> {
  undecided = findings.verdicts.filter(it => it.is_up_to_its_format()).map(it => it.entry)
  groups = undecided.group_by(entry => (entry.office, entry.family))
  var all = List<Question>()
  for habit in findings.habits {
    entries = groups.get((habit.office, some(habit.family))) else List<Entry>()
    choices = habit.family.formats().filter_map(format => choice(format, entries, findings, hints))
    if habit.answer is not none or choices.any(it => not it.conversions.is_empty()) {
      all.push(Question { habit, date_count: entries.size, choices })
    }
  }

  all
}

fn choice(format: Format, entries: [Entry], findings: Findings, hints: [Hint]) -> Choice? {
  if not entries.any(entry => entry.survivors.any(it => it.format == format)) { return none }
  conversions = entries.filter_map(entry => (entry.text, try date_if(format, entry)))
  rows = entries.chunks_by(entry => entry.place.row).map(row => row[0].place.row)
  gaps = hints.filter_map(hint => gap(format, hint, rows, findings))
  Choice { format, conversions, gap: gaps.first() }
}

fn date_if(format: Format, take entry: Entry) -> Date? {
  if entry.family == format.family { entry.set_answer(Answer { ..entry.answer, format }) }
  Verdict(entry).outcome.date()
}

fn gap(format: Format, hint: Hint, rows: [Size], findings: Findings) -> Gap? {
  gaps = rows.filter_map(row => {
    start = try findings.verdict_at(Place { row, column: hint.earlier })
    end = try findings.verdict_at(Place { row, column: hint.later })
    time.days_between(try date_if(format, start.entry), try date_if(format, end.entry))
  })

  Gap { hint, days: try gaps.sorted().get(gaps.size / 2) }
}

pub fn waiting_for_years(findings: Findings) -> Int {
  findings.verdicts.count(it => it.outcome == :open and it.entry.awaits_years)
}

// The range of the years that are written in full, to offer as the range of the whole sheet.
// There's none if it may leave a date out, since that date's other readings would then win.
pub fn years_written(findings: Findings) -> Years? {
  years = findings.verdicts.filter_map(it => {
    if it.entry.has_full_year { Year.of(try it.entry.survivors.first()?.year) } else { none }
  })

  span = Years { first: try years.min(), last: try years.max() }
  if findings.verdicts.any(it => may_be_outside(it.entry, span)) { none } else { span }
}

// This goes by the usual readings, with the year last or counted from 1900, struck or not.
fn may_be_outside(entry: Entry, years: Years) -> Bool {
  if entry.has_full_year { return false }
  all = entry.survivors + entry.struck.map(it => it.reading)
  usual = all.filter(it => it.format is not some(:year_first | :year_then_name | :from_1904))
  dates = usual.filter_map(it => it.date())
  not dates.is_empty() and not dates.any(date => years.has(date.year))
}
