// The list of open cases: each date that a person should look at.
import fields
import ../rules/cell
import ../rules/clues { Years }
import ../rules/entry { Place }
import ../rules/hints { Hint }
import ../rules/readings { SheetDate }
import ../rules/settings { Settings }
import ../rules/untangle { Findings }
import ../rules/verdict { Verdict }
import ./wording

// A date that's `odd` was converted, but goes against the years, a hint or an answer. One
// that's `chosen` stays in the list, so that the next case doesn't slide under the pointer and take
// a second click.
pub type Status = open | rejected | odd | chosen

pub data Case {
  place: Place,
  row: Int,
  column: Text,
  office: Text,
  written: Text,
  status: Status,
  why: Text,
  choices: List<SheetDate>,
}

pub Case is fields.Fields

// A case points to its verdict's cell, and is open or rejected exactly when that is.
spec fn is_about(case: Case, verdict: Verdict) -> Bool {
  case.place == verdict.entry.place
    and case.row == case.place.row + 1
    and (case.status == :open) == (verdict.outcome == :open)
    and (case.status == :rejected) == (verdict.outcome == :rejected)
}

// The user said that its batch was swapped, but it's converted with a day that can't be a month.
spec fn cannot_have_been_swapped(verdict: Verdict) -> Bool {
  verdict.entry.answer.swap == :swapped
    and verdict.entry.answer.date is none
    and verdict.outcome.date() is some(date)
    and date.day > 12
}

pub fn cases(findings: Findings, settings: Settings, headings: [Text]) -> List<Case> {
  claim every it in findings.verdicts {
    if it.outcome is :open | :rejected {
      any case in result { is_about(case, it) }
    }
  }

  claim every case in result {
    any it in findings.verdicts { is_about(case, it) }
  }

  // Every date cell that leaves with a mark is listed, even if an earlier run put it there.
  claim every it in findings.verdicts {
    place = it.entry.place
    if cell.is_marked(findings.rows[place.row][place.column]) {
      any case in result { case.place == place and case.status is :open | :rejected }
    }
  }

  // A row's own evidence never overrules a format answer silently.
  claim every it in findings.verdicts {
    every date: SheetDate {
      if it.overrules(date) {
        any case in result {
          is_about(case, it) and case.status == :odd and case.choices.has(date)
        }
      }
    }
  }

  claim every it in findings.verdicts {
    if cannot_have_been_swapped(it) {
      any case in result { is_about(case, it) and case.status == :odd }
    }
  }

  all_hints = hints.with_implied(settings.hints)
  findings.verdicts.filter_map(verdict => {
    (status, why) = try concern(verdict, findings, settings.years, all_hints, headings)
    entry = verdict.entry
    Case {
      place: entry.place,
      row: entry.place.row + 1,
      column: headings[entry.place.column],
      office: wording.office(entry.office),
      written: cell.unmarked(entry.text),
      status,
      why,
      choices: choices(verdict),
    }
  })
}

// The cases follow from the verdicts, and those are the same in either form.
pub proof fn the_form_changes_no_case(
  one: Findings,
  other: Findings,
  settings: Settings,
  headings: [Text],
) {
  require identical(one.verdicts, other.verdicts)
  claim if cases(one, settings, headings) returns first
      and cases(other, settings, headings) returns second {
    first == second
  }
}

fn choices(verdict: Verdict) -> List<SheetDate> {
  claim every date: SheetDate {
    if verdict.overrules(date) { result.has(date) }
  }

  var dates = verdict.choices()
  if verdict.outcome.date() is some(date) and not dates.has(date) { dates.push(date) }
  dates + verdict.overruled().filter_map(it => it.reading.date())
}

fn concern(
  verdict: Verdict,
  findings: Findings,
  years: Years?,
  all_hints: [Hint],
  headings: [Text],
) -> (Status, Text)? {
  claim every date: SheetDate {
    if verdict.overrules(date) { result is some((:odd, _)) }
  }

  claim if cannot_have_been_swapped(verdict) { result is some((:odd, _)) }

  entry = verdict.entry
  date = match verdict.outcome {
    :open => return (Status.open, wording.why_open(verdict))
    :rejected => return (Status.rejected, wording.why_rejected(entry, headings))
    :settled(converted) | :chosen(converted) => converted
  }

  var oddities = verdict.overruled().map(struck => wording.why_overruled(struck, headings))
  if entry.answer.swap == :swapped and entry.answer.date is none and date.day > 12 {
    oddities.push("It can't have been swapped, since there is no month {date.day}")
  }

  if years is some(span) and not span.has(date.year) {
    oddities.push("{date.year} is outside the sheet's years")
  } else if column_overtaken(entry.place, date, findings, all_hints) is some(column) {
    oddities.push("It's before the {headings[column]} date")
  }

  if not oddities.is_empty() {
    (Status.odd, oddities.join(". "))
  } else if entry.answer.date is not none {
    (Status.chosen, "You chose this date")
  } else {
    none
  }
}

// A column that should come before this place, but has a later date.
fn column_overtaken(place: Place, date: SheetDate, findings: Findings, all_hints: [Hint]) -> Size? {
  for hint in all_hints {
    if hint.later != place.column { continue }
    other = findings.verdict_at(Place { row: place.row, column: hint.earlier }) else continue
    if other.outcome.date() is some(earlier) and earlier > date { return hint.earlier }
  }

  none
}
