// The list of open cases: each date that a person should look at.
import fields
import ../rules/cell
import ../rules/clues { Years }
import ../rules/entry { Place }
import ../rules/hints { Hint }
import ../rules/readings { SheetDate }
import ../rules/settings { Settings }
import ../rules/untangle { Findings }
import ../rules/verdict { Verdict }
import ./wording

// A date that's `odd` was converted, but goes against the years or a hint. One that's `chosen`
// stays in the list, so that the next case doesn't slide under the pointer and take a second click.
pub type Status = open | rejected | odd | chosen

pub data Case {
  place: Place,
  row: Int,
  column: Text,
  office: Text,
  written: Text,
  status: Status,
  why: Text,
  choices: List<SheetDate>,
}

pub Case is fields.Fields

// A case points to its verdict's cell, and is open or rejected exactly when that is.
spec fn is_about(case: Case, verdict: Verdict) -> Bool {
  case.place == verdict.entry.place
    and case.row == case.place.row + 1
    and (case.status == :open) == (verdict.outcome == :open)
    and (case.status == :rejected) == (verdict.outcome == :rejected)
}

pub fn cases(findings: Findings, settings: Settings, headings: [Text]) -> List<Case> {
  claim every it in findings.verdicts {
    if it.outcome is :open | :rejected {
      any case in result { is_about(case, it) }
    }
  }

  claim every case in result {
    any it in findings.verdicts { is_about(case, it) }
  }

  // Every date cell that leaves with a mark is listed, even if an earlier run put it there.
  claim every it in findings.verdicts {
    place = it.entry.place
    if cell.is_marked(findings.rows[place.row][place.column]) {
      any case in result { case.place == place and case.status is :open | :rejected }
    }
  }

  all_hints = hints.with_implied(settings.hints)
  findings.verdicts.filter_map(verdict => {
    (status, why) = try concern(verdict, findings, settings.years, all_hints, headings)
    entry = verdict.entry
    Case {
      place: entry.place,
      row: entry.place.row + 1,
      column: headings[entry.place.column],
      office: wording.office(entry.office),
      written: cell.unmarked(entry.text),
      status,
      why,
      choices: if verdict.outcome.date() is some(date) {
        with_date(verdict.choices(), date)
      } else {
        verdict.choices()
      },
    }
  })
}

fn with_date(take dates: List<SheetDate>, date: SheetDate) -> List<SheetDate> {
  if not dates.has(date) { dates.push(date) }
  dates
}

fn concern(
  verdict: Verdict,
  findings: Findings,
  years: Years?,
  all_hints: [Hint],
  headings: [Text],
) -> (Status, Text)? {
  entry = verdict.entry
  date = match verdict.outcome {
    :open => return (Status.open, wording.why_open(verdict))
    :rejected => return (Status.rejected, wording.why_rejected(entry, headings))
    :settled(converted) | :chosen(converted) => converted
  }

  if years is some(span) and not span.has(date.year) {
    (Status.odd, "{date.year} is outside the sheet's years")
  } else if column_overtaken(entry.place, date, findings, all_hints) is some(column) {
    (Status.odd, "It's before the {headings[column]} date")
  } else if entry.answer.date is not none {
    (Status.chosen, "You chose this date")
  } else {
    none
  }
}

// A column that should come before this place, but has a later date.
fn column_overtaken(place: Place, date: SheetDate, findings: Findings, all_hints: [Hint]) -> Size? {
  for hint in all_hints {
    if hint.later != place.column { continue }
    other = findings.verdict_at(Place { row: place.row, column: hint.earlier }) else continue
    if other.outcome.date() is some(earlier) and earlier > date { return hint.earlier }
  }

  none
}
