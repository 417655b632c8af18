// What each stage settled, office by office.
import ../rules/entry { Stage }
import ../rules/habits { Exclusion }
import ../rules/untangle { Findings }
import ../rules/verdict { Verdict }

const examples_shown = 3

pub table title(stage: Stage) -> Str {
  :as_written => "As written"
  :months     => "Impossible months"
  :years      => "Years"
  :weekdays   => "Weekdays"
  :hints      => "Hints"
  :answers    => "Your answers"
}

pub table principle(stage: Stage) -> Str {
  :as_written => "Some dates mean the same however they're read. A year in full also shows which end the year goes at."
  :months     => "There is no month 13. One such number settles the order for the rest of its office."
  :years      => "A two-digit year or a day count has to land in the years that you gave."
  :weekdays   => "A date that's written with its weekday has to fall on that day."
  :hints      => "A reading is dropped if it would put a row's dates out of the order that you gave."
  :answers    => "Whatever the evidence leaves open is yours to choose."
}

// `is_binding` is false when the office's clues disagree, so that none of them is acted on.
pub data Objection { exclusion: Exclusion, is_binding: Bool }

pub data Account {
  key office: Text,
  objections: List<Objection> = [],
  settled_count: Int = 0,
  examples: List<Verdict> = [],
}

pub fn settled_count(findings: Findings, stage: Stage) -> Int {
  findings.verdicts.count(verdict => verdict.settled_at() == stage)
}

// The offices that a stage did anything for, with the one that it helped most first.
pub fn accounts(findings: Findings, stage: Stage) -> List<Account> {
  var by_office = Map<Text, Account>()
  for habit in findings.habits {
    for exclusion in habit.exclusions {
      if exclusion.stage != stage { continue }
      edit account = by_office.get_or_insert(habit.office, Account { office: habit.office })
      account.objections.push(Objection { exclusion, is_binding: not habit.is_disputed() })
    }
  }

  for verdict in findings.verdicts {
    if verdict.settled_at() != stage { continue }
    office = verdict.entry.office
    edit account = by_office.get_or_insert(office, Account { office })
    account.settled_count += 1
    if account.examples.size < examples_shown { account.examples.push(verdict) }
  }

  by_office.values().sorted_by(account => -account.settled_count)
}
