// The questions about batches whose days and months may have been swapped.
import time { Date }
import ../rules/batches { Batch, Swap }
import ../rules/by_row { judge_together, judged_by_cell }
import ../rules/entry { Entry }
import ../rules/hints
import ../rules/settings { Settings }
import ../rules/sheet { Sheet }
import ../rules/suspicion { Suspicion }
import ../rules/untangle { Findings }

const examples_shown = 3

pub data Example { text: Text, as_written: Date, swapped: Date }
pub data SwapQuestion { batch: Batch, why: Text, examples: List<Example> = [] }

// A batch that isn't suspect gets a question once it's answered, so that the answer can be seen.
pub fn swap_questions(findings: Findings) -> List<SwapQuestion> {
  var all = Map<Batch, SwapQuestion>()
  for verdict in findings.verdicts {
    entry = verdict.entry
    if not entry.is_in_question and entry.answer.swap is none { continue }
    batch = entry.batch() else continue
    if not all.has(batch) {
      all[batch] = SwapQuestion { batch, why: why(batch, findings.suspects.get(batch)) }
    }

    edit question = all[batch]
    if question.examples.size < examples_shown and example(entry) is some(found) {
      if not question.examples.has(found) { question.examples.push(found) }
    }
  }

  all.values()
}

fn why(batch: Batch, suspicion: Suspicion?) -> Text {
  Suspicion { own, typed } =
    suspicion else return "These dates aren't suspect, but you've answered for them."
  either_way = "{own.with_twins.with_commas()} could be either way round"
  if batch.is_marked {
    return "An earlier run left {own.total().with_noun("such date", "such dates")} marked, and {either_way}."
  }

  early = "{own.early.with_commas()} of these {own.total().with_commas()} dates"
  late = "{typed.late.with_commas()} of {typed.total().with_noun("typed date", "typed dates")}"
  "A spreadsheet can swap only a day of 12 or less, and leaves the rest as typed. "
    + "The day is 12 or less in {early}, and {either_way}. "
    + "It's above 12 in {late} beside them."
}

// Where a date has several twins, this shows the one in its first format and its later century.
fn example(entry: Entry) -> Example? {
  reading =
    try entry.reversible().min_by(it => (it.format.map(format => Int(format)) else 0, -it.year))
  (this, other) = (try reading.date(), try Date.of(reading.year, reading.day, reading.month))
  if reading.is_twin {
    Example { text: entry.text, as_written: other, swapped: this }
  } else {
    Example { text: entry.text, as_written: this, swapped: other }
  }
}

// How many of a batch's rows couldn't keep their hints if it had this answer, and all else that the
// user has said stayed as it is.
pub fn rows_out_of_order(
  findings: Findings,
  batch: Batch,
  swap: Swap,
  sheet: Sheet,
  take settings: Settings,
) -> Int {
  settings.answer_swap(batch, swap)
  all_hints = hints.with_implied(settings.hints)
  shares_format = settings.shares_format(batch.office)
  findings.verdicts.count(verdict => {
    if verdict.entry.batch() != batch { return false }
    var dates = judged_by_cell(sheet, verdict.entry.place.row, batch.office, settings)
    for edit entry in dates { entry.keep_only_pick() }
    not judge_together(edit dates, findings.suspects, all_hints, shares_format)
  })
}
