// The evidence in a row: the user says that one column's date is never after another's.
import ./entry { Entry }
import ./readings { Reading }

pub data Hint { earlier: Size, later: Size }

// Any dates that keep the user's hints keep this one too. `days` gives each column a day.
pub spec fn follows_from(hint: Hint, told: [Hint]) -> Bool {
  opaque

  every days: Map<Size, Int> {
    if (every it in told { it.is_kept_by(days) }) { hint.is_kept_by(days) }
  }
}

spec fn Hint.is_kept_by(self, days: Map<Size, Int>) -> Bool {
  (days.get(@earlier) else 0) <= (days.get(@later) else 0)
}

// Each reading was struck before, or else by one of these hints.
spec fn is_struck_only_by(entry: Entry, before: Entry, hints: [Hint]) -> Bool {
  every it in entry.struck {
    before.struck.has(it) or any hint in hints {
      (it.reason == :later_than(hint.later) and entry.place.column == hint.earlier)
        or (it.reason == :earlier_than(hint.earlier) and entry.place.column == hint.later)
    }
  }
}

// Adds what follows from the hints. If Ordered comes before Shipped, and that before Paid, then
// Ordered comes before Paid, even in a row where Shipped is empty.
pub fn with_implied(hints: [Hint]) -> List<Hint> {
  claim every hint in result { follows_from(hint, hints) }

  var all = hints.list(), at = 0
  while at < all.size {
    for next in hints {
      implied = Hint { earlier: all[at].earlier, later: next.later }
      if next.earlier == all[at].later and not all.has(implied) { all.push(implied) }
    }

    at += 1
  }

  all
}

pub fn are_circular(hints: [Hint]) -> Bool {
  with_implied(hints).any(hint => hint.earlier == hint.later)
}

// `shares_format` says that the row's dates can be taken to be written in the same way.
pub fn apply(edit row: List<Entry>, hints: [Hint], shares_format: Bool) {
  claim row.size == old row.size and every i in 0..row.size { row[i].is_same_cell(old row[i]) }
  claim every i in 0..row.size { is_struck_only_by(row[i], old row[i], hints) }

  // What one hint strikes out may let another go further.
  loop {
    before = row.sum(entry => entry.survivors.size)
    for hint in hints { apply_one(edit row, hint, shares_format) }
    if row.sum(entry => entry.survivors.size) == before { return }
  }
}

fn apply_one(edit row: List<Entry>, hint: Hint, shares_format: Bool) {
  claim row.size == old row.size and every i in 0..row.size { row[i].is_same_cell(old row[i]) }
  claim every i in 0..row.size { is_struck_only_by(row[i], old row[i], [hint]) }

  first = row.find_where(entry => entry.place.column == hint.earlier) else return
  second = row.find_where(entry => entry.place.column == hint.later) else return
  if not row[first].is_evidence() or not row[second].is_evidence() { return }

  (too_late, too_early) = misfits(row[first].survivors, row[second].survivors, shares_format)
  row[first].strike(reading => if too_late.has(reading) { :later_than(hint.later) } else { none })
  row[second].strike(reading => if too_early.has(reading) {
    :earlier_than(hint.earlier)
  } else {
    none
  })
}

// The readings on each side that are out of order with every partner on the other.
fn misfits(
  starts: [Reading],
  ends: [Reading],
  shares_format: Bool,
) -> (List<Reading>, List<Reading>) {
  // Two dates that are in order, and in one format, both survive.
  claim every start in starts {
    every end in ends {
      if start.format == end.format
          and start.date() is some(a)
          and end.date() is some(b)
          and a <= b {
        not result.0.has(start) and not result.1.has(end)
      }
    }
  }

  too_late =
    starts.filter(start => partners(start, ends, shares_format).all(end => is_backward(start, end)))
  too_early =
    ends.filter(end => partners(end, starts, shares_format).all(start => is_backward(start, end)))

  // A row that breaks the hint however it's read is a mistake, and not evidence.
  if too_late.size == starts.size or too_early.size == ends.size { return ([], []) }
  (too_late, too_early)
}

fn partners(reading: Reading, others: [Reading], shares_format: Bool) -> List<Reading> {
  alike = others.filter(other => other.format == reading.format)
  if shares_format and not alike.is_empty() { alike } else { others.list() }
}

fn is_backward(start: Reading, end: Reading) -> Bool {
  start.date() is some(first) and end.date() is some(second) and first > second
}
