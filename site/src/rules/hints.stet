// The evidence in a row: the user says that one column's date is never after another's.
import ./entry { Entry }
import ./readings { Reading }

pub data Hint { earlier: Size, later: Size }

// Any dates that keep the user's hints keep this one too. `days` gives each column a day.
pub spec fn follows_from(hint: Hint, told: [Hint]) -> Bool {
  opaque

  told.size > 0 and every days: Map<Size, Int> {
    if (every it in told { it.is_kept_by(days) }) { hint.is_kept_by(days) }
  }
}

spec fn Hint.is_kept_by(self, days: Map<Size, Int>) -> Bool {
  (days.get(@earlier) else 0) <= (days.get(@later) else 0)
}

// Each reading was struck before, or else by one of these hints.
spec fn is_struck_only_by(entry: Entry, before: Entry, hints: [Hint]) -> Bool {
  every it in entry.struck {
    before.struck.has(it) or any hint in hints {
      (it.reason == :later_than(hint.later) and entry.place.column == hint.earlier)
        or (it.reason == :earlier_than(hint.earlier) and entry.place.column == hint.later)
    }
  }
}

// `picks` has a surviving reading of each date that has any, and those keep every hint.
spec fn is_way_to_read(
  picks: [Reading?],
  row: [Entry],
  hints: [Hint],
  shares_format: Bool,
) -> Bool {
  picks.size == row.size
    and (every i in 0..row.size {
      if picks[i] is some(pick) { row[i].survivors.has(pick) } else { row[i].survivors.is_empty() }
    })
    and every i in 0..row.size {
      every j in 0..row.size {
        is_hinted = hints.has(Hint { earlier: row[i].place.column, later: row[j].place.column })
        if is_hinted and picks[i] is some(start) and picks[j] is some(end) {
          go_together(start, end, row[i].survivors, row[j].survivors, shares_format)
        }
      }
    }
}

// Two readings aren't backward. If their dates share a format, they're in the same one, unless
// neither date can be read in the other's.
spec fn go_together(
  start: Reading,
  end: Reading,
  starts: [Reading],
  ends: [Reading],
  shares_format: Bool,
) -> Bool {
  could_match =
    (any it in starts { it.format == end.format }) or (any it in ends { it.format == start.format })
  (if start.date() is some(a) and end.date() is some(b) { a <= b })
    and (if shares_format and could_match { start.format == end.format })
}

// Adds what follows from the hints. If Ordered comes before Shipped, and that before Paid, then
// Ordered comes before Paid, even in a row where Shipped is empty.
pub fn with_implied(hints: [Hint]) -> List<Hint> {
  claim every hint in result { follows_from(hint, hints) }
  claim every hint in hints { result.has(hint) }

  var all = hints.list(), at = 0
  while at < all.size {
    for next in hints {
      implied = Hint { earlier: all[at].earlier, later: next.later }
      if next.earlier == all[at].later and not all.has(implied) { all.push(implied) }
    }

    at += 1
  }

  // Nothing should depend on which hint the user gave first.
  all.sorted_by(hint => (hint.earlier, hint.later))
}

pub fn are_circular(hints: [Hint]) -> Bool {
  with_implied(hints).any(hint => hint.earlier == hint.later)
}

// `shares_format` says that the row's dates can be taken to be written in the same way. Returns
// whether the row can keep its hints.
pub fn apply(edit row: List<Entry>, hints: [Hint], shares_format: Bool) -> Bool {
  claim result or identical(row, old row)
  claim row.size == old row.size and every i in 0..row.size { row[i].is_same_cell(old row[i]) }
  claim every i in 0..row.size { row[i].awaits_years == old row[i].awaits_years }
  claim every i in 0..row.size { row[i].is_in_question == old row[i].is_in_question }
  claim every i in 0..row.size { row[i].is_disputed == old row[i].is_disputed }
  claim every i in 0..row.size { is_struck_only_by(row[i], old row[i], hints) }

  // A date keeps the reading that the user picked. If they picked none, it keeps at least one.
  claim every i in 0..row.size {
    if row[i].answer.date is none and row[i].survivors.is_empty() {
      (old row[i].survivors).is_empty()
    }
  }

  claim every i in 0..row.size {
    if row[i].answer.date is some(date) and (any it in old row[i].survivors { it.date() == date }) {
      any it in row[i].survivors { it.date() == date }
    }
  }

  // If a row was written in good order, its true readings survive.
  claim every picks: List<Reading?> {
    if is_way_to_read(picks, old row, hints, shares_format) {
      is_way_to_read(picks, row, hints, shares_format)
    }
  }

  // What one hint strikes out may let another go further.
  var trial = row
  loop {
    before = trial.sum(entry => entry.survivors.size)
    for hint in hints { apply_one(edit trial, hint, shares_format) }
    if trial.sum(entry => entry.survivors.size) == before { break }
  }

  // A row that breaks a hint however it's read, or as the user reads it, is no evidence.
  for i, entry in trial {
    if can_be_read(row[i]) and not can_be_read(entry) { return false }
  }

  // With no pick, a date can be read so long as it has any reading.
  prove every it in row {
    if it.answer.date is none and it.survivors.first() is not none { can_be_read(it) }
  }

  row = trial
  true
}

// Whether a date has a reading left, which has to be the user's if they picked one.
fn can_be_read(entry: Entry) -> Bool {
  entry.survivors.any(it => entry.answer.date is none or entry.answer.date == it.date())
}

fn apply_one(edit row: List<Entry>, hint: Hint, shares_format: Bool) {
  claim row.size == old row.size and every i in 0..row.size { row[i].is_same_cell(old row[i]) }
  claim every i in 0..row.size { is_struck_only_by(row[i], old row[i], [hint]) }
  claim every i in 0..row.size {
    every it in row[i].survivors { (old row[i].survivors).has(it) }
  }

  claim every picks: List<Reading?> {
    if is_way_to_read(picks, old row, [hint], shares_format) {
      every i in 0..row.size {
        if picks[i] is some(pick) { row[i].survivors.has(pick) }
      }
    }
  }

  first = row.find_where(entry => entry.place.column == hint.earlier) else return
  second = row.find_where(entry => entry.place.column == hint.later) else return
  if not row[first].is_evidence() or not row[second].is_evidence() { return }

  (too_late, too_early) = misfits(row[first].survivors, row[second].survivors, shares_format)
  prove every picks: List<Reading?> {
    if is_way_to_read(picks, row, [hint], shares_format) {
      picks[first] is some(start)
        and picks[second] is some(end)
        and go_together(start, end, row[first].survivors, row[second].survivors, shares_format)
        and not too_late.has(start)
        and not too_early.has(end)
    }
  }

  row[first].strike(reading => if too_late.has(reading) { :later_than(hint.later) } else { none })
  row[second].strike(reading => if too_early.has(reading) {
    :earlier_than(hint.earlier)
  } else {
    none
  })
}

// The readings on each side that are out of order with every partner on the other.
fn misfits(
  starts: [Reading],
  ends: [Reading],
  shares_format: Bool,
) -> (List<Reading>, List<Reading>) {
  claim every start in starts {
    every end in ends {
      if go_together(start, end, starts, ends, shares_format) {
        not result.0.has(start) and not result.1.has(end)
      }
    }
  }

  too_late =
    starts.filter(start => partners(start, ends, shares_format).all(end => is_backward(start, end)))
  too_early =
    ends.filter(end => partners(end, starts, shares_format).all(start => is_backward(start, end)))
  (too_late, too_early)
}

fn partners(reading: Reading, others: [Reading], shares_format: Bool) -> List<Reading> {
  claim every other in others {
    if other.format == reading.format
        or not (shares_format and others.any(it => it.format == reading.format)) {
      result.has(other)
    }
  }

  alike = others.filter(other => other.format == reading.format)
  if shares_format and not alike.is_empty() { alike } else { others.list() }
}

fn is_backward(start: Reading, end: Reading) -> Bool {
  start.date() is some(first) and end.date() is some(second) and first > second
}
