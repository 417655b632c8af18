// Notices the batches that a spreadsheet may have swapped. It can swap only the dates whose day is
// 12 or less, and leaves the others as they were typed.
import ./batches { Batch }
import ./cell
import ./entry { Entry }

const fewest_twins = 5

// An early date has a real reading whose day is 12 or less, and a late one has only other real
// ones.
pub data Counts { early: Int = 0, late: Int = 0, with_twins: Int = 0 }

pub fn Counts.total(self) -> Int { @early + @late }

fn Counts.add(edit self, entry: Entry) {
  if entry.survivors.any(it => it.day <= 12 and it.date() is not none) {
    @early += 1
    if entry.survivors.any(it => it.is_reversible()) { @with_twins += 1 }
  } else if entry.survivors.any(it => it.date() is not none) {
    @late += 1
  }
}

// The counts of a batch's own dates, and of its office's typed dates in the same column.
pub data Suspicion { own: Counts, typed: Counts }

fn Suspicion.is_strong(self) -> Bool {
  @own.with_twins >= fewest_twins
    and @own.early * 10 >= @own.total() * 9
    and @typed.total() > 0
    and @typed.late * 10 >= @typed.total() * 9
}

// The suspect batches that have twins. Each date has been judged by its own cell and the years
// alone, so no pick or answer changes a count.
pub fn suspects(rows: [List<Entry>]) -> Map<Batch, Suspicion> {
  // Where every typed date is marked, as it is in a table that has left, only marks are suspect.
  spec has_no_typed = every row in rows {
    every it in row { it.family != :numbers or cell.is_marked(it.text) }
  }

  claim if has_no_typed {
    every batch, _ in result { batch.is_marked }
  }

  var batched = Map<Batch, Counts>(), typed = Map<(Text, Size), Counts>()
  for row in rows {
    invariant if has_no_typed { typed.is_empty() }

    for entry in row {
      if entry.batch() is some(batch) {
        batched.get_or_insert(batch, Counts {}).add(entry)
      } else if entry.family == :numbers and not cell.is_marked(entry.text) {
        typed.get_or_insert((entry.office, entry.place.column), Counts {}).add(entry)
      }
    }
  }

  var found = Map<Batch, Suspicion>()
  for batch, own in batched {
    suspicion = Suspicion { own, typed: typed.get((batch.office, batch.column)) else Counts {} }
    is_suspect = batch.is_marked or suspicion.is_strong()
    if is_suspect and own.with_twins > 0 { found[batch] = suspicion }
  }

  found
}
