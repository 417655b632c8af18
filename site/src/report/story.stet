// What became of each reading of one date.
import ../rules/entry { Entry }
import ../rules/formats { Format }
import ../rules/readings { SheetDate }
import ./wording

// A reading that has no objection is still possible.
pub data Fate { format: Format?, is_twin: Bool, date: SheetDate?, objection: Text? }

// The readings that lasted longest come first.
pub fn fates(entry: Entry, headings: [Text]) -> List<Fate> {
  var all = entry.survivors.map(reading => Fate {
    format: reading.format,
    is_twin: reading.is_twin,
    date: reading.date(),
    objection: if reading.date() is none { wording.why_too_long(reading) } else { none },
  })

  in_order = entry.struck.sorted_by(
    it => (it.reason != :replaced_by_twin, -Int(it.reason.stage()), -it.reading.year)
  )
  for struck in in_order {
    reading = struck.reading
    fate = Fate {
      format: reading.format,
      is_twin: reading.is_twin,
      date: reading.date(),
      objection: wording.why_struck(struck, headings),
    }

    // A month is impossible in both centuries, which only needs saying once.
    if not all.has(fate) { all.push(fate) }
  }

  all
}
