// What became of each reading of one date.
import ../rules/entry { Entry }
import ../rules/formats { Format }
import ../rules/readings { SheetDate }
import ./wording

// A reading that has no objection is still possible.
pub data Fate { format: Format?, date: SheetDate?, objection: Text? }

// The readings that lasted longest come first.
pub fn fates(entry: Entry, headings: [Text]) -> List<Fate> {
  var all = entry.survivors.map(reading => Fate {
    format: reading.format,
    date: reading.date(),
    objection: if reading.date() is none { wording.why_too_long(reading) } else { none },
  })

  for struck in entry.struck.sorted_by(it => (-Int(it.reason.stage()), -it.reading.year)) {
    reading = struck.reading
    fate = Fate {
      format: reading.format,
      date: reading.date(),
      objection: wording.why_struck(struck, headings),
    }

    // A month is impossible in both centuries, which only needs saying once.
    if not all.has(fate) { all.push(fate) }
  }

  all
}
