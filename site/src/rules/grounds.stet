// When a reading may be struck. Without this, evidence that struck all but one reading of every
// date would keep the rule about two surviving readings. Only claims use this file.
import ./clues { Years }
import ./entry { Entry, Struck }
import ./hints { Hint, follows_from }

// What's held against a reading is true of its own cell.
pub spec fn has_grounds_in_cell(struck: Struck, entry: Entry, years: Years?) -> Bool {
  reading = struck.reading
  match struck.reason {
    :impossible_number => not (1 <= reading.month <= 12 and 1 <= reading.day <= 31)
    :outside_years => not entry.has_full_year
      and years is some(span)
      and not (span.first <= reading.year <= span.last)
    :wrong_weekday => entry.weekdays.size > 0
      and reading.date() is some(date)
      and not entry.weekdays.has(date.weekday())
    :replaced_by_twin => entry.answer.swap == :swapped and reading.twin() is not none
    :earlier_than(_) | :later_than(_) | :format_ruled_out(_) => false
  }
}

// A hint has to follow from the user's own. hints.stet claims which readings one must spare.
pub spec fn has_grounds_in_row(struck: Struck, entry: Entry, years: Years?, told: [Hint]) -> Bool {
  match struck.reason {
    :earlier_than(other) => follows_from(Hint { earlier: other, later: entry.place.column }, told)
    :later_than(other) => follows_from(Hint { earlier: entry.place.column, later: other }, told)
    else => has_grounds_in_cell(struck, entry, years)
  }
}

pub spec fn is_judged_by_row(entry: Entry, years: Years?, told: [Hint]) -> Bool {
  entry.awaits_years == (years is none and not entry.has_full_year)
    and not entry.is_disputed
    and every it in entry.struck { has_grounds_in_row(it, entry, years, told) }
}
