// The groups of dates whose days and months a spreadsheet may have swapped together.
import ./written { Written }

// The ways in which a spreadsheet hands on a date that it has taken. Unlike a Family, a kind
// doesn't depend on how many readings a date has, since the swap came before it was written.
pub table Kind | label: Str {
  counts       | "day counts"                      // 46085
  names        | "dates with month names"          // 04-Mar-26 or 4 March 2026
  year_first   | "dates that start with the year"  // 2026-03-04
}

// One office's dates in one column, of one kind. Rows that name no office share the empty name.
pub data Batch { office: Text, column: Size, kind: Kind, is_marked: Bool = false }

// What the user can say of a batch.
pub table Swap | label: Str {
  as_written   | "As written"
  swapped      | "Swapped"
  some_of_each | "Some of each"
}

// Other dates in numbers are as they were typed, and belong to no batch.
pub fn kind_of(written: Written) -> Kind? {
  match written.shape {
    :day_count(_) => :counts
    :around_name(_, _, _) => :names
    :in_known_order(_, _, _) => if written.has_month_name { :names } else { :year_first }
    :numbers(_, _, _) => none
  }
}
