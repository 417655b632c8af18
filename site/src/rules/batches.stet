// The groups of dates whose days and months a spreadsheet may have swapped together.
import ./written { Written }

// The ways in which a spreadsheet hands on a date that it has taken.
pub table Kind | label: Str {
  counts       | "day counts"
  names        | "dates with month names"
  year_first   | "dates that start with the year"
}

// One office's dates in one column, of one kind. Rows that name no office share the empty name.
pub data Batch { office: Text, column: Size, kind: Kind, is_marked: Bool = false }

// What the user can say of a batch.
pub table Swap | label: Str {
  as_written   | "As written"
  swapped      | "Swapped"
  some_of_each | "Some of each"
}

// Other dates in numbers are as they were typed, and belong to no batch.
pub fn kind_of(written: Written) -> Kind? {
  match written.shape {
    :day_count(_) => :counts
    :around_name(_, _, _) => :names
    :in_known_order(_, _, _) => if written.has_month_name { :names } else { :year_first }
    :numbers(_, _, _) => none
  }
}
