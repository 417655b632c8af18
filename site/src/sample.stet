// A sheet to try the page on. Each of its offices is settled by a different kind of evidence.
import ./rules/clues { Years }
import ./rules/hints { Hint }
import ./rules/settings { Settings }

pub const text: Str = embed "sample.csv"

pub const description = Settings {
  offices: :named_in(1),
  date_columns: [3, 4],
  years: Years { first: 2025, last: 2026 },
  hints: [Hint { earlier: 3, later: 4 }],
}
