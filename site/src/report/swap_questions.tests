import ../rules/entry { Place }
import ../rules/small_sheets { findings_for, hinted_in_2026, sheet_of, suspect_orders }

// How many rows of the first column's day counts would break a hint, as written and if swapped.
fn out_of_order(text: Str, settings: Settings) -> List<Int> {
  batch = Batch { office: "Leeds", column: 1, kind: :counts }
  findings = findings_for(text, settings: settings)
  [Swap.as_written, Swap.swapped].map(
    swap => rows_out_of_order(findings, batch, swap, sheet_of(text), settings)
  )
}

test "only a batch's own rows are counted as out of order" {
  expect out_of_order(
    "{suspect_orders} | Reno= 46146; 15/04/2026 | 4 May 2026; 15/04/2026",
    hinted_in_2026,
  ) == [3, 0]
  expect out_of_order("{suspect_orders} | 46116; 14/03/2026 | 46085; 14/03/2026", hinted_in_2026)
    == [4, 2]
}

test "a picked date is counted as it was picked, under either answer" {
  (month, day, counts) = each((5, 4, [3, 1]), (4, 5, [2, 0]))
  var settings = hinted_in_2026
  settings.answer_date(Place { row: 2, column: 1 }, Date.of(2026, month, day))
  expect out_of_order(suspect_orders, settings) == counts
}

// 46086 is 5 March or 3 May, and 46085 is 4 March or 3 April.
test "the counts allow for the twins of another batch that's in question" {
  expect out_of_order("46086; [open] 46085", hinted_in_2026) == [0, 1]
  expect out_of_order("46086; 46085", hinted_in_2026) == [1, 1]
}
