# Mixed Date Untangler

Is 03/04/26 in March or April? This page takes a spreadsheet that several offices filled in, works
out each office's format from the rest of its rows, and asks about the dates that could still go
either way. It has no server. The sheet stays in your tab, where it outlasts a reload.

It's written in Stet, whose pages are experimental. It has been tried only in Chromium.

## Using it

Run `stet run`, and open the address that it prints. Paste some cells, drop a CSV file, or press
**Try the sample**.

1. **Describe the sheet:** which column names the office, which hold dates, which years it covers,
   and hints such as Ordered before Shipped.
2. **Follow the evidence.** Each format that an office might use is a thread. Choose a stage to see
   which threads it cut, the row that did it, and the dates that it settled.
3. **Decide what's left,** for a whole office or a date at a time. Every change can be undone.
4. **Take the table,** and its list of open cases. Choose any date in it to see what became of each
   reading, or to overrule the result.

| Written | Leaves as |
|-|-|
| `25/02/2026`, `2.25.26`, `20260225` | `2026-02-25` |
| `Wed 25 Feb 26`, `25. Februar 2026`, and French, Spanish, Italian or Portuguese | `2026-02-25` |
| `46078`, a five-digit count of days from 1900 or 1904 | `2026-02-25` |
| `25/02/2026 2:30 PM` | `2026-02-25 2:30 PM` |
| `03/04/2026`, if nothing settles it | `[open] 03/04/2026` |
| `31/04/2026`, or text that isn't a date | `[rejected] 31/04/2026` |
| Nothing, `-`, `n/a`, `tbd` | The same |

## Its rules

The proofs are about the functions in site/src/rules/, for calls that return.

**A date with two surviving readings is never converted without your choice.**
- Proved: the evidence converts a date only if every surviving reading is that date. Any other
  conversion is a date that you picked, or the only one left in the format that you picked.
- Only tested: that the right readings are found, and survive. Generated sheets with known dates
  check that each is converted to the truth, or left open with the truth among its choices.

**An impossible date is rejected, and doesn't roll into the next month.**
- Proved: a reading becomes a date only if it's on the calendar, and then keeps its own year, month
  and day. A date is rejected exactly when no surviving reading is on the calendar, and you haven't
  given it another.
- Only tested: getting those numbers from the text, and turning a day count into them.

**Running the output through again changes nothing,** given the same date columns. Only your choice
can take a mark off a cell, so take it off yourself if you mend a date in your spreadsheet.
- Proved: a cell that's rewritten ends up uniform or marked. A sheet whose dates are all like that
  comes back the same until you answer something, whatever its offices, years and hints.
- Only tested: that no date cell is missed, and that the table's text reads back as it was written.

All that the page shows is only tested: its counts, reasons, threads and exports. A script puts
20,000 rows through the built page, where a change took about half a second.

## What it takes for granted

The brief leaves these open, so they're this page's own decisions.

- **An office keeps to one format** for its numbers, one for its month names and one for its day
  counts. So one mistyped row can mislead, if no other contradicts it. The page points out a
  conclusion that rests on one row, and **Mixes formats** has an office's dates judged alone. So are
  rows that name no office.
- **A majority doesn't win.** If an office's clues contradict each other or your answer, the evidence
  converts only those of its dates that have one meaning on the calendar.
- **No century is assumed.** A two-digit year is 19xx or 20xx, and like a day count it isn't settled
  until you give the sheet's years. A year in full is believed, and is listed as odd if it's outside
  them.
- **31 April is a slip, and not evidence.** So 31/04/26 isn't read as 26 April 2031, unless the other
  evidence rules out day first.
- **A date whose weekday fits no reading is rejected.** A row that breaks a hint however it's read
  is no evidence, and is listed as odd once it's converted.
- **Picking one date says nothing about its neighbors,** but correcting one withdraws its evidence.
- **Other cells leave as they came,** formulas included.

## The code

    stet prove --thorough
    stet test --thorough --scripts    # needs Node 22.15 or later, and Chromium

In site/src/, rules/ has the reasoning, and untangle.stet there is the place to start. report/ turns
its findings into words, questions and threads, work.stet holds the state, and views/ draws it.

The page uses Stet's look, data_table, uploads, icons, undo, tabs, dialog, toasts, tooltips and
shortcuts. It leaves out these parts, which might have fitted:
- **combobox,** since a guess at the date columns is easier to check with every column in sight.
- **sortable,** since hints are pairs of columns, and needn't put them all in one order.
- **diff_view,** since it compares lines, and each date is shown beside its original instead.
- **data_table's grid,** since a date is changed by choosing among its readings, and not by typing
  over it.
