# Reviews

## 2027-01-08, at 67e0350

Everything below was seen in the built page, in Chromium. Sheets are pasted with tabs, under the
headings Office and Date, unless it says otherwise.

### Bugs

**1. Some ditto marks and placeholders count as an office, so one office's rows settle another's.**

| Office | Date |
|-|-|
| Leeds | `24/02/2026` |
| `”` | `25/02/2026` |
| Reno | `02/26/2026` |
| `”` | `03/04/2026` |

- Right: the last date leaves as `[open] 03/04/2026`, as it does with a straight `"`. README.md says
  that a ditto mark names no office, and that rows with only a placeholder are judged alone. The row
  is Reno's, and Reno puts the month first, so it means 4 March.
- Seen: it leaves as `2026-04-03`, settled, and the page says "Every date is converted, and no case is
  open." The same happens with `〃`, `ditto`, `n.a.` and the minus sign `−`, and with the formula errors
  `#SPILL!`, `#BEZUG!` and `#WERT!`, though `#REF!` names no office.

**2. Two days in March can leave as a date in another month, and turn the office's other dates.**
Reno has `Mar 10/11, 2026` and `03/04/2026`.

- Right: the first is rejected, as `March 10/11, 2026` and `Apr 10/11, 2026` are, or at least left
  open. README.md says that what could be a range is rejected. The second then has no evidence, and
  stays open.
- Seen: they leave as `2026-11-10` and `2026-04-03`, both settled, with no case listed. Likewise
  `Mar 10, 11, 2026` leaves as `2026-11-10`, `Mar 8/9, 2026` as `2026-09-08`, and `Mar 2/3, 2026` as
  `2026-02-03`. The other eight pairs from `Mar 1/2` to `Mar 11/12` are rejected.

### For the owner to decide

README.md allows each of these, and some are accepted already. Each can hurt, and none leaves a mark
or a case on the date that's wrong.

1. **The page's own offers of years can get dates misread.** Leeds has `25/02/26`, `03/04/26` and a
   due date of `15/03/28`. After **Use 2000–2027** they leave as `2025-02-26`, `2003-04-26` and
   `2015-03-28`. And if Leeds has `25/02/2026` and year-first Osaka has `25/12/26`, the page offers
   **Use 2026**, which turns 26 December 2025 into `2026-12-25`.
2. **The years overrule a format answer silently.** Rows with no office have `03/04/2026` and
   `26/12/25`, the years are 2026 to 2026, and the answer is Day first. The second is read year first,
   as `2026-12-25`. A hint or a weekday that did this would get it listed as odd.
3. **One bad cell can turn a whole office.** With 2000 to 2027, `00/03/26` (day unknown) leaves as
   `2000-03-26`, and `03/04/26` beside it as `2003-04-26`. A last row that's cut short to `25/02/2`
   does the same to its neighbors. A person's name can be a weekday: `04/07/2026 Sam` loses its "Sam",
   and settles its office as day first. The stage's "Only this row says so" is the only warning.
4. **A stray quote can hide rows.** If one Note is `"urgent` and another two rows down is
   `monitor 24"`, those rows become part of one cell. Their dates leave as they were written, while
   the page says that every date is converted.
5. **A wrong guess at the columns or headings goes unremarked.** Day counts under Paid aren't ticked,
   and leave as they came. Amounts under Amount due are, so with 2026 `46115.50` leaves as
   `2026-04-03 12:00:00`. With no headings, a first row whose date is `25/02/2026 10.30` is taken for
   them, and leaves unmarked.
6. **A second run can change the table, since it guesses again.** The output of the ticket's case 5
   has Batch ticked when it's pasted back, and its `25 Feb 2026` becomes `2026-02-25`. A table with a
   heading such as `01/03/2026` is taken to have none, so its heading Date becomes `[rejected] Date`.
7. **A small swapped batch goes unnoticed.** The ticket's case 4 without its last row has four twins,
   and all four are settled as written.

### Tried, with nothing else found

- About 100 odd cells: partial dates, ranges, times and zones, packed digits, and other languages.
- 400 generated sheets with known dates, through the page, with and without years and hints. No date
  left wrong, the two forms agreed, and a second run changed nothing.
- Swaps with hints, marks and no years. Offices whose clues disagree, and picks that withdraw evidence.
- Quotes, line endings, a file cut short, one column, a title row, and one sheet below another.
- Undo, reload, double clicks, bad years, search, download, and a phone's screen. A 6 MB sheet works,
  and the page says that it couldn't be saved.
- 20,000 rows with quotes, marks or 20,000 offices took at most 2 s a step, and 200 date columns 4.4 s.
