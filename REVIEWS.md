# Reviews

The four bugs below have been mended, and so have the second review's points 1 and 3 for the owner.
The other points stand.

## 2027-01-08, at 67e0350

Everything below was seen in the built page, in Chromium. Sheets are pasted with tabs, under the
headings Office and Date, unless it says otherwise.

### Bugs

**1. Some ditto marks and placeholders count as an office, so one office's rows settle another's.**

| Office | Date |
|-|-|
| Leeds | `24/02/2026` |
| `”` | `25/02/2026` |
| Reno | `02/26/2026` |
| `”` | `03/04/2026` |

- Right: the last date leaves as `[open] 03/04/2026`, as it does with a straight `"`. README.md says
  that a ditto mark names no office, and that rows with only a placeholder are judged alone. The row
  is Reno's, and Reno puts the month first, so it means 4 March.
- Seen: it leaves as `2026-04-03`, settled, and the page says "Every date is converted, and no case is
  open." The same happens with `〃`, `ditto`, `n.a.` and the minus sign `−`, and with the formula errors
  `#SPILL!`, `#BEZUG!` and `#WERT!`, though `#REF!` names no office.

**2. Two days in March can leave as a date in another month, and turn the office's other dates.**
Reno has `Mar 10/11, 2026` and `03/04/2026`.

- Right: the first is rejected, as `March 10/11, 2026` and `Apr 10/11, 2026` are, or at least left
  open. README.md says that what could be a range is rejected. The second then has no evidence, and
  stays open.
- Seen: they leave as `2026-11-10` and `2026-04-03`, both settled, with no case listed. Likewise
  `Mar 10, 11, 2026` leaves as `2026-11-10`, `Mar 8/9, 2026` as `2026-09-08`, and `Mar 2/3, 2026` as
  `2026-02-03`. The other eight pairs from `Mar 1/2` to `Mar 11/12` are rejected.

### For the owner to decide

README.md allows each of these, and some are accepted already. Each can hurt, and none leaves a mark
or a case on the date that's wrong.

1. **The page's own offers of years can get dates misread.** Leeds has `25/02/26`, `03/04/26` and a
   due date of `15/03/28`. After **Use 2000–2027** they leave as `2025-02-26`, `2003-04-26` and
   `2015-03-28`. And if Leeds has `25/02/2026` and year-first Osaka has `25/12/26`, the page offers
   **Use 2026**, which turns 26 December 2025 into `2026-12-25`.
2. **The years overrule a format answer silently.** Rows with no office have `03/04/2026` and
   `26/12/25`, the years are 2026 to 2026, and the answer is Day first. The second is read year first,
   as `2026-12-25`. A hint or a weekday that did this would get it listed as odd.
3. **One bad cell can turn a whole office.** With 2000 to 2027, `00/03/26` (day unknown) leaves as
   `2000-03-26`, and `03/04/26` beside it as `2003-04-26`. A last row that's cut short to `25/02/2`
   does the same to its neighbors. A person's name can be a weekday: `04/07/2026 Sam` loses its "Sam",
   and settles its office as day first. The stage's "Only this row says so" is the only warning.
4. **A stray quote can hide rows.** If one Note is `"urgent` and another two rows down is
   `monitor 24"`, those rows become part of one cell. Their dates leave as they were written, while
   the page says that every date is converted.
5. **A wrong guess at the columns or headings goes unremarked.** Day counts under Paid aren't ticked,
   and leave as they came. Amounts under Amount due are, so with 2026 `46115.50` leaves as
   `2026-04-03 12:00:00`. With no headings, a first row whose date is `25/02/2026 10.30` is taken for
   them, and leaves unmarked.
6. **A second run can change the table, since it guesses again.** The output of the ticket's case 5
   has Batch ticked when it's pasted back, and its `25 Feb 2026` becomes `2026-02-25`. A table with a
   heading such as `01/03/2026` is taken to have none, so its heading Date becomes `[rejected] Date`.
7. **A small swapped batch goes unnoticed.** The ticket's case 4 without its last row has four twins,
   and all four are settled as written.

### Tried, with nothing else found

- About 100 odd cells: partial dates, ranges, times and zones, packed digits, and other languages.
- 400 generated sheets with known dates, through the page, with and without years and hints. No date
  left wrong, the two forms agreed, and a second run changed nothing.
- Swaps with hints, marks and no years. Offices whose clues disagree, and picks that withdraw evidence.
- Quotes, line endings, a file cut short, one column, a title row, and one sheet below another.
- Undo, reload, double clicks, bad years, search, download, and a phone's screen. A 6 MB sheet works,
  and the page says that it couldn't be saved.
- 20,000 rows with quotes, marks or 20,000 offices took at most 2 s a step, and 200 date columns 4.4 s.

## 2027-01-08, a second review, at 8a7613f

This one looked where the first didn't. The code is the same, so the first one's bugs and gaps stand.
Everything was seen in the built page, in Chromium, with sheets pasted as above.

### Bugs

**1. Mending a rejected date can move an afternoon to the morning.** Leeds has `25/02/2026` and
`26/02/2026`. Seoul has `2026. 2. 25. 오후 2:30`, which is 2:30 PM in Korean, and is rejected. Press
**Mend…**, and give 25 February 2026.

- Right: `2026-02-25`, or a time that still says PM. README.md says that anything but a time gets the
  cell rejected, "and if you then give it a date, that replaces all of it, time included".
  `25/02/2026 2:30p` does leave as `2026-02-25`.
- Seen: it leaves as `2026-02-25 2:30`, twelve hours early, and isn't among the exported cases. The
  dialog says only "You chose Wednesday 25 Feb 2026." Whatever stands between the date and the clock
  is dropped, and the clock is kept:

| Written | Leaves, once it's mended, as |
|-|-|
| `25/02/2026 PM 2:30`, or the Chinese `2026/2/25 下午 2:30` | `2026-02-25 2:30` |
| `25/02/2026 9am - 5:30` | `2026-02-25 5:30` |
| `25/02/2026 EST 14:30`, or `25/02/2026 before 14:30` | `2026-02-25 14:30` |

**2. A small CSV file with many empty columns freezes the page for minutes.** A spreadsheet can save
such a file when whole rows were formatted, with commas out to its last column: 1,024 or 16,384. The
file has the line `Office,Date` and 25 lines such as `Leeds,25/02/2026`, each padded with commas to
the width below. Drop it on the page.

- Right: it opens in a few seconds, or is refused with a reason. It has only 25 dates, and 100,000
  rows of three columns open in 3 s.
- Seen: twice the columns take four times as long, and the page shows nothing meanwhile. A reload
  doesn't get you out: at 1,024 and 2,048 columns it opened the saved sheet, and took as long again.

| Columns | File | Time to open |
|-|-|-|
| 1,024 | 27 KB | 15 s |
| 2,048 | 54 KB | 58 s |
| 16,384 | 426 KB | Still frozen when it was stopped, after 8 minutes |

### For the owner to decide

README.md allows each of these, or doesn't say.

1. **A second run trusts marked rows, though the rows that contradicted them have been converted.**
   Leeds has `25/02/2026`, `26/02/2026`, `Wed 03/04/2026` and `05/06/2026`. The clues disagree, so the
   last two leave open. Paste that table back to finish it, and the page concludes that Leeds is month
   first. That's the only answer it offers, and "Could be" for `05/06/2026` has lost 5 June. A new row
   of `07/08/2026` below them is settled as `2026-07-08` with no case, where the first sheet would
   have left it open.
2. **More single cells that turn an office, with no case.** `12/31/9999`, a common stand-in for "no
   end", settles `05/06/2026` beside it as 6 May. It's listed as odd only if you give the years. The
   Dutch `ma 02/03/2026`, Monday 2 March, is taken for a Tuesday. It leaves as `2026-02-03`, and
   settles its office as month first.
3. **A date with no year can be given one.** After **Use 2000–2027**, the French `mar. 24/02`, Tuesday
   24 February, leaves as `2002-03-24`, though `lun. 23/02` is rejected. With those years the two days
   `March 10/11` leave as `2011-03-10`.
4. **Year, day, month is never considered.** An office's `2026/25/02` is rejected, and its
   `2026/03/04` is still settled as 4 March.
5. **An arrow key adds a hint.** With the focus on **Add a hint…** and its list closed, each press of
   Down adds the first hint on offer. Under the headings Office, Shipped and Ordered, that's "Shipped
   before Ordered", which settles Kobe's `03/04/2026` and `04/03/2026` the wrong way round. The hint
   is shown.
6. **A comma in a single column's heading cuts its dates.** Under `Date, local`, and below three dates
   in numbers, `March 3, 2026` leaves as `[rejected] March 3`, with `2026` in a new column. Pasted
   back, that would overwrite the column beside it.
7. **A space before a ditto mark gets the whole paste refused,** even between tabs. So does a space
   before a cell that's all in quotes, such as `"a"`. The message does name the line.

### Tried, with nothing else found

- 200 generated sheets with marks, times and impossible dates, and 18 random steps on each: years,
  hints, ticks, answers, picks, forms, undo and redo. Nothing panicked. The tally, the table shown and
  the table copied agreed, each change could be undone and redone, and each format answer converted
  as many dates as its button said.
- Real keys and clicks: half-typed years and dates, Ctrl+Z in a field, a double click in a sorted list
  of cases, the browser's Back, and its question before a reload.
- Files through the file button: Latin-1, UTF-16, an empty one, and semicolons with a line break in a
  cell. Both downloads of that last one were right.
- Quotes inside other cells, control characters, digits in other scripts, and second runs of a single
  column with blank lines.
- 100,000 rows took at most 5 s a step, a chain of 19 hints on 200 rows 0.4 s, and 300 rows with long
  notes in Japanese and German under 1 s to open.
