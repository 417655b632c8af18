# Mixed Date Untangler

Is 03/04/26 in March or April? This page takes a spreadsheet that several offices filled in, works
out each office's format from the rest of its rows, and asks about the dates that could still go
either way. You get the table back with uniform dates, and a list of the cases that are still open.

There's no server, so your sheet stays in your tab. The page is written in Stet, and has been tried
only in Chromium.

## Try it

Run `stet run`, which needs Node 22.15 or later, and open the address that it prints. Paste these
rows, and press **Untangle**.

```
Office,Date
Leeds,25/02/2026
Leeds,03/04/2026
Reno,Wed 03/04/2026
Kobe,03/04/2026
Oslo,03/04/2026
Oslo,31/04/2026
```

Leeds puts the day first, since there's no month 25, and Reno's Wednesday is 4 March. Press
**Day first** in Kobe's question, skip Oslo's, and press **Download** beside **Copy the table**.
This table leaves:

```
Office,Date
Leeds,2026-02-25
Leeds,2026-04-03
Reno,2026-03-04
Kobe,2026-04-03
Oslo,[open] 03/04/2026
Oslo,[rejected] 31/04/2026
```

With a sheet of your own, first check the page's guesses at the office column, the date columns and
the headings. Then give its years, and any hints, such as Ordered before Shipped. Each stage shows
what it settled and why. Choose any date in the table to overrule it, and mind the
[known limits](#known-limits).

## What is proved, and what is only tested

A *reading* is one thing that a cell could mean, as 3 April and 4 March are for `03/04/2026`. It
*survives* until some evidence *strikes* it. Each date ends up *settled* by the evidence, *chosen*
by you, *open* or *rejected*. The first two are *converted*, and the other two leave with a *mark*.
A converted date that needs a second look is listed as *odd*.

The proofs start from the readings found in each cell of the ticked columns, and stop at the cells
and cases that leave. They don't show that the page always finishes. They show five things.

**A date with two surviving readings is never converted without your choice.**
- The evidence settles a date only if every surviving reading is that date. Any other that's
  converted is one that you picked, or the only one left by your answer for its office or its
  [batch](#swapped-days-and-months). Until you give the years, only dates with a year in full are
  settled.
- A reading is struck only for an impossible month or day, a short year or a day count outside your
  years, a wrong weekday, a hint, its office's format, or your answer that its batch was swapped.
- A format is ruled out only by one of the office's own unmarked dates in the same
  [family](#offices), whose row leaves it no reading in that format and a real one in another.
  Nothing is ruled out for an office that mixes formats or whose clues were found to disagree, or
  for rows found to name no office. A marked date that's consulted still counts toward finding that
  the clues disagree.
- Each hint that's used follows from yours. If a whole row can be read so that it keeps them, with
  dates that share a format read in the same one, they strike none of those readings. They never
  strike your pick, or a date's last reading if you picked none.
- A date with just one meaning left is settled, unless it's marked, an answer covers it, it's
  waiting for the years or for its batch's answer, or its office's clues were found to disagree.
- If a hint or a weekday strikes a date in the format that you gave, and the cell is converted to
  one that your format doesn't give, it's listed as odd, with the struck date among its choices.
  That's unless you picked its date.

**An impossible date is rejected, and doesn't roll into the next month.** A reading becomes a date
only if it's on the calendar, from the year 1000 on, and it keeps its own year, month and day. A
date is rejected exactly when it has no such reading left, you haven't given it another, and it
isn't waiting for its batch's answer.

**The page never undoes a spreadsheet's swap by itself.** A converted date is a reading of its text
as written, unless you picked it, or answered Swapped or Some of each for its own batch. One batch's
answer changes no other's. Once a batch is found suspect, its dates that could be either way round
stay open until you pick or answer, and no hint takes away their choices. After Swapped, a date
that's converted with a day above 12 is listed as odd, unless you picked it.

**The table leaves with uniform dates, and a list of open cases.**
- Every date in a ticked column leaves in the table's [form](#the-table-that-leaves), or with a
  mark. An open one is always marked, a mark stays until you choose, and every marked date is among
  the cases.
- A converted date leaves as the same day in either form, and the evidence never settles a uniform
  date as any day but its own. The form changes no date's outcome, and no case. Until you choose
  one, it's `2026-03-04` for every sheet but those that could have left with month names.
- Headings, other columns, and cells that say they have no date don't change. A cell with a digit in
  it is never passed over as having no date.
- Nothing but a time on the clock follows a converted date. The time itself is checked on every
  call, and a cell that fails is rejected.

**Running the output through again changes nothing,** given the same date columns and row of
headings, until you answer something or choose the other form. The first run's answers make no
difference, and nor do the second's offices, years and hints.

**Everything else is only tested.** A mistake in one of these can give a wrong date, or miss one,
with every proof still true:
- Reading and writing the table's text, guessing its columns and headings, and all that the page
  shows, offers and does with your clicks.
- Finding the readings and the weekday in a cell, turning a day count into a date, and telling which
  cells name no office or say that they have no date.
- That the evidence strikes as much as it should, that all of an office's dates are consulted, that
  a wrong weekday leads to rejection, and that a row which can't keep its hints gets nothing from
  them.
- Whether a row's dates share a format, which batch a date is in, which batches are suspect, that
  every twin is put forward, and that an answer converts and unmarks all that it should.
- That a time leaves meaning what it meant, or doesn't leave at all.
- Which dates are odd for their year or their order, that a pick isn't odd for going against your
  format, and each case's words and choices.
- That a date which came in the table's form is never rejected. If one were, it could leave with no
  mark.

The tests include generated sheets with known dates, and a slow model of swaps.

## The rules

### Pastes and files

Cells may be separated by tabs, commas or semicolons. Blank rows are dropped below the table, and
empty lines above one that has several columns.

Text with no tab is one column if its first filled line reads as one date or as two days of a month,
and each comma in that line has a space after it. So `March 3, 2026` is one cell, and
`25/02/2026,10:00` is two.

A sheet may have up to 256 columns with something in them, even if that's only a heading. Empty
columns aren't shown, and leave as they came. If they make it wider than 256, it may have 20 million
cells. A sheet past either limit is refused with the reason.

### Quotes and ditto marks

Quotes around a whole cell are taken off, as in CSV. Between tabs, a ditto mark (`"`) is text, and
keeps its row. Where the page can't tell the two apart, it refuses the paste and names the line.
These examples come under two headings. ⇥ is a tab, and ⏎ a line break.

| Pasted | Is read as | Because |
|-|-|-|
| `"⇥1⏎"⇥2` | Two rows | Each line is as wide as the headings. |
| `"a"⇥1⏎"⇥2` | Two rows, and `"a"` keeps its quotes | The paste has a ditto mark and even lines, and doesn't start with a quote. |
| `1⇥"two⏎lines"` | One row | The first quote has text after it. |
| `1⇥"urgent⏎"⇥2` | Refused | The second quote stands alone on a later line, and the cell would make its row too wide or hold a tab. |
| `1⇥"⏎late"` | One row | The second quote follows text other than a digit, and there's no tab between them. |
| `1⇥"⏎2⇥late"` | Two rows | There is a tab between them. |
| `"⇥1⏎2⏎"⇥3` | Three rows | No cell of several lines has a tab at one end, and a tab or a line break at the other. |
| `"⏎late⏎"⇥1` | Refused | It could be a cell that starts and ends with a line break. |
| `",1⏎",2` | Refused | CSV has no bare ditto marks. |
| `1,"⏎"` | One row | In CSV, there's no separator between the quotes. |

In a single column, a quote alone on its line is a ditto mark unless it closes a cell, so `"⏎late"`
is two rows there. A paste whose every cell could be in quotes is read that way. The table leaves
like that if its quotes could be misread, so it's never refused.

### Dates

| Written | Leaves by default as |
|-|-|
| `25/02/2026`, `2.25.26`, `20260225` | `2026-02-25` |
| `Wed 25 Feb 26`, `25. Februar 2026`, and French, Spanish, Italian or Portuguese | `2026-02-25` |
| `46078`, a five-digit count of days from 1900 or 1904 | `2026-02-25` |
| `soon`, or a date with other text | `[rejected] soon` |
| Nothing, `-`, `n/a`, `tbd` | The same |

- 31 April is a slip, and not evidence. So `31/04/26` isn't read as 26 April 2031, unless the other
  evidence rules out day first.
- A date whose weekday fits no reading is rejected. An unclear one, as `Do` is Thursday or Sunday,
  may fit either.
- Two capitals, as in `FR` or `SA`, are other text and not a weekday. `Fr`, `fr` and `FRI` are
  weekdays. A date's small words are passed over in any case, as in `25TH`, `LE 3 MAI`, `3 DE MAYO`
  and `(DE)`.

### Ranges and amounts

What could be a range of days or an amount is rejected, and is no evidence.

| Rejected | The rule | Still a date |
|-|-|-|
| `March 24-26`, `10-12/03` | The only dash comes between two days in rising order. | `10-12-03` |
| `3/24-26`, `2026/03-24` | A slash, a dash and two digits don't make a real date day first. | `24/3-26`, `3/4-26`, `3/24-2026` |
| `March 10/11`, `mar. 24/02` | A month's name and a space come before two numbers of one or two digits, joined by a slash, a dot or a dash. A weekday, a time, a `th` or more spaces make no difference. | `Mar 10, 26`, `Mar-10-26`, `Mar 10/2026` |
| `Mar 10/11, 2026` | `Mar` comes before three numbers with a space or a comma between them. | `mar 10/11/2026`, a Tuesday |
| `(46115)` | A day count has punctuation. | `'46115` |

When the page guesses the date columns and the headings, two days of a month still count as a date.
So does a cell that has only its capitals or a slash against it, such as `03/04/2026 (FR)` or
`3/24-26`.

### Times

A time leaves as it came, so `25/02/2026 2:30 PM` becomes `2026-02-25 2:30 PM`. With month names, a
`T` before it becomes a space.

- A time runs from 0:00 to 23:59. It may have seconds, AM or PM (or `a. m.` and `p. m.`), `h`, `hrs`
  or `Uhr`, one of the zones in time_of_day.stet, and an offset, as in `10:00-11:00`.
- Only a weekday may follow it. Anything else gets the cell rejected, as do `24:00` and unlisted
  zones.
- If you give a cell its date, it keeps a valid time only if no more than a date and its weekday
  come before that. The date may be impossible, or have no year, as in `25-Feb 14:30`. Otherwise
  your date replaces the whole cell, as it does for `25/02/2026 PM 2:30`. The 10 in
  `Feb 25, 10 - 5:30` may be an hour or a year, so that time stays only if the cell leaves as one of
  its own readings.

### Years

- No century is assumed. A two-digit year is 19xx or 20xx, and like a day count it waits for the
  sheet's years. For a day count, a format answer will do instead.
- A year in full is believed, and is listed as odd if it's outside your years. A year before 1000 is
  rejected, even in `0001-01-01`.
- The page offers the years that the sheet writes in full. It doesn't if some cell, read with a
  two-digit year last, is a real date that neither century puts within them, or if some day count
  from 1900 is outside them. This century so far is always offered, and years that you type are
  always used.

### Offices

- An office keeps to one format in each *family*: its dates in numbers, its dates such as
  `04-Mar-26`, and its day counts. One row is enough to settle it, and the stage then says "Only
  this row says so".
- A majority doesn't win. If an office's clues contradict each other or your answer, the evidence
  converts only those of its dates that have one meaning on the calendar.
- **Mixes formats** has an office's dates judged alone. So are rows that name no office.
- Names that differ only in case, outer spaces or how an accent was typed are one office.
- A cell names no office if it has no letter or digit in any script, as `-`, `"` and `〃` don't, or
  if it starts with `#` and ends with `!` or `?`. Nor does a placeholder, in any case and with any
  ASCII punctuation around it: `n/a`, `n.a.`, `none`, `null`, `tbd`, `tbc`, `tba`, `unknown`,
  `blank`, `ditto`, `idem`, or one of the errors in offices.stet, such as `#NV`. Any other word is
  an office, even `same`, `dito` or `NA`, which may be North America.

### Hints, answers and picks

- A row that breaks a hint however it's read gets no evidence from any of its hints, and is listed
  as odd once it's converted. Nor does a row get any if you pick a reading that a hint would strike.
- In rows that are judged alone, a hint or a weekday comes before your format answer, whichever you
  gave first.
- Hints work from a marked date within its row. An unmarked date there can lose a reading to it, and
  is then evidence like any other.
- Picking one date says nothing about its neighbors, but correcting one withdraws its evidence.
- Every change can be undone, and your work outlasts a reload. If you've given answers and haven't
  taken the table since, the browser asks before it closes or reloads.

### Swapped days and months

Leeds types `03/04/2026` for 3 April. A month-first spreadsheet takes it for 4 March, and hands it
on as `46085`, `04-Mar-26` or `2026-03-04`. It can't take `25/02/2026`, which stays as typed.

- A real reading whose day is 12 or less, and isn't its month, has a *twin*: the same year and time,
  with day and month exchanged. A twin is struck with its reading, except that hints judge each
  separately. So a weekday is checked against the date as written.
- A *batch* is one office's dates in one column, of one *kind*: day counts, month names, or numbers
  that start with a year in full. Other dates in numbers are *typed*, and are in no batch. Rows that
  name no office count as one office, and **Mixes formats** makes no difference. Marked cells form
  batches of their own, which are always suspect.
- A date is *early* if its own text and your years leave it a real reading whose day is 12 or less,
  and *late* if they leave it only other real ones. Marked cells aren't counted, and your picks and
  answers change no count. An unmarked batch is *suspect* if at least five of its early dates have
  twins, at least nine in ten of its dates are early, and its office has typed dates in that column,
  at least nine in ten of them late.
- Until you answer, a suspect batch's dates that have twins stay open, even uniform ones, and the
  hints allow for both ways round. No hint or format answer releases such a date. The years or a
  weekday can, in its own cell or through its office's format.

The page asks about each suspect batch that has twins, and each batch that you've answered. You can
answer for any batch by choosing one of its dates in the table.

| Answer | What it does |
|-|-|
| As written | There are no twins. |
| Swapped | Each twin replaces its reading before any hint is used. A repaired date counts as chosen. |
| Some of each | Both are readings, and a date is converted if the hints leave just one. That says nothing about the others. |

Your picks stand, and no answer here stands in for the years. An answer takes the mark off a cell
that had a twin and now has one date left. It's forgotten if you change the office column, or untick
its column. When the question counts the rows that would break a hint, it judges each row alone,
with your picks as picked and the other batches as they stand.

### The table that leaves

You choose the *form* of its dates: `2026-03-04`, or `04 Mar 2026`, with a two-digit day, three
letters of the English month and single spaces. A date is *uniform* if it's written in just one of
those ways.

- The form covers every converted date, even one that came in the other form, as it's shown,
  searched, copied and downloaded. It also covers "Could be" in the list of cases. The search finds
  a date as it was written, too. Other cells leave as they came, formulas included.
- A new sheet doesn't inherit the form. It isn't an answer, so changing it doesn't make the browser
  ask before it closes.
- A table that left with month names keeps them on a second run, until you choose a form there. The
  page takes a sheet for one if every unmarked date in the ticked columns is written exactly as
  `04 Mar 2026`, with or without a space and a time, and there's at least one. One date such as
  `4 Mar 2026` or `2026-03-04` brings back the default.
- If you mend a marked date in your spreadsheet, take its mark off too.

## Known limits

Most of these leave no mark and no case on the date that's wrong.

- **Years that leave a date out can get it misread.** With 2026 to 2026, `26/12/25` leaves as
  2026-12-25. In a row that's judged alone, that silently overrules an answer of Day first.
- **The page's own offers of years can turn a whole office.** After **Use 2000–2027**, a due date of
  `15/03/28` makes its office year first, so `03/04/26` leaves as 2003-04-26.
- **So can one cell,** if no other contradicts it: a mistyped or cut-off date, `00/03/26`,
  `12/31/9999`, `04/07/2026 Sam`, whose name is read as Saturday, or the Dutch `ma 02/03/2026`,
  which is read as a Tuesday.
- **Year, day, month is never considered.** `2026/25/02` is rejected, and `2026/03/04` is still 4
  March.
- **A wrong guess at the columns or headings goes unremarked.** A date in a heading or an unticked
  column leaves as it came. A second run guesses afresh, so it can change the table until you
  correct it again.
- **Amounts in a ticked column are read as day counts.** With 2026, `46115.50` leaves as
  `2026-04-03 12:00:00`.
- **A comma in a single column's heading cuts its dates.** Under `Date, local`, `March 3, 2026` is
  two cells.
- **A stray quote can hide rows.** If one note is `"urgent` and a later one is `monitor 24"`, the
  rows between them become part of one cell, and their dates leave as they were written.
- **A space before a ditto mark can get the paste refused.** So can one before a cell in quotes.
- **The Down key on Add a hint… adds one** while its list is closed. The hint is shown, and can be
  removed.
- **Some swaps go unnoticed.** If you know of one, choose a date of its batch in the table, and
  answer there.
  - The batch has fewer than five twins, as when swaps are spread over several columns or kinds.
  - More than one in ten of its dates is late. Perhaps only some rows went through the spreadsheet,
    or they name no office.
  - The office has no unmarked typed date in that column, as in a table that has left this page.
  - More than one in ten of its typed dates is early, as `25/02/09` is while your years allow 2025.
  - A swapped date that's handed on as `04/03/2026` counts as typed, so it has to be picked by
    itself.
- **Large sheets are slow.** A change to 20,000 rows takes about a second, and the widest sheet
  opens in eight.

## The code

    stet prove --thorough
    stet test --thorough --scripts    # needs Chromium

In site/src/, rules/ has the reasoning, and report/ turns its findings into words, questions and
threads. work.stet holds the state, and views/ draws it. Start at the top of rules/untangle.stet.

| Subject | Files in rules/ |
|-|-|
| A paste's rows and cells, and the first guess | sheet, dittos, guess, offices |
| What a cell's text could mean | cell, time_of_day, tokens, written, readings |
| Text that only looks like a date | lookalikes |
| The evidence in a cell and its row | by_row, entry, clues, hints |
| Swapped days and months | batches, suspicion |
| The evidence in an office | by_office, habits, formats |
| Whether a date is converted, and how it leaves | verdict, cell, forms, mending |
| The terms of the claims, and proofs about whole runs | grounds, promises, consequences |

Tests sit beside the code, and share helpers.tests and rules/small_sheets.tests.
test/large_sheet.mjs puts the largest sheets through the built page.

The page uses Stet's look, data_table, uploads, icons, undo, tabs, dialog, toasts, tooltips and
shortcuts. It leaves out:
- **combobox,** since a guess at the date columns is easier to check with every column in sight.
- **sortable,** since hints are pairs of columns, and needn't put them all in one order.
- **diff_view,** since it compares lines, and each date is shown beside its original instead.
- **data_table's grid,** since a date is changed by choosing among its readings, and not by typing
  over it.
