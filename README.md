# Mixed Date Untangler

Is 03/04/26 in March or April? This page takes a spreadsheet that several offices filled in, works
out each office's format from the rest of its rows, and asks about the dates that could still go
either way. It has no server. The sheet stays in your tab, where it outlasts a reload. If you've
given answers and haven't taken the table since, the browser asks before it closes or reloads.

It's written in Stet, whose pages are experimental. It has been tried only in Chromium.

## Using it

Run `stet run`, and open the address that it prints. Paste some cells, drop a CSV file, or press
**Try the sample**.

1. **Describe the sheet:** which column names the office, which hold dates, which years it covers,
   and hints such as Ordered before Shipped.
2. **Follow the evidence.** Each format that an office might use is a thread. Choose a stage to see
   which threads it cut, the row that did it, and the dates that it settled.
3. **Decide what's left,** for a whole office, for a batch that a spreadsheet may have swapped, or a
   date at a time. Every change can be undone.
4. **Take the table,** and its list of open cases, with dates as `2026-02-25` or as `25 Feb 2026`.
   Choose any date in it to see what became of each reading, or to overrule the result. The search
   finds a date as it was written, and as it leaves.

| Written | Leaves by default as |
|-|-|
| `25/02/2026`, `2.25.26`, `20260225` | `2026-02-25` |
| `Wed 25 Feb 26`, `25. Februar 2026`, and French, Spanish, Italian or Portuguese | `2026-02-25` |
| `46078`, a five-digit count of days from 1900 or 1904 | `2026-02-25` |
| `25/02/2026 2:30 PM` | `2026-02-25 2:30 PM` |
| `03/04/2026`, if nothing settles it | `[open] 03/04/2026` |
| `46085` or `2026-03-04`, if a swap of day and month is suspected | `[open] 46085`, `[open] 2026-03-04` |
| `31/04/2026`, or text that isn't a date | `[rejected] 31/04/2026` |
| `25/02/2026 25:99`, or a date with a wrong weekday or other text after it | `[rejected] 25/02/2026 25:99` |
| Nothing, `-`, `n/a`, `tbd` | The same |

## Its rules

A *reading* is one thing that a cell could mean, as 3 April and 4 March are for `03/04/2026`. It
*survives* until some evidence *strikes* it. Each date ends up *settled* by the evidence, *chosen* by
you, *open* or *rejected*. The first two are *converted*, and the other two leave with a mark.

The proofs start from the readings found in each cell of the ticked columns, and stop at the cells
and cases that leave. They don't show that the page always finishes. **These are only tested, and a
mistake in one can give a wrong date, or miss one, with every proof still true:**
- Finding the readings and the weekday in a cell's text.
- Telling which cells name no office, or say that they have no date.
- Guessing the date columns, the office column and the row of headings. Check these yourself, since a
  date in a heading or an unticked column leaves as it came, with no mark.
- Reading and writing the table's text, and all that the page shows and does with your clicks.

[REVIEWS.md](REVIEWS.md) has the mistakes that are known.

**A date with two surviving readings is never converted without your choice.**
- Proved: the evidence settles a date only if every surviving reading is that date. Any other that's
  converted is one that you picked, or the only one left by your answer for its office's format or for
  its [batch](#days-and-months-that-a-spreadsheet-swapped). Until you give the years, only dates with a
  year in full are settled.
- Proved: a reading is struck only for an impossible month or day, a short year or a day count outside
  your years, a wrong weekday, a hint, its office's format, or your answer that its batch was swapped.
- Proved: an office's format is ruled out only by one of its own dates of the same kind (numbers, month
  names or day counts). That date's row has to leave it no reading in that format, and a real one in
  another. Nothing is ruled out for an office that mixes formats or whose clues were found to disagree,
  or for rows that were found to name no office.
- Proved: a marked date never rules out a format for its office. If it's consulted, it still counts
  toward finding that the clues disagree, with each other or with your answer. Hints still work within
  its row, so an unmarked date there can lose a reading to it, and is then evidence like any other.
- Proved: each hint that's used follows from yours. If a whole row can be read so that it keeps them,
  they strike none of those readings. Dates that share a format have to be read in the same one, and
  telling whether a row's dates share one is only tested.
- Proved: the hints never strike a reading that you picked, or a date's last one if you picked none.
  That a row which can't keep its hints gets nothing from them is only tested.
- Proved: a date with just one meaning left is settled, unless it's marked, an answer covers it,
  it's waiting for the years or for its batch's answer, or its office's clues were found to disagree.
- Only tested: that the evidence strikes as much as it should, and that all of an office's dates are
  consulted. Generated sheets with known dates check that each is converted to the truth, or left
  open with the truth among its choices, and that other offices and the order of rows don't matter.

**An impossible date is rejected, and doesn't roll into the next month.**
- Proved: a reading becomes a date only if it's on the calendar, from the year 1000 on, and then
  keeps its own year, month and day. A date is rejected exactly when it has no such reading left, and
  you haven't given it another. One that's waiting for its batch's answer stays open.
- Only tested: turning a day count into those numbers, and that a wrong weekday leads to rejection.

**The table leaves with uniform dates, and a list of open cases.**
- Proved: every date in a ticked column leaves in the table's [form](#the-two-forms), or with a mark.
  A converted one leaves as its date, an open one is always marked, and a mark stays until you choose.
  Headings, other columns, and cells that say they have no date don't change.
- Proved: in a converted cell, nothing but a time on the clock follows the date. The time itself is
  checked on every call, and a cell that fails is rejected.
- Proved: every date that leaves marked is among the open cases to export. A cell with a digit in it
  is never passed over as having no date.
- Only tested: that a time leaves meaning what it meant or doesn't leave at all, the cases that are odd
  for their year or their order, and the exported list's text.
- Only tested: that a date which came in the table's form is never rejected. If one were, it could
  leave with no mark.

**Running the output through again changes nothing,** given the same date columns and row of
headings. A second run guesses those afresh, so if you corrected them, correct them again. Only your
choice can take a mark off a cell, so take it off yourself if you mend a date in your spreadsheet.
- Proved: the table from any first run, in either form and whatever you answered, comes back the same
  until you answer something in the second run, or choose the other form. The second run's offices,
  years and hints make no difference.
- Only tested: that the table's text reads back as it was written.

**In rows that are judged alone, a hint or a weekday comes before your format answer, but not
silently.** It doesn't matter whether the answer or the hint came first.
- Proved: if a hint or a weekday strikes a date in your format, and the cell is converted to one that
  your format doesn't give, it's listed as odd, with the struck date among its choices. That's unless
  you picked its date.
- Only tested: the words that say why, and that a date which you picked isn't listed for this.
- **The years do overrule your answer silently.** With 2026 to 2026 and Day first, `26/12/25` in such
  a row leaves as 2026-12-25, and isn't listed.

**Every row of a paste that the page accepts leaves as a row of its own,** within the limit below.
This is only tested.
- Between tabs, a ditto mark (`"`) is text, and names no office. Where the page can't tell one from a
  quote, it refuses the paste and names the line. That includes a cell that starts and ends with a
  line break, and bare ditto marks down a column of a CSV file.
- The table that leaves is never refused. If its quotes could be misread, every cell is put in quotes.
- **The limit:** quotes are still taken to enclose one cell, and so join the lines between them, in
  these cases.
  - The first quote has text after it, as in `"urgent`. Between tabs that's refused if the second
    stands alone on a later line, and the cell would hold a tab or make its row wider than the first.
  - The first stands alone, and the second follows text other than a digit, as in `late"`. Between
    tabs that's one cell only if it holds no tab.
  - In a CSV file, there's no separator between them.
  - The whole paste can be read as having every cell in quotes.
- In a single column, a quote alone on its line is a ditto mark unless it closes a cell. So a cell
  there that starts with a line break becomes several rows. In any table, so does a cell of several
  lines that has a tab at one end, and a tab or a line break at the other.
- Blank rows are dropped below the table, and empty lines above one that has several columns.

**A single column isn't cut at its commas.** Text with no tab is one column if its first filled line
reads as one date or as two days of a month, and each comma in that line has a space after it. So
`March 3, 2026` is one cell, and `25/02/2026,10:00` is two. This is only tested.

**Years that leave a date out can get it misread.** With 2026 to 2026, `26/12/25` leaves as
2026-12-25, with no mark. So give years that cover every date. The offers are only tested.
- The years that the sheet writes in full aren't offered if some cell, read with a two-digit year
  last, is a real date that neither century puts within them. Nor are they if some day count, counted
  from 1900, is outside them.
- This century so far is always offered, and years that you type are always used.

**The owner has settled what counts as evidence, and as a date.** These are only tested.
- One row is enough to settle an office, and the stage then says "Only this row says so".
- Two capital letters, as in `FR` or `SA`, aren't a weekday, before or after the date. They're other
  text, so the cell is rejected. `Fr`, `fr`, `FRI`, `25TH` and the zones are all read. A date's small
  words are passed over in any case, as in `LE 3 MAI` and `3 DE MAYO`, and so is `(DE)`.
- Three numbers with a slash, then a dash, then two digits are a date only if they make a real one
  day first, as `24/3-26` and `3/4-26` do. `3/24-26` may be a range, so it's rejected, and is no
  evidence. So is `2026/03-24`, but `3/24-2026` is a date.
- Before a date in three numbers, `Mar` is Tuesday only if there's no space or comma between them, as
  in `mar 10/11/2026`. `Mar 10/11, 2026` may be two days in March, so it's rejected, and is no evidence.
- So is a month's name, a space, and two numbers of one or two digits that are joined by a slash, a dot
  or a dash, as in `March 10/11` and `mar. 24/02`. A weekday, a time, a `th` or spaces around the slash
  make no difference. `Mar 10, 26`, `Mar-10-26` and `Mar 10/2026` are dates.
- `a. m.` and `p. m.` are accepted wherever AM and PM are, and leave as they came. So does
  `10:00-11:00`. `24:00` and unlisted zones are rejected.
- `NA` is an office, since it may be North America.

**A sheet may have up to 256 columns with something in them,** even if that's only a heading. This is
only tested.
- Wholly empty columns don't count. They aren't shown or offered, and they leave as they came.
- If empty columns make it wider than 256, its rows times its columns can't pass 20 million. That's
  1,220 rows of 16,384 columns.
- A sheet that's past either limit is refused with the reason, as soon as it has been read.

A script puts 20,000 rows through the built page, where a change took about 0.7 s, or 1.1 s with a
hint and two large batches to ask about. Choosing a form takes as long as any other change. 25 rows
padded to 16,384 columns opened in 0.6 s, and a sheet at both limits in about 8 s.

## The two forms

Beside the buttons that take the table, you choose whether dates leave as `2026-03-04`, which is the
default, or as `04 Mar 2026`: a two-digit day, three letters of the English month, and the year in
full, with single spaces. A date is *uniform* if it's written in just that way, in either form.

- The choice covers every converted date, settled or chosen, even one that came in the other form. It
  applies to the table as shown, searched, copied and downloaded, and to "Could be" in the exported
  list. Open and rejected dates keep their marks and their text, and other cells leave as they came.
- A time follows as it came, except that with month names a `T` before it becomes a space.
- The choice can be undone, and outlasts a reload. A new sheet doesn't inherit it. It isn't an answer,
  so changing it doesn't make the browser ask before it closes.
- **A table that left with month names keeps them on a second run,** until you choose a form there.
  The page takes a sheet for such a table if every unmarked date in the ticked columns is written
  exactly as `04 Mar 2026`, with or without a space and a time, and there's at least one. It can't
  tell who wrote them. One date such as `4 March 2026`, `4 Mar 2026` or `2026-03-04` brings back the
  default. So does a column of other dates that you had left unticked, until you untick it again.

**A date leaves as the same day in either form.**
- Proved: every converted date leaves in the form that you chose, with the same day, month and year in
  both. The evidence never settles a uniform date as any day but its own.
- Proved: until you choose, the form is `2026-03-04` for every sheet but those described above.
- Only tested: the time that follows the date, and the dates under "Could be".

**The form never changes which dates are settled, chosen, open, rejected or odd.**
- Proved: each date ends up the same way, and the list of cases is the same, whichever form is chosen.
- Only tested: that the page shows, searches, copies and downloads the form that you chose, and that
  the choice is undone and saved.

## Days and months that a spreadsheet swapped

Leeds types `03/04/2026` for 3 April. A month-first spreadsheet takes it for 4 March, and hands it on
as `46085`, `04-Mar-26` or `2026-03-04`. It can't take `25/02/2026`, which stays as typed.

- **Twins.** A real reading whose day is 12 or less, and isn't its month, has a twin: the same year
  and time, with day and month exchanged. A twin is struck with its reading, except that hints judge
  each separately. So a weekday is checked against the date as written.
- **Batches.** A batch is one office's dates in one column, of one kind: day counts, month names, or
  numbers that start with a year in full. Other dates in numbers are *typed*, and are in no batch.
  Rows that name no office count as one office, and **Mixes formats** makes no difference. Cells that
  an earlier run marked form batches of their own, which are always suspect.
- **Suspicion.** A date is *early* if its own text and your years leave it a real reading whose day is
  12 or less, and *late* if they leave it only other real ones. Marked cells aren't counted, and your
  picks and answers change no count. An unmarked batch is suspect if at least five of its early dates
  have twins, at least nine in ten of its dates are early, and its office has typed dates in that
  column, at least nine in ten of them late.
- **Until you answer,** a suspect batch's dates that have twins stay open, with both among their
  choices, whatever the hints or a format answer say. Even a uniform one leaves marked. The hints
  allow for both when they judge the rest of the row.

The page asks about each suspect batch that has twins. You can also answer for any batch by choosing
one of its dates in the table. Your picks stand, and short years and day counts still wait for the
years. An answer takes the mark off a cell that had a twin and now has one date left.

| Answer | What it does |
|-|-|
| As written | There are no twins. |
| Swapped | Each twin replaces its reading before any hint is used. A repaired date counts as chosen. One that's converted with a day above 12 is listed as odd, unless you picked it. |
| Some of each | Both are readings, and a date is converted if the hints leave just one. That says nothing about the others. |

**No date leaves as its twin unless you picked it, or answered Swapped or Some of each for its own
batch.**
- Proved: any other date that's converted is a reading of its text as written. The answer that a date
  gets is the one given for its own batch, and giving one changes no other batch's.
- Proved: once a batch is found suspect, a date in it that has a twin stays open until you pick it or
  answer for the batch. A hint can't release it, or take a reading or twin out of its choices.
- Proved: the evidence alone never converts a date to its twin. After Swapped, a date that's converted
  with a day above 12 is listed as odd, unless you picked it.
- Only tested: which batch a date is in, which batches are suspect, that every twin is put forward,
  that the list of cases shows those choices, that an answer converts all that it should and takes off
  just those marks, and the counts in the question. Generated sheets are compared with a slow model,
  and with dates whose truth is known.

**These swaps go unnoticed,** and leave as written with no mark. If you know of one, choose any date
of its batch in the table, and answer there.
- A batch with fewer than five twins. Each column and kind is counted apart, so swaps that are spread
  over several may reach five in none.
- A batch in which more than one date in ten is late, as when only some of its rows went through the
  spreadsheet. Rows that name no office, or a sheet with no office column chosen, can hide a swap so.
- A column in which the office has no unmarked typed date: every day was 12 or less, or the others
  have been converted since. That includes a table that left this page with its swaps unmarked.
- A column in which more than one in ten of the office's typed dates is early. `25/02/09` is early
  while your years allow 9 February 2025.
- A swapped date that's handed on as `04/03/2026` counts as typed, so it has to be picked by itself.

The owner has accepted these details, and that a marked batch with twins always raises the question.
- **A hint never releases a date that's waiting for its batch's answer,** even by striking both the
  reading and its twin. The years or a weekday can, in its own cell or through its office's format.
- **The question judges each row alone when it counts broken hints,** with your picks as picked and
  the other batches as they stand.
- **A batch's answer** keeps a question on the page, even if the batch isn't suspect. It's forgotten
  if you change the office column, or untick its column.
- **A format answer still stands in for the years** for a day count, once its batch is answered.

## What it takes for granted

The brief leaves these open, so they're this page's own decisions, which the owner has accepted.

- **An office keeps to one format** for its numbers, one for its month names and one for its day
  counts. So one mistyped row can mislead, if no other contradicts it. **Mixes formats** has an
  office's dates judged alone. So are rows that name no office.
- **A cell names no office** if it has no letter or digit in any script, as `-`, `”` and `〃` don't, or
  if it starts with `#` and ends with `!` or `?`. Nor does a placeholder, in any case and with any ASCII
  punctuation around it: `n/a`, `n.a.`, `none`, `null`, `tbd`, `tbc`, `tba`, `unknown`, `blank`,
  `ditto`, `idem`, or one of the errors in offices.stet, such as `#NV`. **Any other word is taken for an
  office,** even `same` or `dito`.
- **A majority doesn't win.** If an office's clues contradict each other or your answer, the evidence
  converts only those of its dates that have one meaning on the calendar.
- **No century is assumed.** A two-digit year is 19xx or 20xx, and like a day count it isn't settled
  until you give the sheet's years. A year in full is believed, and is listed as odd if it's outside
  them.
- **31 April is a slip, and not evidence.** So 31/04/26 isn't read as 26 April 2031, unless the other
  evidence rules out day first.
- **A date whose weekday fits no reading is rejected,** even if the weekday follows a time. A word
  that could be two weekdays, as `Do` is Thursday or Sunday, has to fit one of them.
- **A row that breaks a hint however it's read** gets no evidence from any of its hints, and is
  listed as odd once it's converted. Nor does one where you pick a reading that a hint would strike.
- **A time runs from 0:00 to 23:59,** and may have seconds, AM or PM, `h`, `hrs` or `Uhr`, one of the
  zones in time_of_day.stet, and an offset. Only a weekday may follow it. Anything else gets the
  cell rejected, and if you then give it a date, that replaces all of it, time included.
- **A mended cell keeps its time only if no more than a date and its weekday come before it.** That date
  may be impossible, or have no year, as in `25-Feb 14:30`. With any other text there, as in
  `25/02/2026 PM 2:30`, your date replaces the whole cell. The 10 in `Feb 25, 10 - 5:30` may be an hour
  or a year, so that time stays only if the cell leaves as one of its own readings.
- **What could be a range or an amount is rejected,** as `March 24-26`, `10-12/03` and `(46115)` are.
- **A year before 1000 is rejected,** even in a date that looks uniform, such as `0001-01-01`.
- **Picking one date says nothing about its neighbors,** but correcting one withdraws its evidence.
- **Other cells leave as they came,** formulas included. Quotes around a whole cell are taken off, as
  in CSV. They stay in a paste that has a ditto mark, if every line has as many cells as the first and
  it doesn't start with a quote.

## The code

    stet prove --thorough
    stet test --thorough --scripts    # needs Node 22.15 or later, and Chromium

In site/src/, rules/ has the reasoning, and untangle.stet there is the place to start. grounds.stet
says when a row may strike a reading, suspicion.stet which batches may have been swapped, and
forms.stet how a date is written as it leaves. report/ turns the findings into words, questions and
threads, work.stet holds the state, and views/ draws it.

The page uses Stet's look, data_table, uploads, icons, undo, tabs, dialog, toasts, tooltips and
shortcuts. It leaves out these parts, which might have fitted:
- **combobox,** since a guess at the date columns is easier to check with every column in sight.
- **sortable,** since hints are pairs of columns, and needn't put them all in one order.
- **diff_view,** since it compares lines, and each date is shown beside its original instead.
- **data_table's grid,** since a date is changed by choosing among its readings, and not by typing
  over it.
