import test_tabs { css }
import ../helpers { copied, dates, open_in_2026, open_one_office, open_sample, open_sheet, tally }
import ../rules/small_sheets { five_uniform_twins, pasted, suspect_counts, suspect_orders }

with test_tabs

// Something in the first question's button for a format.
fn choice(format: Str, inside: Str = "") -> Text {
  css(".questions article:first-child .choice[data-format={format}] {inside}")
}

test "each choice shows what it would do" {
  tab = open_sample()
  expect tab.texts(css(".questions header p"))
    == ["The evidence leaves 8 dates to you.", "The evidence leaves 2 dates to you."]
  expect tab.texts(choice("day_first", inside: ".example"))[1] == "02/06/26 → 2 Jun 2026"
  expect tab.texts(choice("month_first", inside: ".example"))[1] == "02/06/26 → 6 Feb 2026"
  expect tab.texts(choice("month_first", inside: ".total")) == ["Converts 8 dates."]

  // The gaps are 92, 153, 92 and 92 days one way, and 3, 5, 3 and 3 the other.
  expect tab.texts(choice("day_first", inside: "strong")) == ["92 days"]
  expect tab.texts(choice("month_first", inside: "strong")) == ["3 days"]
}

test "an answer converts its own office's dates, and can be changed or taken back" {
  tab = open_sample()
  tab.click(choice("month_first"))
  expect tally(tab) == "41 settled, 8 chosen, 2 open, 2 rejected" and dates(tab)[8] == "2026-02-03"
  expect tab.texts(css(".cut[data-stage=answers]")) == ["day first"]
  tab.click(choice("day_first"))
  tab.reload()
  expect dates(tab)[8] == "2026-03-02"
  tab.click("Take back: Toronto, dates in numbers")
  expect dates(tab)[8] == "[open] 02/03/26"
}

test "a double click answers one question, once" {
  tab = open_sample()
  tab.double_click(choice("month_first"))
  expect tally(tab) == "41 settled, 8 chosen, 2 open, 2 rejected"
  tab.click("Undo")
  expect tally(tab) == "41 settled, 0 chosen, 10 open, 2 rejected"
}

test "an answer doesn't follow a name into another office column" {
  tab = open_sheet("Office,Destination,Due\nLeeds,York,03/04/2026\nYork,Leeds,05/06/2026")
  tab.click(choice("day_first"))
  tab.type("Office column", "Destination")
  expect dates(tab) == ["[open] 03/04/2026", "[open] 05/06/2026"]
}

test "the page says when later evidence goes against an answer" {
  tab = open_one_office("Ordered,Shipped\n09/02/2026,03/03/2026")
  tab.click(choice("month_first"))
  tab.type("Add a hint", "Ordered before Shipped")
  expect tab.is_visible("Your answer goes against the evidence.")
  expect dates(tab)[0] == "[open] 09/02/2026"
}

test "the page asks for the years, and offers those that are written in full" {
  tab = open_sheet("Due\n13/04/26\n1 May 2024\n1 May 2026")
  expect tab.has_text(css(".years"), "That holds up 1 date.")
  tab.click("Give the years")
  expect tab.is_focused("First year")
  tab.click("Use 2024–2026")
  expect dates(tab)[0] == "2026-04-13" and tab.count(css(".years")) == 0
}

test "the typical gap is the middle one" {
  tab = open_one_office("Ordered,Shipped\n1/2/2026,1/11/2026\n1/2/2026,1/3/2026\n1/2/2026,1/5/2026")
  tab.type("Add a hint", "Ordered before Shipped")
  expect tab.texts(choice("month_first", inside: "strong")) == ["3 days"]
}

fn swap(answer: Str, inside: Str = "") -> Text { css(".swap [data-swap={answer}] {inside}") }

test "a suspect batch is asked about, with the counts and a few dates both ways" {
  more = "46078 | 46116 | 46116 | 46116 | 05/03/2026{" | 25/02/2026".repeat(9)}"
  tab = open_in_2026(pasted("Office= Date | {suspect_counts} | {more} | Reno= 46085"))
  expect tab.texts(css(".swap h3")) == ["Leeds, day counts in Date: were days and months swapped?"]
  expect tab.texts(css(".swap header p"))[0].ends_with(
    "The day is 12 or less in 9 of these 10 dates, and 5 could be either way round. "
      + "It's above 12 in 11 of 12 typed dates beside them."
  )
  expect tab.texts(swap("as_written", inside: ".example"))
    == ["46085 → 4 Mar 2026", "46146 → 4 May 2026", "46177 → 4 Jun 2026"]
  repaired: List<Text> = ["46085 → 3 Apr 2026", "46146 → 5 Apr 2026", "46177 → 6 Apr 2026"]
  expect tab.texts(swap("swapped", inside: ".example")) == repaired
  tab.click(swap("swapped"))
  expect tab.texts(swap("swapped", inside: ".example")) == repaired
}

test "a batch's answer can be changed, undone and taken back, and outlasts a reload" {
  tab = open_in_2026(pasted("Office= Date | {suspect_counts} | Reno= 46085"))
  expect tally(tab) == "4 settled, 0 chosen, 5 open, 0 rejected"
  tab.click(swap("swapped"))
  expect tally(tab) == "4 settled, 5 chosen, 0 open, 0 rejected"
  tab.click(swap("as_written"))
  expect tally(tab) == "9 settled, 0 chosen, 0 open, 0 rejected" and dates(tab)[3] == "2026-03-04"
  tab.click("Undo")
  tab.reload()
  expect dates(tab)[3] == "2026-04-03"
    and tab.texts(css(".swap [aria-pressed=true] b")) == ["Swapped"]
  tab.click("Take back: Leeds, day counts in Date")
  expect dates(tab)[3] == "[open] 46085"
}

test "a marked table is asked about again, and a repaired one isn't" {
  first = open_sheet(pasted("Office= Date | 25/02/2026 | {five_uniform_twins}"))
  marked = copied(first)
  first.click(swap("swapped"))
  repaired = copied(first)
  expect open_sheet(repaired).count(css(".swap")) == 0

  second = open_sheet(marked)
  expect dates(second)[1] == "[open] 2026-03-04 09:30"
  expect second.texts(css(".swap header p"))
    == ["An earlier run left 5 such dates marked, and 5 could be either way round."]
  second.click(swap("swapped"))
  expect copied(second) == repaired and second.count(css("#cases")) == 0
}

test "a batch that isn't suspect has a question only while it's answered" {
  tab = open_in_2026(pasted("Office= Date | {suspect_counts} | 46078"))
  expect tab.count(css(".swap")) == 0
  tab.click("2026-03-04")
  tab.click("Swapped")
  tab.click("Close")
  expect dates(tab)[3..].join(" ")
    == "2026-04-03 2026-04-05 2026-04-06 2026-04-10 2026-05-01 2026-02-25"
  expect tab.texts(css("#cases .badge")) == ["odd"]
  tab.click("Take back: Leeds, day counts in Date")
  expect tab.count(css(".swap")) == 0
}

test "the question counts the rows that couldn't keep the hints, whatever the answer is" {
  tab = open_in_2026(pasted("Office= Ordered; Shipped | {suspect_orders}"))
  expect tab.count(css(".swap .total")) == 0
  tab.type("Add a hint", "Ordered before Shipped")
  counts: List<Text> = ["3 rows would break your hints.", "No row would break your hints."]
  expect tab.texts(css(".swap .total")) == counts
  expect tally(tab) == "7 settled, 0 chosen, 5 open, 0 rejected"
  tab.click(swap("some_of_each"))
  expect tally(tab) == "7 settled, 3 chosen, 2 open, 0 rejected"
    and tab.is_visible("Copy the open cases")
  tab.click(swap("swapped"))
  expect tab.texts(css(".swap .total")) == counts and not tab.is_visible("Copy the open cases")
}

test "the question about a batch fits a phone" {
  tab = open_in_2026(pasted("Office= Date | {suspect_counts}"))
  tab.resize(360, 740)
  expect tab.count(css(".swap")) == 1 and not tab.overflows_horizontally(css("html"))
}

test "on a phone, the question about a batch has the width of its card" {
  tab = open_in_2026(pasted("Office= Date | {suspect_counts}"))
  tab.resize(each(360, 600), 740)
  (text, choices) = (tab.bounding_box(css(".swap hgroup")), tab.bounding_box(css(".swap .choices")))
  button = tab.bounding_box("Take back: Leeds, day counts in Date")
  expect text.width == choices.width and button.y >= text.y + text.height
}

test "a table that's pasted back is offered both formats, though a marked date fits only one" {
  first = open_sheet(pasted("Office= Date | 25/02/2026 | 26/02/2026 | Wed 03/04/2026 | 05/06/2026"))
  tab = open_sheet("{copied(first)}Leeds\t07/08/2026")
  expect dates(tab) == dates(first) + ["[open] 07/08/2026"]
  expect tab.texts(css(".habit .outcome b")) == ["Still tangled"]
  expect tab.texts(css("#cases tbody tr:nth-child(2) .dates button"))
    == ["5 Jun 2026", "6 May 2026", "More…"]
  expect tab.texts(css(".questions .choice > b")) == ["Day first", "Month first"]
  expect tab.texts(css(".questions .total")) == ["Converts 2 dates.", "Converts 3 dates."]

  tab.click(choice("day_first"))
  expect dates(tab)[2..] == ["[open] Wed 03/04/2026", "2026-06-05", "2026-08-07"]
  expect tab.has_text(css(".dispute"), "Not day first. Row 4 has Wed 03/04/2026")
}
