import test_tabs { css }
import ../helpers { open_one_office, dates, open_sample, open_sheet, tally }

with test_tabs

// Something in the first question's button for a format.
fn choice(format: Str, inside: Str = "") -> Text {
  css(".questions article:first-child .choice[data-format={format}] {inside}")
}

test "each choice shows what it would do" {
  tab = open_sample()
  expect tab.texts(css(".questions header p"))
    == ["The evidence leaves 8 dates to you.", "The evidence leaves 2 dates to you."]
  expect tab.texts(choice("day_first", inside: ".example"))[1] == "02/06/26 → 2 Jun 2026"
  expect tab.texts(choice("month_first", inside: ".example"))[1] == "02/06/26 → 6 Feb 2026"
  expect tab.texts(choice("month_first", inside: ".total")) == ["Converts 8 dates."]

  // The gaps are 92, 153, 92 and 92 days one way, and 3, 5, 3 and 3 the other.
  expect tab.texts(choice("day_first", inside: "strong")) == ["92 days"]
  expect tab.texts(choice("month_first", inside: "strong")) == ["3 days"]
}

test "an answer converts its own office's dates, and can be changed or taken back" {
  tab = open_sample()
  tab.click(choice("month_first"))
  expect tally(tab) == "41 settled, 8 chosen, 2 open, 2 rejected" and dates(tab)[8] == "2026-02-03"
  expect tab.texts(css(".cut[data-stage=answers]")) == ["day first"]
  tab.click(choice("day_first"))
  tab.reload()
  expect dates(tab)[8] == "2026-03-02"
  tab.click("Take back: Toronto, dates in numbers")
  expect dates(tab)[8] == "[open] 02/03/26"
}

test "a double click answers one question, once" {
  tab = open_sample()
  tab.double_click(choice("month_first"))
  expect tally(tab) == "41 settled, 8 chosen, 2 open, 2 rejected"
  tab.click("Undo")
  expect tally(tab) == "41 settled, 0 chosen, 10 open, 2 rejected"
}

test "an answer doesn't follow a name into another office column" {
  tab = open_sheet("Office,Destination,Due\nLeeds,York,03/04/2026\nYork,Leeds,05/06/2026")
  tab.click(choice("day_first"))
  tab.type("Office column", "Destination")
  expect dates(tab) == ["[open] 03/04/2026", "[open] 05/06/2026"]
}

test "the page says when later evidence goes against an answer" {
  tab = open_one_office("Ordered,Shipped\n09/02/2026,03/03/2026")
  tab.click(choice("month_first"))
  tab.type("Add a hint", "Ordered before Shipped")
  expect tab.is_visible("Your answer goes against the evidence.")
  expect dates(tab)[0] == "[open] 09/02/2026"
}

test "the page asks for the years, and offers those that are written in full" {
  tab = open_sheet("Due\n13/04/26\n1 May 2024\n1 May 2026")
  expect tab.has_text(css(".years"), "That holds up 1 date.")
  tab.click("Give the years")
  expect tab.is_focused("First year")
  tab.click("Use 2024–2026")
  expect dates(tab)[0] == "2026-04-13" and tab.count(css(".years")) == 0
}

test "the typical gap is the middle one" {
  tab = open_one_office("Ordered,Shipped\n1/2/2026,1/11/2026\n1/2/2026,1/3/2026\n1/2/2026,1/5/2026")
  tab.type("Add a hint", "Ordered before Shipped")
  expect tab.texts(choice("month_first", inside: "strong")) == ["3 days"]
}
