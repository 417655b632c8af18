// A first guess at which columns are which. The user sees it, and can change it. Years and hints
// are never guessed, since those would settle dates.
import text_search
import ./cell
import ./lookalikes
import ./settings { Settings }
import ./sheet { Sheet }

// A heading such as Country is left out, since it may well say where an order went.
const office_words = ["office", "branch", "buro", "bureau", "filiale", "oficina"]
const date_words = ["date", "datum", "fecha", "due", "ordered", "shipped", "delivered", "created"]
const cells_sampled = 200

pub fn settings_for(sheet: Sheet) -> Settings {
  has_headings = sheet.rows.first() is some(first) and not first.any(text => looks_like_date(text))
  var settings = Settings { has_headings }
  for column in 0..sheet.width() {
    heading = if has_headings { text_search.fold(sheet.cell(0, column)) } else { "" }
    if holds_dates(sheet.rows[settings.first_row()..], column, heading) {
      settings.date_columns.push(column)
    } else if settings.offices == :unknown and mentions(heading, office_words) {
      settings.offices = :named_in(column)
    }
  }

  settings
}

fn holds_dates(rows: [List<Text>], column: Size, heading: Str) -> Bool {
  var filled = 0, dates = List<Text>()
  for row in rows {
    if cell.is_empty(row[column]) { continue }
    if looks_like_date(row[column]) { dates.push(row[column]) }
    filled += 1
    if filled == cells_sampled { break }
  }

  // A column of nothing but bare numbers is likelier to hold ids or amounts than day counts.
  dates.size * 2 > filled
    and (mentions(heading, date_words) or not dates.all(text => is_bare_number(text)))
}

fn looks_like_date(text: Str) -> Bool {
  cell.is_marked(text) or lookalikes.with_near_misses(text).counts_as_date()
}

fn is_bare_number(text: Str) -> Bool { text.trim().replace(",", ".").to_float() is not none }

fn mentions(heading: Str, words: [Str]) -> Bool {
  heading.split_in(ascii_set(" _-/.()")).any(word => words.has(word))
}
