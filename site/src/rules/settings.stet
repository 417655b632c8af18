// Everything that the user has said about a sheet.
import json { Json }
import time { Date }
import ./clues { Years }
import ./entry { Place }
import ./formats { Family, Format }
import ./hints { Hint }
import ./sheet { Sheet }

pub data FormatAnswer { office: Text, format: Format }
pub data DateAnswer { place: Place, date: Date }

pub data Settings {
  has_headings: Bool = true,
  office_column: Size? = none,
  date_columns: List<Size> = [],
  years: Years? = none,
  hints: List<Hint> = [],
  // The offices whose people don't all use one format.
  mixed_offices: List<Text> = [],
  formats: List<FormatAnswer> = [],
  dates: List<DateAnswer> = [],
}

pub Settings is Json

pub fn Settings.fits(self, sheet: Sheet) -> Bool {
  @date_columns.all(column => column < sheet.width())
    and not (@office_column is some(office) and office >= sheet.width())
}

pub fn Settings.first_row(self) -> Size {
  if @has_headings { 1 } else { 0 }
}

pub fn Settings.has_answers(self) -> Bool { not @formats.is_empty() or not @dates.is_empty() }

// Rows that name no office could be from anywhere.
pub fn Settings.shares_format(self, office: Str) -> Bool {
  not office.is_empty() and not @mixed_offices.has(office)
}

pub fn Settings.format_for(self, office: Str, family: Family?) -> Format? {
  @formats.first_where(it => it.office == office and it.format.family == family)?.format
}

pub fn Settings.date_for(self, place: Place) -> Date? {
  @dates.first_where(it => it.place == place)?.date
}
