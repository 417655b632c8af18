// The two ways in which a converted date can leave.
import time { Date }
import ./readings { SheetDate }

pub table Form | example: Str  | size: Size {
  iso          | "2026-03-04"  | 10
  month_names  | "04 Mar 2026" | 11
}

// What a person takes the text to say, stated apart from the names that the code uses.
spec fn Form.spells(self, text: [u8], date: Date) -> Bool {
  if self == :iso { return Date.parse(text) == date }
  months = ["Jan", "Feb", "Mar", "Apr", "May", "Jun", "Jul", "Aug", "Sep", "Oct", "Nov", "Dec"]
  text.size == 11
    and text[..2].parse_digits(10) == date.day
    and text[2] == ' '
    and text[3..6] == months[date.month - 1].bytes
    and text[6] == ' '
    and text[7..].parse_digits(10) == date.year
}

pub fn Form.write(self, date: SheetDate) -> Text {
  claim result.size == @size and @read(result) == date

  match self {
    :iso => "{date}"
    :month_names => "{date.day.zero_pad(2)} {time.month_names[date.month - 1][..3]} {date.year}"
  }
}

// Reads only what `write` could have written.
pub fn Form.read(self, text: [u8]) -> SheetDate? {
  claim every date: SheetDate {
    (result == date) == (text.size == @size and @spells(text, date))
  }

  if text.size != @size { return none }
  match self {
    :iso => SheetDate.of(try Date.parse(text))
    :month_names => {
      if text[2] != ' ' or text[6] != ' ' { return none }
      month = 1 + try time.month_names.find_where(name => name.bytes[..3] == text[3..6])
      SheetDate.of(
        try Date.of(try text[7..].parse_digits(10), month, try text[..2].parse_digits(10))
      )
    }
  }
}

// A time that starts with a T can't follow a month name and a year.
pub fn Form.write_time(self, clock: Str) -> Text {
  claim if self == :month_names and clock.starts_with("T") {
    result.bytes == [' '] + clock.bytes[1..]
  } else {
    result == clock
  }

  if self == :month_names and clock.strip_prefix("T") is some(rest) { " {rest}" } else { clock }
}
