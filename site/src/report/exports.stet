// The list of open cases, as it leaves the page.
import csv
import ../rules/sheet { Separator }
import ./cases { Case }

pub fn unresolved(cases: [Case]) -> List<Case> { cases.filter(it => it.status != :chosen) }

// What was written goes in quote marks, or a spreadsheet would take its own guess at it.
pub fn cases_text(cases: [Case], separator: Separator) -> Text {
  var writer = csv.Writer.for_people(separator.byte, line_ending: :lf)
  writer.write_row(["Row", "Column", "Office", "Written", "Status", "Why", "Could be"])
  for it in unresolved(cases) {
    choices = it.choices.map(date => "{date}").join(" or ")
    writer.write_row([
      "{it.row}",
      it.column,
      it.office,
      "“{it.written}”",
      it.status.name,
      it.why,
      choices,
    ])
  }

  writer.take_text()
}
