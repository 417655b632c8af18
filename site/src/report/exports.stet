// The list of open cases, as it leaves the page.
import csv
import ../rules/cell
import ../rules/entry { Place }
import ../rules/forms { Form }
import ../rules/promises { is_date_cell }
import ../rules/settings { Settings }
import ../rules/sheet { Separator, Sheet }
import ../rules/untangle { untangle }
import ./cases { Case, cases }

pub fn unresolved(cases: [Case]) -> List<Case> { cases.filter(it => it.status != :chosen) }

pub proof fn every_marked_date_is_listed(
  sheet: Sheet,
  settings: Settings,
  form: Form?,
  headings: [Text],
  place: Place,
) {
  require settings.fits(sheet) and is_date_cell(place, sheet, settings)
  claim if untangle(sheet, settings, chosen_form: form) returns findings
      and cases(findings, settings, headings) returns listed
      and cell.is_marked(findings.rows[place.row][place.column]) {
    any it in unresolved(listed) { it.place == place }
  }
}

// What was written goes in quote marks, or a spreadsheet would take its own guess at it.
pub fn cases_text(cases: [Case], separator: Separator, form: Form) -> Text {
  var writer = csv.Writer.for_people(separator.byte, line_ending: :lf)
  writer.write_row(["Row", "Column", "Office", "Written", "Status", "Why", "Could be"])
  for it in unresolved(cases) {
    choices = it.choices.map(date => form.write(date)).join(" or ")
    writer.write_row([
      "{it.row}",
      it.column,
      it.office,
      "“{it.written}”",
      it.status.name,
      it.why,
      choices,
    ])
  }

  writer.take_text()
}
