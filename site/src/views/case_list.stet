// The open cases, where dates are chosen one at a time.
import icons { Icon }
import extra/data_table { column }
import ../report/cases { Case }
import ../report/wording
import ../work
import ./inspector { inspect }
import ./parts { RowNumber }

pub view CaseList() {
  live columns = [
    column("row", "Row", width: 72),
    column("office", "Office"),
    column("column", "Column"),
    column("written", "Written", cell_class: "wrap"),
    column("status", "Status"),
    column("why", "Why", cell_class: "wrap"),
    column("date", "Date", cell_class: "wrap", has_data: false),
  ]
  live table = data_table.table(work.open_cases, it => "{it.row}/{it.place.column}", @columns)

  if work.open_cases.is_empty() {
    <p class="alert success row">
      <Icon name={icons.circle_check}/>"Every date is converted, and no case is open."
    </p>
    return
  }

  <div id="cases" class="panel stack">
    <h3>"Open cases"</h3>
    <data_table.Table table={@table} label="Open cases">
      view cell(case, field) {
        match field {
          "row" => <RowNumber number={case.row}/>
          "written" => <span class="written">{case.written}</span>
          "status" => <span class="badge" data-outcome={case.status}>{case.status.name}</span>
          "date" => <Choices case={case}/>
          else => "{@table.cell_text(case, field)}"
        }
      }
    </data_table.Table>
    <data_table.Footer table={@table}/>
  </div>
}

view Choices(case: Case) {
  live current = work.findings.verdict_at(case.place)?.outcome.date()

  <div class="dates">
    for index, date in case.choices key index {
      <button
        class="small"
        aria-label="{wording.date(date)} for row {case.row}, {case.column}"
        aria-pressed={date == @current}
        on.click={work.change(it => it.answer_date(case.place, date))}
      >
        {wording.date(date)}
      </button>
    }
    <button
      class="small ghost"
      aria-label="Look into row {case.row}, {case.column}"
      on.click={inspect(case.place)}
    >
      if case.status == :rejected { "Mend…" } else { "More…" }
    </button>
  </div>
}
