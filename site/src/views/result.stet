// The table as it will leave, with each date beside what was written.
import fields
import extra/data_table
import ../rules/entry { Place }
import ../work
import ./date_cell { DateCell }
import ./parts { RowNumber }
import ./takeaway { Takeaway }

// A sheet's columns aren't known in advance, so the table searches `words`, which has all of them,
// both as they leave and as they were written.
data Line { row: Size, words: Text }
Line is fields.Fields

fn columns_for(shown: [Size], headings: [Text]) -> List<data_table.Column> {
  var columns: List<data_table.Column> = [
    data_table.column("row", "Row", width: 72, also_shows: ["words"]),
  ]
  for index in shown {
    columns.push(data_table.column("{index}", headings[index], has_data: false))
  }

  columns
}

fn lines_of(rows: [List<Text>], written: [List<Text>], first_row: Size) -> List<Line> {
  var lines = List<Line>()
  for row in first_row..rows.size {
    var words = rows[row].join(" ")
    for column, text in written[row] {
      if text != rows[row][column] { words.add(" {text}") }
    }

    lines.push(Line { row: row + 1, words })
  }

  lines
}

pub view Result() {
  live columns = columns_for(work.columns, work.headings)
  live lines = lines_of(work.findings.rows, work.opened.table.rows, work.settings.first_row())
  live table = data_table.table(@lines, line => "{line.row}", @columns)

  <div class="panel stack">
    <div class="toolbar">
      <Takeaway/><data_table.Search table={@table} label="Search the table"/>
    </div>
    <data_table.Table
      table={@table}
      label="Your table"
      empty="The sheet has no rows under its headings."
    >
      view cell(line, field) {
        if field.to_int() is some(column) {
          <DateCell place={Place { row: line.row - 1, column }}/>
        } else {
          <RowNumber number={line.row}/>
        }
      }
    </data_table.Table>
    <data_table.Footer table={@table}/>
  </div>
}
