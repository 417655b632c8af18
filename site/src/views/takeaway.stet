// The buttons that copy and download the table and its open cases, and the form of their dates.
import browser
import icons { Icon }
import widgets/toasts
import ../report/exports
import ../rules/forms { Form }
import ../rules/sheet { Separator }
import ../work

table Export | noun: Str        | file_name: Str {
  rows       | "the table"      | "untangled"
  cases      | "the open cases" | "open-cases"
}

pub view Takeaway() {
  live open_count = exports.unresolved(work.open_cases).size
  live row_count = work.opened.table.rows.size - work.settings.first_row()

  <div class="takeaway">
    <label class="row">
      "Dates leave as"
      <select value={work.findings.form} on.change={work.choose_form(value)}>
        for form in Form.all { <option value={form.name}>{form.example}</option> }
      </select>
    </label>
    <Offer what={:rows} size={@row_count.with_noun("row", "rows")}/>
    if @open_count > 0 {
      <Offer what={:cases} size={@open_count.with_noun("case", "cases")}/>
    }
  </div>
}

view Offer(what: Export, size: Str) {
  <div class="row">
    <button class.primary={what == :rows} on.click={copy_out(what)}>
      <Icon name={icons.clipboard}/>"Copy {what.noun}"
    </button>
    <button aria-label="Download {what.noun}" on.click={download(what)}>
      <Icon name={icons.download}/>"Download"
    </button>
    <small class="muted">{size}</small>
  </div>
}

fn text_of(what: Export, separator: Separator) -> Text {
  match what {
    :rows => sheet.write(work.findings.rows, separator)
    :cases => exports.cases_text(work.open_cases, separator, work.findings.form)
  }
}

// A spreadsheet splits what's pasted at tabs, whatever the sheet came with.
action copy_out(what: Export) {
  queue if running

  settings = work.settings
  if await Clipboard.write(text_of(what, :tab)) {
    if what == :rows { work.mark_exported(settings) }
    toasts.show("Copied {what.noun}, ready to paste into a spreadsheet.", kind: :success)
  } else {
    toasts.show("This browser wouldn't copy it. Try Download.", kind: :error)
  }
}

// Excel needs the byte-order mark to read the file as UTF-8.
fn download(what: Export) {
  separator = work.opened.table.separator
  Files.download(
    File(["\u{feff}{text_of(what, separator)}"], "{what.file_name}.{separator.extension}")
  )

  if what == :rows { work.mark_exported(work.settings) }
}
