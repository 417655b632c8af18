// The sheet that's open, and what the user has said about it. Everything else follows from those.
import json { Json }
import router
import storage
import extra/undo
import ./report/cases { cases }
import ./rules/forms { Form }
import ./rules/guess
import ./rules/settings { Settings }
import ./rules/sheet { Sheet, read }
import ./rules/untangle { untangle }
import ./sample

// `form` is none until the user chooses one.
data Saved { text: Text = "", settings: Settings = Settings {}, form: Form? = none }
Saved is Json

// All that can be undone.
data Said { settings: Settings, form: Form? }

// The saved text as a sheet, which has no rows if there's no text or it's refused.
data Opened { table: Sheet = Sheet { rows: [], separator: :tab }, refusal: Text? = none }

fn try_to_open(saved_text: Str) -> Opened {
  if saved_text.is_empty() { return Opened {} }
  found = read(saved_text) catch problem { return Opened { refusal: problem.message() } }
  Opened { table: found }
}

// The work outlasts a reload, but not the tab, since a sheet may well be confidential.
live saved = storage.slot("work", Saved {}, area: :tab)
live text = @saved.value.text
live opened = try_to_open(@text)

pub live table = @opened.table
pub live refusal = @opened.refusal
pub live is_open = not @table.rows.is_empty()
pub live told = if @saved.value.settings.fits(@table) { @saved.value.settings } else { Settings {} }
live said = Said { settings: @told, form: @saved.value.form }
pub live findings = untangle(@table, @told, chosen_form: @said.form)

// A column's heading, or its number if it has none.
pub live headings = List.filled_by(@table.width(), column => {
  name = if @told.has_headings { @table.cell(0, column).trim() } else { "" }
  if name.is_empty() { "Column {column + 1}" } else { "{name}" }
})

// Empty columns aren't shown or offered, though they leave with the table.
pub live columns = @table.filled_columns()

pub live open_cases = cases(@findings, @told, @headings)

pub fn heading(column: Size) -> Text { @headings.get(column) else "" }

var history = undo.History<Said>.new()
pub live can_undo = @history.can_undo()
pub live can_redo = @history.can_redo()

// What the user had said when they last took the table.
var taken = Settings {}

pub fn mark_taken(settings: Settings) { @taken = settings }

task guard_answers {
  run while @told.has_answers() and @told != @taken

  await router.ask_before_leaving("Leave without taking the table?")
}

pub fn open(pasted: Str) {
  begin(Saved { text: pasted, settings: guess.settings_for(read(pasted)) })
}

pub fn open_sample() { begin(Saved { text: sample.text, settings: sample.told }) }

pub fn close() { begin(Saved {}) }

pub fn change(make_change: fn(edit Settings)) { step(it => make_change(edit it.settings)) }

pub fn choose_form(form: Form) { step(it => it.form = form) }

// Each change is one step to undo.
fn step(make_change: fn(edit Said)) {
  var next = copy @said
  @history.change(edit next, make_change)
  keep(next)
}

pub fn go_back() {
  var next = copy @said
  if @history.undo(edit next) { keep(next) }
}

pub fn go_forward() {
  var next = copy @said
  if @history.redo(edit next) { keep(next) }
}

fn begin(fresh: Saved) {
  @history.clear()
  @taken = Settings {}
  @saved.set(fresh)
}

fn keep(next: Said) {
  @saved.set(Saved { text: @text, settings: next.settings, form: next.form })
}
