// The sheet that's open, and what the user has said about it. Everything else follows from those.
import json { Json }
import router
import storage
import extra/undo
import ./report/cases { cases }
import ./rules/forms { Form }
import ./rules/guess
import ./rules/settings { Settings }
import ./rules/sheet { Sheet, read }
import ./rules/untangle { untangle }
import ./sample

// `form` is none until the user chooses one.
data Saved { text: Text = "", settings: Settings = Settings {}, form: Form? = none }
Saved is Json

data Undoable { settings: Settings, form: Form? }

// The saved text as a sheet, which has no rows if there's no text or it's refused.
pub data Opened { table: Sheet = Sheet { rows: [], separator: :tab }, refusal: Text? = none }

fn try_to_open(saved_text: Str) -> Opened {
  if saved_text.is_empty() { return Opened {} }
  found = read(saved_text) catch problem { return Opened { refusal: problem.message() } }
  Opened { table: found }
}

// The work outlasts a reload, but not the tab, since a sheet may well be confidential.
live slot = storage.slot("work", Saved {}, area: :tab)
live text = @slot.value.text

// A separate live value for its table would make each change to a long sheet slower.
pub live opened = try_to_open(@text)
pub live is_open = not @opened.table.rows.is_empty()

pub live settings = if @slot.value.settings.fits(@opened.table) {
  @slot.value.settings
} else {
  Settings {}
}

live chosen_form = @slot.value.form
pub live findings = untangle(@opened.table, @settings, chosen_form: @chosen_form)

// A column's heading, or its number if it has none.
pub live headings = List.filled_by(@opened.table.width(), column => {
  name = if @settings.has_headings { @opened.table.cell(0, column).trim() } else { "" }
  if name.is_empty() { "Column {column + 1}" } else { "{name}" }
})

// Empty columns aren't shown or offered, though they leave with the table.
pub live columns = @opened.table.filled_columns()

pub live open_cases = cases(@findings, @settings, @headings)

pub fn heading(column: Size) -> Text { @headings.get(column) else "" }

var history = undo.History<Undoable>.new()
pub live can_undo = @history.can_undo()
pub live can_redo = @history.can_redo()

// The settings of the last table that was copied or downloaded.
var last_exported = Settings {}

pub fn mark_exported(exported: Settings) { @last_exported = exported }

task guard_answers {
  run while @settings.has_answers() and @settings != @last_exported

  await router.ask_before_leaving("Leave without taking the table?")
}

pub fn open(pasted: Str) {
  begin(Saved { text: pasted, settings: guess.settings_for(read(pasted)) })
}

pub fn open_sample() {
  begin(Saved { text: sample.text, settings: sample.description })
}

pub fn close() { begin(Saved {}) }

pub fn change(make_change: fn(edit Settings)) { step(it => make_change(edit it.settings)) }

pub fn choose_form(form: Form) { step(it => it.form = form) }

// Each change is one step to undo.
fn step(make_change: fn(edit Undoable)) {
  var next = undoable()
  @history.change(edit next, make_change)
  keep(next)
}

pub fn go_back() {
  var next = undoable()
  if @history.undo(edit next) { keep(next) }
}

pub fn go_forward() {
  var next = undoable()
  if @history.redo(edit next) { keep(next) }
}

fn begin(fresh: Saved) {
  @history.clear()
  @last_exported = Settings {}
  @slot.set(fresh)
}

fn undoable() -> Undoable { Undoable { settings: @settings, form: @chosen_form } }

fn keep(next: Undoable) {
  @slot.set(Saved { text: @text, settings: next.settings, form: next.form })
}
