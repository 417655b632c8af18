// The sheet that's open, and what the user has said about it. Everything else follows from those.
import json { Json }
import storage
import ./rules/guess
import ./rules/settings { Settings }
import ./rules/sheet { Sheet, read }
import ./rules/untangle { untangle }
import ./sample

data Saved { text: Text = "", settings: Settings = Settings {} }
Saved is Json

const no_sheet = Sheet { rows: [], separator: :tab }

// The work outlasts a reload, but not the tab, since a sheet may well be confidential.
live saved = storage.slot("work", Saved {}, area: :tab)
live text = @saved.value.text

pub live table = read(@text) catch _ { no_sheet }
pub live is_open = not @table.rows.is_empty()
pub live told = if @saved.value.settings.fits(@table) { @saved.value.settings } else { Settings {} }
pub live findings = untangle(@table, @told)

pub fn open(pasted: Str) {
  @saved.set(Saved { text: pasted, settings: guess.settings_for(read(pasted)) })
}

pub fn open_sample() {
  @saved.set(Saved { text: sample.text, settings: sample.told })
}

pub fn close() { @saved.set(Saved {}) }

// A column's heading, or its number if it has none.
pub live headings = List.filled_by(@table.width(), column => {
  heading = if @told.has_headings { @table.cell(0, column).trim() } else { "" }
  if heading.is_empty() { "Column {column + 1}" } else { "{heading}" }
})
