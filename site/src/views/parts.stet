// Small views that several others use.
import time { Date }
import ../report/wording
import ../rules/cell
import ../rules/habits { Exclusion }
import ../work

pub const shown_at_first = 8

// A sheet can have thousands of offices if the wrong column is chosen, so a list starts short.
pub view ShowMore(edit shown: Int, total: Int) {
  if total > @shown {
    <button class="ghost" on.click={@shown *= 3}>
      "Show more ({(total - @shown).with_commas()} left)"
    </button>
  }
}

// On a phone a row becomes a card, whose title has no heading over it.
pub view RowNumber(number: Int) {
  <span class="narrow-only">"Row "</span>"{number}"
}

pub view Conversion(text: Str, date: Date) {
  <span class="written muted">{cell.unmarked(text)}</span>" → {wording.date(date)}"
}

pub view Testimony(exclusion: Exclusion) {
  witness = exclusion.witness

  <b data-format={exclusion.format}>"Not {exclusion.format.label}."</b>
  " Row {witness.place.row + 1} has "<span class="written">{cell.unmarked(witness.text)}</span>
  ", and {wording.why_excluded(exclusion, work.headings)}. "
  if exclusion.row_count == 1 {
    <span class="badge warning">"Only this row says so"</span>
  } else {
    <span class="badge">"{exclusion.row_count.with_commas()} rows say so"</span>
  }
}
