// A dialog about one date, in which the user can overrule the evidence or mend a mistake.
import icons { Icon }
import widgets/dialog
import ../report/story { Fate, fates }
import ../report/wording
import ../rules/batches { Batch, Swap }
import ../rules/cell
import ../rules/entry { Place }
import ../rules/readings { SheetDate }
import ../rules/verdict { Verdict }
import ../work

var inspected: Place? = none

pub fn inspect(place: Place) { @inspected = place }

fn answer(date: SheetDate?) {
  place = @inspected else return
  work.change(it => it.answer_date(place, date))
}

pub view Inspector() {
  place = @inspected else return
  verdict = work.findings.verdict_at(place) else return
  entry = verdict.entry

  <dialog.Dialog class="inspector" aria-label="About this date" on.close={@inspected = none}>
    <div class="stack">
      <header>
        <div>
          <p class="muted">
            "Row {place.row + 1} · {work.heading(place.column)} · {wording.office(entry.office)}"
          </p>
          <h2>{cell.unmarked(entry.text)}</h2>
        </div>
        <button class="ghost icon" aria-label="Close" on.click={@inspected = none}>
          <Icon name={icons.x}/>
        </button>
      </header>
      <div class="summary" data-outcome={verdict.outcome.kind()} tabindex="-1">
        <p role="status">{summary(verdict)}</p>
        if entry.answer.date is not none {
          <button class="link" on.click={answer(none)}>"Take back"</button>
        }
      </div>
      <ul>
        for index, fate in fates(entry, work.headings) key index {
          <Reading fate={fate} chosen={entry.answer.date}/>
        }
      </ul>
      <OtherDate/>
      if entry.batch() is some(batch) { <BatchAnswer batch={batch}/> }
    </div>
  </dialog.Dialog>
}

fn summary(verdict: Verdict) -> Text {
  match verdict.outcome {
    :settled(date) => "Settled as {wording.weekday(date)} {wording.date(date)}."
    :chosen(date) if verdict.is_swapped_back() =>
      "Its day and month were swapped back, to {wording.weekday(date)} {wording.date(date)}."
    :chosen(date) => "You chose {wording.weekday(date)} {wording.date(date)}."
    :open => "Open. {wording.why_open(verdict)}."
    :rejected => "Rejected. {wording.why_rejected(verdict.entry, work.headings)}."
  }
}

view Reading(fate: Fate, chosen: SheetDate?) {
  <li class.struck={fate.objection is not none}>
    <div>
      <b>{fate.date.map(date => wording.date(date)) else "No such date"}</b>
      if fate.format is some(format) { " "<span data-format={format}>{format.label}</span> }
      if fate.is_twin { " "<span data-outcome="chosen">"if swapped"</span> }
      <small>{wording.capitalized(fate.objection else "nothing rules this out")}</small>
    </div>
    if fate.date is some(date) {
      <button
        class="small"
        aria-label="Choose {wording.date(date)}"
        aria-pressed={date == chosen}
        on.click={answer(date)}
      >
        if date == chosen { "Chosen" } else { "Choose" }
      </button>
    }
  </li>
}

// The browser's date field has an order of its own, so the button spells out what was typed.
view OtherDate() {
  var typed: SheetDate? = none

  <form on.submit={if @typed is some(date) { answer(date) }}>
    <label>
      "Or give the right date"
      <input type="date" min="1000-01-01" max="9999-12-31" value={edit @typed}/>
    </label>
    <button class="primary" disabled={@typed is none}>
      "Use {@typed.map(date => wording.date(date)) else "this date"}"
    </button>
  </form>
}

view BatchAnswer(batch: Batch) {
  live given = work.settings.swap_for(batch)

  fn give(swap: Swap?) { work.change(it => it.answer_swap(batch, swap)) }

  <div class="batch" role="group" aria-labelledby="batch-question">
    <p id="batch-question">
      <b>"Did a spreadsheet swap days and months?"</b>
      <small class="muted">
        "This answers for the whole batch: {wording.batch(batch, work.heading(batch.column))}."
      </small>
    </p>
    <div class="row">
      for swap in Swap.all {
        <button class="small" aria-pressed={swap == @given} on.click={give(swap)}>
          {swap.label}
        </button>
      }
      <button
        class="ghost small"
        aria-label="Take back this answer"
        disabled={@given is none}
        on.click={give(none)}
      >
        "Take back"
      </button>
    </div>
  </div>
}
