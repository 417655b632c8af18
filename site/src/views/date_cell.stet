import ../rules/entry { Place }
import ../work
import ./inspector { inspect }

pub view DateCell(place: Place) {
  text = work.findings.rows.get(place.row)?.get(place.column) else return

  if work.findings.verdict_at(place) is some(verdict) {
    <button class="plain date" data-outcome={verdict.outcome.kind()} on.click={inspect(place)}>
      {text}
    </button>
    if verdict.outcome.date() is not none and verdict.entry.text != text {
      <small class="muted written">{verdict.entry.text}</small>
    }
  } else {
    {text}
  }
}
