import ../rules/entry { Place }
import ../work

pub view DateCell(place: Place) {
  text = work.findings.rows.get(place.row)?.get(place.column) else return

  if work.findings.verdict_at(place) is some(verdict) {
    <span class="date written" data-outcome={verdict.outcome.kind()}>{text}</span>
    if verdict.outcome.date() is not none and verdict.entry.text != text {
      <small class="muted written">{verdict.entry.text}</small>
    }
  } else {
    {text}
  }
}
