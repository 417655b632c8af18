import icons { Icon }
import widgets/dialog
import ../rules/cell { OutcomeKind }
import ../work

pub view TopBar() {
  <header>
    <span class="name">
      <img src="/icon.svg" alt="" width="28" height="28"/><span>"Mixed Date Untangler"</span>
    </span>
    if work.is_open {
      <Tally/>
      <div class="tools">
        <button
          class="ghost icon"
          aria-label="Undo"
          data-tip="Undo"
          disabled={not work.can_undo}
          on.click={work.go_back()}
        >
          <Icon name={icons.undo_2}/>
        </button>
        <button
          class="ghost icon"
          aria-label="Redo"
          data-tip="Redo"
          disabled={not work.can_redo}
          on.click={work.go_forward()}
        >
          <Icon name={icons.redo_2}/>
        </button>
        <button on.click={start_over()}><Icon name={icons.file_plus}/>"New sheet"</button>
      </div>
    }
  </header>
}

view Tally() {
  live counts = OutcomeKind.all.map(
    kind => (kind, work.findings.verdicts.count(it => it.outcome.kind() == kind))
  )

  <a class="tally" href="#questions">
    <div class="counts" role="status">
      for (kind, count) in @counts key kind {
        <span data-outcome={kind}><b>{count.with_commas()}</b>" {kind.name}"</span>
      }
    </div>
    <div class="meter">
      for (kind, count) in @counts key kind {
        <i data-outcome={kind} style.flex-grow="{count}"></i>
      }
    </div>
  </a>
}

action start_over() {
  skip if running

  detail = "What you've said about it, and any answers that you've given, will be forgotten."
  if await dialog.confirm("Put this sheet away?", detail: detail, accept: "Put it away") {
    work.close()
  }
}
