// The stages, with what each one settled and why.
import widgets/tabs
import ../report/stages { Account }
import ../report/wording
import ../rules/entry { Stage }
import ../work
import ./loom { Loom }
import ./parts { Conversion, ShowMore, Testimony, shown_at_first }

pub view Evidence() {
  var stage = Stage.months

  <div class="panel board">
    <tabs.Tabs
      id="stages"
      aria-label="Stages"
      items={Stage.all}
      selected={@stage}
      on.select={@stage = value}
    >
      view label(item) {
        <span>{stages.title(item)}</span>
        <small>"{stages.settled_count(work.findings, item).with_commas()} settled"</small>
      }
    </tabs.Tabs>
    <Loom selected={@stage}/>
    <tabs.Panel id="stages"><StageReport stage={@stage} key={@stage}/></tabs.Panel>
  </div>
}

view StageReport(stage: Stage) {
  var shown = shown_at_first
  live accounts = stages.accounts(work.findings, stage)

  <div class="report">
    <p><b>"{stages.title(stage)}. "</b>{stages.principle(stage)}</p>
    for account in @accounts.first_items(@shown) { <OfficeAccount account={account}/> }
    <ShowMore shown={edit @shown} total={@accounts.size}/>
    if @accounts.is_empty() {
      <p class="muted">
        match stage {
          :years if work.settings.years is none => "You haven't said which years the sheet covers."
          :hints if work.settings.hints.is_empty() => "You haven't given any hints."
          else => "This stage has settled nothing."
        }
      </p>
    }
  </div>
}

view OfficeAccount(account: Account) {
  <article>
    <h3>
      {wording.office(account.office)}
      <small>"{account.settled_count.with_noun("date", "dates")} settled"</small>
    </h3>
    <div class="lines">
      for objection in account.objections key objection.exclusion.format {
        <p>
          <Testimony exclusion={objection.exclusion}/>
          if not objection.is_binding {
            " "<span class="badge danger">"Disputed, so not used"</span>
          }
        </p>
      }
      <ul>
        for index, verdict in account.examples key index {
          date = verdict.outcome.date() else continue
          <li><Conversion text={verdict.entry.text} date={date}/></li>
        }
        if account.settled_count > account.examples.size {
          <li class="muted">
            "and {(account.settled_count - account.examples.size).with_commas()} more"
          </li>
        }
      </ul>
    </div>
  </article>
}
