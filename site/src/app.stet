import widgets/dialog
import widgets/shortcuts
import widgets/toasts
import widgets/tooltips
import ./views/asking { Questions }
import ./views/case_list { CaseList }
import ./views/describe { Describe }
import ./views/evidence { Evidence }
import ./views/inspector { Inspector }
import ./views/result { Result }
import ./views/start { Start }
import ./views/top_bar { TopBar }
import ./work

type Command = undo | redo

const commands = [
  shortcuts.Command { id: Command.undo, label: "Undo", keys: "mod+z" },
  shortcuts.Command { id: Command.redo, label: "Redo", keys: "mod+shift+z" },
]

view Page() {
  var listener = shortcuts.Listener()

  <div
    on.keydown={
      command = @listener.press(event, commands) else return
      match command {
        :undo => work.go_back()
        :redo => work.go_forward()
      }
    }
  >
    <TopBar/>
    if work.is_open { <Workspace/> } else { <Start/> }
    <dialog.ConfirmDialog/>
    <toasts.ToastList/>
    <tooltips.Tooltips/>
  </div>
}

view Workspace() {
  <main>
    <h1 class="sr-only" tabindex="-1" autofocus>"Your sheet"</h1>
    <Step
      id="describe"
      title="Describe the sheet"
      summary="The more you can say for certain, the less you'll be asked."
    >
      <Describe/>
    </Step>
    if work.findings.verdicts.is_empty() {
      <p class="alert warning">"No dates have been found. Tick the columns that hold them."</p>
    } else {
      <Step
        id="evidence"
        title="Follow the evidence"
        summary="Each thread is a format that an office might be using. Choose a stage to see which it cut, and why."
      >
        <Evidence/>
      </Step>
      <Step
        id="questions"
        title="Decide what's left"
        summary="Answer for a whole office, or a date at a time. Anything that you skip stays open."
      >
        <Questions/>
        <CaseList/>
      </Step>
    }
    <Step
      id="table"
      title="Take the table"
      summary="Dates leave as year-month-day, or with month names. The rest keep their text behind a mark, so that no spreadsheet guesses at them. Choose any date to see why."
    >
      <Result/>
    </Step>
    <Inspector/>
  </main>
}

view Step(id: HtmlName, title: Str, summary: Str, children: view()) {
  <section id={id} aria-label={title}>
    <hgroup><h2>{title}</h2><p>{summary}</p></hgroup>
    children()
  </section>
}
