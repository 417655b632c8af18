import widgets/dialog
import widgets/toasts
import ./views/result { Result }
import ./views/start { Start }
import ./views/top_bar { TopBar }
import ./work

view Page() {
  <div>
    <TopBar/>
    if work.is_open { <Workspace/> } else { <Start/> }
    <dialog.ConfirmDialog/>
    <toasts.ToastList/>
  </div>
}

view Workspace() {
  <main>
    <h1 class="sr-only" tabindex="-1" autofocus>"Your sheet"</h1>
    <Step
      id="table"
      title="Take the table"
      summary="Dates leave as year-month-day. Any that are open or rejected keep their text behind a mark, so that no spreadsheet guesses at them."
    >
      <Result/>
    </Step>
  </main>
}

view Step(id: HtmlName, title: Str, summary: Str, children: view()) {
  <section id={id} aria-label={title}>
    <hgroup><h2>{title}</h2><p>{summary}</p></hgroup>
    children()
  </section>
}
