// The first screen, where a sheet is pasted, dropped or chosen.
import browser
import icons { Icon }
import uploads
import ../work

pub view Start() {
  <main>
    <div class="pitch">
      <h1>"Is " <span class="written">"03/04/26"</span> " in March or April?"</h1>
      <p>
        "Its neighbors often know. Paste a sheet that several offices filled in, and see each one's format worked out from impossible months, written weekdays and what has to come first."
      </p>
      <ThreeReadings/>
    </div>
    <PasteForm/>
    <ul>
      <li>
        <h2>"It asks, and never guesses"</h2>
        "A date that could still go two ways waits for your choice."
      </li>
      <li>
        <h2>"31 April stays wrong"</h2>"An impossible date is rejected, and doesn't roll into May."
      </li>
      <li>
        <h2>"Twice is the same as once"</h2>"Run the result through again, and nothing changes."
      </li>
    </ul>
  </main>
}

view ThreeReadings() {
  <svg
    viewBox="0 0 540 120"
    role="img"
    aria-label="03/04/26 could be 3 April 2026, 4 March 2026 or 26 April 2003."
  >
    <text class="source" x="0" y="66">"03/04/26"</text>
    <g data-format="day_first">
      <path d="M100 60c25 0 25-30 50-30s25 60 55 60 25-50 55-50 25 35 50 35 35-57 85-57"/>
      <text x="406" y="24">"3 April 2026"</text>
    </g>
    <g data-format="month_first">
      <path d="M100 60c25 0 25 28 48 28s25-62 55-62 30 58 58 58 22-42 50-42 34 18 84 18"/>
      <text x="406" y="66">"4 March 2026"</text>
    </g>
    <g data-format="year_first">
      <path d="M100 60c40 0 50-14 75-14s30 30 55 30 30-48 58-48 42 74 107 74"/>
      <text x="406" y="108">"26 April 2003"</text>
    </g>
  </svg>
}

view PasteForm() {
  var pasted = ""
  var problem = work.opened.refusal

  fn open(text: Str) {
    work.open(text) catch refusal { @problem = refusal.message() }
  }

  action open_file(files: List<File>) {
    restart if running

    file = files.first() else return
    match await Files.read_text(file) {
      some(text) => open(text)
      none => @problem =
        "That file isn't UTF-8 text. Save it as “CSV UTF-8”, or copy its cells and paste them here."
    }
  }

  <uploads.DropZone class="panel" on.files={open_file(value)}>
    <form on.submit={open(@pasted)}>
      <label>
        "Paste your sheet"
        // Excel copies a picture along with its cells, which the drop zone would take for a file.
        <textarea
          on.paste={event.stop_propagation()}
          value={edit @pasted}
          on.input={@problem = none}
          spellcheck="false"
          wrap="off"
          placeholder="Office\tOrdered\tShipped\nLondon\t25/02/2026\t02/03/2026\nChicago\tWed 3/4/26\t3/9/26\nOsaka\t46058\t46062"
        ></textarea>
      </label>
      if @problem is some(message) { <p class="alert danger" role="alert">{message}</p> }
      <div class="row">
        <button class="primary">"Untangle"<Icon name={icons.arrow_right}/></button>
        <uploads.FileButton accept=".csv,.tsv,.txt" multiple={false} on.files={open_file(value)}>
          "Open a CSV file"
        </uploads.FileButton>
        <button type="button" class="end" on.click={work.open_sample()}>
          <Icon name={icons.sparkles}/>"Try the sample"
        </button>
      </div>
      <small class="muted">"Your sheet stays in this tab. Nothing is sent anywhere."</small>
    </form>
  </uploads.DropZone>
}
