// Where the user says which columns are which, and what else they know.
import icons { Icon }
import time
import ../report/questions
import ../rules/clues { Year, Years }
import ../rules/hints { Hint }
import ../rules/settings { Offices }
import ../work

pub view Describe() {
  <div class="panel parts">
    <OfficeColumn/>
    <DateColumns/>
    <YearRange key={work.settings.years?.label() else ""}/>
    <Hints/>
  </div>
}

fn offices_for(option: Str) -> Offices {
  if option.to_int() is some(column) { return :named_in(column) }
  if option == "one" { :just_one } else { :unknown }
}

view OfficeColumn() {
  live selected = match work.settings.offices {
    :unknown => ""
    :just_one => "one"
    :named_in(column) => "{column}"
  }

  <div class="part">
    <h3>"Which column names the office?"</h3>
    <select
      id="office-column"
      aria-label="Office column"
      value={@selected}
      on.change={work.change(it => it.set_offices(offices_for(value)))}
    >
      <option value="">"Choose a column…"</option>
      for column in work.columns {
        if not work.settings.date_columns.has(column) {
          <option value="{column}">{work.heading(column)}</option>
        }
      }
      <option value="one">"None: it's all one office"</option>
    </select>
    <label>
      <input
        type="checkbox"
        checked={work.settings.has_headings}
        on.change={work.change(it => it.has_headings = checked)}
      />
      "The first row has headings"
    </label>
  </div>
}

view DateColumns() {
  <div class="part" role="group" aria-label="Date columns">
    <h3>"Which columns hold dates?"</h3>
    <div class="chips">
      for column in work.columns {
        if work.settings.offices == :named_in(column) { continue }
        <label class="chip">
          <input
            type="checkbox"
            checked={work.settings.date_columns.has(column)}
            on.change={work.change(it => it.set_date_column(column, checked))}
          />
          {work.heading(column)}
        </label>
      }
    </div>
  </div>
}

// The range is used only when it's sent, so that a half-typed one never settles anything.
view YearRange() {
  var first: Year? = work.settings.years?.first
  var last: Year? = work.settings.years?.last
  var is_refused = false
  live is_changed = (@first, @last) != (work.settings.years?.first, work.settings.years?.last)

  fn submit() {
    match (@first, @last) {
      (none, none) => work.change(it => it.years = none)
      (some(from), some(to)) if from <= to =>
        work.change(it => it.years = Years { first: from, last: to })
      else => @is_refused = true
    }
  }

  <form class="part" on.submit={submit()} on.input={@is_refused = false}>
    <h3>"Which years does it cover?"</h3>
    <div class="line">
      <input id="first-year" aria-label="First year" inputmode="numeric" value={edit @first}/>
      "to"
      <input aria-label="Last year" inputmode="numeric" value={edit @last}/>
      <button aria-label="Set the years" class.primary={@is_changed} disabled={not @is_changed}>
        "Set"
      </button>
    </div>
    if @is_refused {
      <small class="danger" role="alert">
        "Give both years with the earlier first, or neither."
      </small>
    } else if work.settings.years is none {
      <YearOffers/>
    } else {
      <small class="muted">"This places two-digit years and day counts."</small>
    }
  </form>
}

view YearOffers() {
  var this_year = Year.of(time.date(Clock.now()).year)
  live written = questions.years_written(work.findings)

  <div class="chips">
    if @written is some(years) {
      <YearOffer years={years} tip="The years that the sheet writes in full"/>
    }
    if @this_year is some(last) and last > 2000 and @written != (Years { first: 2000, last }) {
      <YearOffer years={Years { first: 2000, last }} tip="This century so far"/>
    }
  </div>
}

view YearOffer(years: Years, tip: Literal) {
  <button type="button" class="small" data-tip={tip} on.click={work.change(it => it.years = years)}>
    "Use {years.label()}"
  </button>
}

fn wording(hint: Hint) -> Text {
  "{work.heading(hint.earlier)} before {work.heading(hint.later)}"
}

view Hints() {
  live columns = work.settings.date_columns
  live offered = @columns
    .flat_map(earlier => @columns.map(later => Hint { earlier, later }))
    .filter(hint => work.settings.can_add(hint))

  fn add(choice: Str) {
    hint = @offered.get(choice.to_int() else return) else return
    work.change(it => it.hints.push(hint))
  }

  <div class="part" tabindex="-1">
    <h3>"What has to come first?"</h3>
    for hint in work.settings.hints key (hint.earlier, hint.later) {
      <div class="hint">
        <span>{wording(hint)}</span>
        <button
          class="ghost icon small"
          aria-label="Remove {wording(hint)}"
          on.click={work.change(it => it.hints.retain(other => other != hint))}
        >
          <Icon name={icons.x}/>
        </button>
      </div>
    }
    if not @offered.is_empty() {
      <select aria-label="Add a hint" value="" on.change={add(value)}>
        <option value="">"Add a hint…"</option>
        for index, hint in @offered key index { <option value="{index}">{wording(hint)}</option> }
      </select>
    }
    <small class="muted">
      if @columns.size < 2 {
        "A hint needs two columns of dates."
      } else {
        "A hint still holds if its two dates are the same."
      }
    </small>
  </div>
}
