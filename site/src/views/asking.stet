// The questions about whole offices, and about batches of their dates.
import ../report/questions { Choice, Question }
import ../report/swap_questions { SwapQuestion, rows_out_of_order, swap_questions }
import ../report/wording
import ../rules/batches { Batch, Swap }
import ../rules/formats { Format }
import ../work
import ./parts { Conversion, ShowMore, Testimony, shown_at_first }

const examples_shown = 3

pub view Questions() {
  var shown = shown_at_first
  live all = questions.questions(work.findings, work.settings.hints)
  live waiting = questions.waiting_for_years(work.findings)

  if work.settings.offices == :unknown and work.findings.verdicts.any(it => it.outcome == :open) {
    <div class="alert warning offices">
      <span>"Each date is judged alone until you say which column names the office."</span>
      <button on.click={Window.focus("office-column")}>"Choose the column"</button>
    </div>
  }
  if @waiting > 0 {
    <div class="alert warning years">
      <span>
        "The evidence can't place a two-digit year or a day count until you say which years the sheet covers. That holds up {@waiting.with_noun("date", "dates")}."
      </span>
      <button on.click={Window.focus("first-year")}>"Give the years"</button>
    </div>
  }
  <SwapQuestions/>
  <div class="questions">
    for question in @all.first_items(@shown) key (question.habit.office, question.habit.family) {
      <QuestionCard question={question}/>
    }
  </div>
  <ShowMore shown={edit @shown} total={@all.size}/>
}

view QuestionCard(question: Question) {
  live habit = question.habit
  live subject = "{wording.office(@habit.office)}, {@habit.family.label}"

  fn answer(format: Format?) {
    (office, family) = (@habit.office, @habit.family)
    work.change(it => it.answer_format(office, family, format))
  }

  <article class="panel">
    <header>
      <hgroup>
        <h3>"{wording.office(@habit.office)}: which way do these read?"</h3>
        <p>"The evidence leaves {question.date_count.with_noun("date", "dates")} to you."</p>
      </hgroup>
      <button
        class="ghost small"
        aria-label="Take back: {@subject}"
        disabled={@habit.answer is none}
        on.click={answer(none)}
      >
        "Take back"
      </button>
    </header>
    <div class="choices">
      for choice in question.choices {
        <button
          class="plain choice"
          data-format={choice.format}
          aria-pressed={choice.format == @habit.answer}
          on.click={answer(choice.format)}
        >
          <Preview choice={choice}/>
        </button>
      }
    </div>
    if @habit.is_disputed() {
      <div class="dispute">
        <p>
          if @habit.standing().is_empty() {
            "No one format fits all of its dates."
          } else {
            "Your answer goes against the evidence."
          }
        </p>
        for exclusion in @habit.exclusions key exclusion.format {
          <p><Testimony exclusion={exclusion}/></p>
        }
      </div>
    }
  </article>
}

view Preview(choice: Choice) {
  <b>{wording.capitalized(choice.format.label)}</b>
  for index, (text, date) in choice.conversions.first_items(examples_shown) key index {
    <span class="example"><Conversion text={text} date={date}/></span>
  }
  <small class="total">"Converts {choice.conversions.size.with_noun("date", "dates")}."</small>
  if choice.gap is some(gap) {
    <small class="gap">
      "{work.heading(gap.hint.earlier)} to {work.heading(gap.hint.later)} would typically take "
      <strong>{gap.days.with_noun("day", "days")}</strong>"."
    </small>
  }
}

view SwapQuestions() {
  var shown = shown_at_first
  live all = swap_questions(work.findings)

  for question in @all.first_items(@shown) key question.batch { <SwapCard question={question}/> }
  <ShowMore shown={edit @shown} total={@all.size}/>
}

view SwapCard(question: SwapQuestion) {
  live subject = wording.batch(question.batch, work.heading(question.batch.column))
  live given = work.settings.swap_for(question.batch)

  fn answer(swap: Swap?) { work.change(it => it.answer_swap(question.batch, swap)) }

  <article class="panel swap">
    <header>
      <hgroup>
        <h3>"{@subject}: were days and months swapped?"</h3>
        <p>{question.why}</p>
      </hgroup>
      <button
        class="ghost small"
        aria-label="Take back: {@subject}"
        disabled={@given is none}
        on.click={answer(none)}
      >
        "Take back"
      </button>
    </header>
    <div class="choices">
      for swap in Swap.all {
        <button
          class="plain choice"
          data-swap={swap}
          aria-pressed={swap == @given}
          on.click={answer(swap)}
        >
          <b>{swap.label}</b>
          if swap == :some_of_each {
            <small>
              "A date is converted if your hints leave just one way round. The rest stay open."
            </small>
          } else {
            for index, it in question.examples key index {
              date = if swap == :swapped { it.swapped } else { it.as_written }
              <span class="example"><Conversion text={it.text} date={date}/></span>
            }
            if not work.settings.hints.is_empty() {
              <BrokenHints batch={question.batch} swap={swap}/>
            }
          }
        </button>
      }
    </div>
  </article>
}

view BrokenHints(batch: Batch, swap: Swap) {
  live count = rows_out_of_order(work.findings, batch, swap, work.opened.table, work.settings)

  <small class="total">
    <strong>
      if @count == 0 { "No row" } else { {@count.with_noun("row", "rows")} }
    </strong>
    " would break your hints."
  </small>
}
