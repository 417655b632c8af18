// A row of threads for each office, and each family of dates that it writes.
import icons { Icon }
import ../report/threads { Thread, threads_of }
import ../report/wording
import ../rules/entry { Stage }
import ../rules/habits { Habit }
import ../work
import ./parts { ShowMore, shown_at_first }

pub view Loom(selected: Stage) {
  var shown = shown_at_first
  live habits = work.findings.habits

  <div class="loom" style.--selected="{Int(selected)}">
    for index, habit in @habits.first_items(@shown) key (habit.office, habit.family) {
      is_first = index == 0 or @habits[index - 1].office != habit.office
      <div class="habit" class.first={is_first}>
        <div class="office">
          if is_first { <b>{wording.office(habit.office)}</b> }
          <small class="muted">{wording.capitalized(habit.family.label)}</small>
        </div>
        <Threads habit={habit}/>
        <div class="outcome">
          <Conclusion habit={habit}/>
          if is_first and not habit.office.is_empty() { <MixedSwitch habit={habit}/> }
        </div>
      </div>
    }
    <ShowMore shown={edit @shown} total={@habits.size}/>
  </div>
}

view Threads(habit: Habit) {
  live threads = threads_of(habit)

  <div class="threads">
    <svg viewBox="0 0 100 100" preserveAspectRatio="none" aria-hidden="true">
      for thread in @threads {
        <polyline data-format={thread.format} points={points_text(thread)}/>
      }
    </svg>
    for thread in @threads {
      label = thread.label else continue
      <span
        class="label"
        class.cut={label.is_cut}
        data-format={thread.format}
        data-stage={label.stage}
        style.left="{label.x}%"
        style.top="{label.y}%"
      >
        <Icon name={if label.is_cut { icons.scissors } else { icons.triangle_alert }}/>
        <s>{thread.format.label.trim_prefix("counted ")}</s>
      </span>
    }
  </div>
}

fn points_text(thread: Thread) -> Text {
  thread.points.map(((x, y)) => "{x.to_fixed(2)},{y.to_fixed(1)}").join(" ")
}

view Conclusion(habit: Habit) {
  if habit.is_disputed() {
    <b data-outcome="rejected">"Clues disagree"</b>
  } else if habit.conclusion() is some(format) {
    <b data-format={format}>{wording.capitalized(format.label.trim_prefix("counted "))}</b>
  } else if habit.is_shared {
    <b data-outcome="open">"Still tangled"</b>
  } else {
    <b>"Each date alone"</b>
  }
}

const mixed_tip = "Its people don't all write dates alike, so judge each date alone."

view MixedSwitch(habit: Habit) {
  // The label has the tip for the pointer, and the box has it for the keyboard.
  <label data-tip={mixed_tip}>
    <input
      type="checkbox"
      data-tip={mixed_tip}
      aria-label="{habit.office} mixes formats"
      checked={not habit.is_shared}
      on.change={work.change(it => it.set_mixed(habit.office, checked))}
    />
    "Mixes formats"
  </label>
}
