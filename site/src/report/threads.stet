// Lays out an office's possible formats as threads, which run through the stages from left to
// right. They stay tangled while there are several, and the last one left pulls straight.
//
// Every position is a percentage of the drawing's width or height.
import ../rules/entry { Stage }
import ../rules/formats { Format }
import ../rules/habits { Habit }

const stage_width = 100.0 / F64(Stage.all.size)
const middle = 50.0
const swing = 17.0
const points_a_percent = 4

// Where the labels go, when one stage cuts several threads.
const label_heights = [17.0, 83.0, 50.0]

// A disputed objection gets a label, but doesn't cut its thread.
pub data Label { stage: Stage, x: F64, y: F64, is_cut: Bool }
pub data Thread { key format: Format, points: List<(F64, F64)>, label: Label? }

pub fn threads_of(habit: Habit) -> List<Thread> {
  labels = labels_of(habit)
  cuts = labels.values().filter(label => label.is_cut).map(label => label.x)
  formats = habit.family.formats()
  straightens_at: F64? = if cuts.size == formats.size - 1 { cuts.max() } else { none }
  List.filled_by(formats.size, strand => {
    label: Label? = labels.get(formats[strand])
    cut: Label? = if label?.is_cut == true { label } else { none }
    Thread { format: formats[strand], points: course(strand, cut, straightens_at), label }
  })
}

fn labels_of(habit: Habit) -> Map<Format, Label> {
  var labels = Map<Format, Label>()
  for format in habit.family.formats() {
    (stage, is_cut) = fate(habit, format) else continue
    y = label_heights[labels.count((_, other) => other.stage == stage)]
    labels[format] = Label { stage, x: (F64(Int(stage)) + 0.2) * stage_width, y, is_cut }
  }

  labels
}

fn fate(habit: Habit, format: Format) -> (Stage, Bool)? {
  if habit.exclusions.first_where(it => it.format == format) is some(exclusion) {
    return (exclusion.stage, not habit.is_disputed())
  }

  if (try habit.answer) == format { none } else { (Stage.answers, true) }
}

fn course(strand: Int, cut: Label?, straightens_at: F64?) -> List<(F64, F64)> {
  end = cut?.x else 100.0
  steps = end.to_int_clamped(1, 100) * points_a_percent
  List.filled_by(steps + 1, step => {
    x = end * F64(step) / F64(steps)
    slack = if straightens_at is some(start) { 1.0 - ease((x - start + 2.0) / 9.0) } else { 1.0 }
    y = middle + swing * slack * wave(strand, x)
    if cut is some(label) { (x, y + (label.y - y) * ease((x - end + 5.0) / 5.0)) } else { (x, y) }
  })
}

// Each strand has its own wavelength, so that they look tangled and not braided.
fn wave(strand: Int, x: F64) -> F64 {
  n = F64(strand)
  0.8 * (x * (0.72 + 0.13 * n) + 2.6 * n).sin() + 0.2 * (x * 0.29 + 1.7 * n).sin()
}

fn ease(progress: F64) -> F64 {
  t = progress.clamp(0.0, 1.0)
  t * t * (3.0 - 2.0 * t)
}
