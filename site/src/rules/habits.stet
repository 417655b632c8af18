// The evidence in neighboring rows: a format that can't be right for one of an office's dates is
// ruled out for all of them.
import ./entry { Entry, Stage, latest }
import ./formats { Family, Format }

// `witness` is the first date that ruled the format out, and `row_count` is how many rows do.
pub data Exclusion { format: Format, stage: Stage, witness: Entry, row_count: Int }

// What is known of how one office writes one family of dates.
pub data Habit {
  office: Text,
  family: Family,
  // False if its dates aren't taken to share a format, so that each one is judged alone.
  is_shared: Bool,
  answer: Format?,
  exclusions: List<Exclusion>,
}

// `entries` are all of an office's dates in this family.
pub fn Habit.new(family: Family, entries: [Entry], is_shared: Bool) -> Habit {
  require entries.size > 0

  exclusions = if is_shared {
    family.formats().filter_map(format => exclusion(format, entries))
  } else {
    []
  }

  Habit {
    office: entries[0].office,
    family,
    is_shared,
    answer: entries[0].answer.format,
    exclusions,
  }
}

fn exclusion(format: Format, entries: [Entry]) -> Exclusion? {
  var earliest: (Stage, Size)? = none, rows = Set<Size>()
  for index, entry in entries {
    stage = stage_against(format, entry) else continue
    rows.add(entry.place.row)
    if earliest is some((known, _)) and Int(known) <= Int(stage) { continue }
    earliest = (stage, index)
  }

  (stage, index) = try earliest
  Exclusion { format, stage, witness: entries[index], row_count: rows.size }
}

// The stage at which a date lost its last reading in a format, if it did.
fn stage_against(format: Format, entry: Entry) -> Stage? {
  if entry.survivors.any(reading => reading.format == format) or not entry.is_evidence() {
    return none
  }

  latest(entry.struck_in(format).map(it => it.reason.stage()))
}

// The formats that no date has ruled out by the end of a stage.
pub fn Habit.standing(self, after: Stage = :answers) -> List<Format> {
  @family.formats().filter(
    format => not @exclusions.any(it => it.format == format and Int(it.stage) <= Int(after))
  )
}

// Whether the clues leave no format at all, or go against the user's answer.
pub fn Habit.is_disputed(self) -> Bool {
  @standing().is_empty() or (@answer is some(format) and not @standing().has(format))
}

// The office's one format, if the evidence or the user has named it.
pub fn Habit.conclusion(self) -> Format? {
  if @answer is not none { return @answer }
  [format] = @standing() else return none
  format
}

pub fn Habit.apply(self, edit entry: Entry) {
  // Clues that contradict each other decide nothing, however many are on one side.
  claim if @is_disputed() { entry.survivors == old entry.survivors and entry.is_disputed }

  entry.is_disputed = @is_disputed()

  // A date with no readings left keeps its own reasons for that.
  if entry.is_disputed or entry.survivors.is_empty() { return }
  for it in @exclusions { entry.rule_out(it.format, it.stage) }
}
