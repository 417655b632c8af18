// The evidence in neighboring rows: a format that can't be right for one of an office's dates is
// ruled out for all of them.
//
// A marked date can show that the clues disagree, but rules nothing out. The rows that contradicted
// it may have been converted since, so a sheet that's pasted back has only its side of the story.
import ./cell
import ./entry { Entry, Stage, Struck, latest }
import ./formats { Family, Format }

// `witness` is the first date that ruled the format out, and `row_count` is how many rows do.
pub data Exclusion { format: Format, stage: Stage, witness: Entry, row_count: Int }

// What is known of how one office writes one family of dates.
pub type Habit {
  pub readonly office: Text,
  pub readonly family: Family,
  // False if its dates aren't taken to share a format, so that each one is judged alone.
  pub readonly is_shared: Bool,
  pub readonly answer: Format?,
  pub readonly exclusions: List<Exclusion>,
}
  claim @is_shared or @exclusions.is_empty()
  // A format is ruled out only by a date of the same office and family, which can't be in it.
  claim every it in @exclusions {
    it.format.family == @family
      and it.witness.office == @office
      and it.witness.family == @family
      and speaks_against(it.witness, it.format)
  }
  // A marked date is named only as one side of a dispute, where nothing is ruled out.
  claim @is_disputed() or every it in @exclusions { not cell.is_marked(it.witness.text) }

// The date has no reading left in this format, but has a real one that the user hasn't corrected.
pub spec fn speaks_against(entry: Entry, format: Format) -> Bool {
  (every reading in entry.survivors { reading.format != format })
    and any reading in entry.survivors {
      reading.date() is not none
        and (entry.answer.date is none or entry.answer.date == reading.date())
    }
}

pub spec fn Habit.excludes(self, format: Format?) -> Bool {
  any it in @exclusions { it.format == format }
}

// `entries` are all of an office's dates in this family.
pub fn Habit.new(family: Family, entries: [Entry], is_shared: Bool) -> Habit {
  require entries.size > 0
  proved require every it in entries { it.office == entries[0].office and it.family == family }
  claim result.office == entries[0].office
    and result.family == family
    and result.is_shared == is_shared
  claim every it in result.exclusions {
    any entry in entries { identical(entry, it.witness) }
  }

  // No unmarked date is overlooked, or it could be outvoted.
  claim every format: Format {
    if is_shared
        and format.family == family
        and (any it in entries { speaks_against(it, format) and not cell.is_marked(it.text) }) {
      result.excludes(format)
    }
  }

  // The clues disagree unless some format fits the answer and every date, marked or not.
  claim if is_shared and not result.is_disputed() {
    any format: Format {
      format.family == family
        and (result.answer is none or result.answer == format)
        and every it in entries { not speaks_against(it, format) }
    }
  }

  (office, answer) = (entries[0].office, entries[0].answer.format)
  formats = if is_shared { family.formats() } else { [] }
  opposed = formats.filter_map(format => exclusion(format, entries, counts_marked: true))
  exclusions = if disagree(family, answer, opposed) {
    opposed
  } else {
    formats.filter_map(format => exclusion(format, entries))
  }

  Habit { office, family, is_shared, answer, exclusions }
}

fn exclusion(format: Format, entries: [Entry], counts_marked: Bool = false) -> Exclusion? {
  claim if result is none {
    every it in entries {
      if speaks_against(it, format) { cell.is_marked(it.text) and not counts_marked }
    }
  }

  claim if result is some(it) {
    it.format == format
      and speaks_against(it.witness, format)
      and (counts_marked or not cell.is_marked(it.witness.text))
      and any entry in entries { identical(entry, it.witness) }
  }

  var earliest: (Stage, Size)? = none, rows = Set<Size>()
  for index, entry in entries {
    if not counts_marked and cell.is_marked(entry.text) { continue }
    stage = stage_against(format, entry) else continue
    rows.add(entry.place.row)
    if earliest is some((known, _)) and Int(known) <= Int(stage) { continue }
    earliest = (stage, index)
  }

  (stage, index) = try earliest
  Exclusion { format, stage, witness: entries[index], row_count: rows.size }
}

// The stage at which a date lost its last reading in a format, if it did.
fn stage_against(format: Format, entry: Entry) -> Stage? {
  if entry.survivors.any(reading => reading.format == format) or not entry.is_evidence() {
    return none
  }

  latest(entry.struck_in(format).map(it => it.reason.stage()))
}

// The formats that no date has ruled out.
pub fn Habit.standing(self) -> List<Format> { formats_left(@family, @exclusions) }

fn formats_left(family: Family, exclusions: [Exclusion]) -> List<Format> {
  family.formats().filter(format => not exclusions.any(it => it.format == format))
}

// Whether the clues leave no format at all, or go against the user's answer.
pub fn Habit.is_disputed(self) -> Bool {
  spec leaves_none = every format: Format { format.family != @family or @excludes(format) }
  claim result
    == (leaves_none
      or (@answer is some(format) and (format.family != @family or @excludes(format))))

  disagree(@family, @answer, @exclusions)
}

fn disagree(family: Family, answer: Format?, exclusions: [Exclusion]) -> Bool {
  left = formats_left(family, exclusions)
  left.is_empty() or (answer is some(format) and not left.has(format))
}

// The office's one format, if the evidence or the user has named it.
pub fn Habit.conclusion(self) -> Format? {
  if @answer is not none { return @answer }
  [format] = @standing() else return none
  format
}

pub spec fn Habit.rules_out(self, struck: Struck) -> Bool {
  struck.reason is :format_ruled_out(_) and @excludes(struck.reading.format) and not @is_disputed()
}

pub fn Habit.apply(self, edit entry: Entry) {
  // Clues that contradict each other decide nothing, however many are on one side.
  claim if @is_disputed() { entry.survivors == old entry.survivors and entry.is_disputed }
  claim entry.is_same_cell(old entry)
  claim every it in entry.struck { (old entry.struck).has(it) or @rules_out(it) }

  entry.is_disputed = @is_disputed()

  // A date with no readings left keeps its own reasons for that.
  if entry.is_disputed or entry.survivors.is_empty() { return }
  for it in @exclusions { entry.rule_out(it.format, it.stage) }
}
