// How a player has done at one technique, and how much practice that calls for.
import json { Json }
import ./technique { Technique }

// `overlooked` is for the technique that was intended, when the player used a harder one.
pub table Outcome | trouble: Int | label: Str {
  quick           | 0            | "Found quickly"
  slow            | 3            | "Found slowly"
  overlooked      | 3            | "Overlooked"
  helped          | 4            | "Found after a hint or a slip"
  missed          | 6            | "Missed"
}

pub Outcome is Json

// What a player has spent on an exercise so far.
pub data Effort { seconds: u32 = 0, slips: u32 = 0, hints: u32 = 0 }

pub Effort is Json

pub fn Effort.has_struggled(self) -> Bool { @slips > 0 or @hints > 0 }

pub fn Effort.outcome_of_finding(self, technique: Technique) -> Outcome {
  claim (result == :helped) == (@slips > 0 or @hints > 0)
  claim result == :helped or result == if @seconds > technique.par_seconds { :slow } else { :quick }

  if @has_struggled() { return :helped }
  if @seconds > technique.par_seconds { :slow } else { :quick }
}

pub const remembered = 5

// Each of the five outcomes that a player hasn't had yet counts as a little trouble.
const untried_trouble = 1

// `recent` is oldest first.
pub data Record { recent: List<Outcome> = [], finds: u32 = 0, best_seconds: u32? = none }
  where recent.size <= remembered

pub Record is Json

// A quick find may leave no outcome, so the outcomes alone don't tell.
pub fn Record.is_tried(self) -> Bool { @finds > 0 or not @recent.is_empty() }

// The next technique is drawn by lottery, and this is how many tickets the technique holds.
pub fn Record.tickets(self) -> Int {
  claim 1 <= result <= 31

  1 + @recent.sum(outcome => outcome.trouble) + (remembered - @recent.size) * untried_trouble
}

pub fn Record.after(self, outcome: Outcome) -> Record {
  claim result.recent.last() == outcome
  claim result.finds == @finds and result.best_seconds == @best_seconds

  // Only the oldest outcome is ever forgotten, and only to make room.
  spec all = @recent + [outcome]
  claim result.recent == all[max(all.size - 5, 0)..]

  // A miss never leads to less practice, and a quick find never leads to more.
  claim if outcome == :missed { result.tickets() >= @tickets() }
  claim if outcome == :quick { result.tickets() <= @tickets() }

  kept = if @recent.size == remembered { @recent[1..] } else { @recent[..] }
  Record { ..self, recent: kept + [outcome] }
}

pub fn Record.after_finding(self, technique: Technique, effort: Effort) -> Record {
  claim result.recent == @after(effort.outcome_of_finding(technique)).recent
  claim result.finds == min(@finds + 1, u32.max_value())

  @after(effort.outcome_of_finding(technique)).with_find(effort)
}

// The player may have studied the position before its clock started, so speed shows nothing. A
// quick find leaves no outcome, and no find sets a best time.
pub fn Record.after_studied_finding(self, technique: Technique, effort: Effort) -> Record {
  outcome = effort.outcome_of_finding(technique)
  if outcome == :quick { @with_untimed_find() } else { @after(outcome).with_untimed_find() }
}

// Counts a find, and leaves the outcomes alone. The time only counts toward the best if there was
// no help.
pub fn Record.with_find(self, effort: Effort) -> Record {
  claim result.recent == @recent
  claim result.finds == min(@finds + 1, u32.max_value())

  var record = @with_untimed_find()
  if not effort.has_struggled() {
    record.best_seconds = min(effort.seconds, @best_seconds else effort.seconds)
  }

  record
}

fn Record.with_untimed_find(self) -> Record { Record { ..self, finds: @finds.saturating_add(1) } }

// Whatever came before, a miss earns more practice than any find, even one that had help.
pub proof fn a_miss_outweighs_any_find(record: Record, technique: Technique, effort: Effort) {
  claim record.after_finding(technique, effort).tickets() < record.after(:missed).tickets()
}

// Whatever came before, a slow find earns more practice than a quick one.
pub proof fn trouble_earns_practice(
  record: Record,
  technique: Technique,
  fast: Effort,
  slow: Effort,
) {
  require not fast.has_struggled() and fast.seconds <= technique.par_seconds < slow.seconds
  claim record.after_finding(technique, fast).tickets()
    < record.after_finding(technique, slow).tickets()
}

// Overlooking a technique, or needing help with it, earns more practice than a quick find.
pub proof fn overlooking_and_help_earn_practice(
  record: Record,
  technique: Technique,
  fast: Effort,
  helped: Effort,
) {
  require not fast.has_struggled() and fast.seconds <= technique.par_seconds
  require helped.slips > 0 or helped.hints > 0

  spec after_fast = record.after_finding(technique, fast).tickets()
  claim record.after(:overlooked).tickets() > after_fast
  claim record.after_finding(technique, helped).tickets() > after_fast
}
