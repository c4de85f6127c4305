// A player's records at all the techniques, and the lottery that chooses the next one.
import json { Json }
import ./record { Effort, Record }
import ./technique { Technique }

// A newcomer starts with the easiest techniques, and the others join one at a time.
const starting_techniques = 4
const finds_per_technique = 3

pub data Progress { records: Map<Technique, Record> = Map() }

pub Progress is Json

pub fn Progress.record(self, technique: Technique) -> Record {
  @records.get(technique) else Record {}
}

pub fn Progress.total_finds(self) -> Int {
  Technique.all.sum(technique => Int(@record(technique).finds))
}

// How many more finds it takes for a technique to join the lottery. One that's been tried is in.
pub fn Progress.finds_to_join(self, technique: Technique) -> Int {
  if @record(technique).is_tried() { return 0 }
  max((Int(technique) + 1 - starting_techniques) * finds_per_technique - @total_finds(), 0)
}

pub fn Progress.tickets(self, technique: Technique) -> Int {
  claim 0 <= result <= 31

  // The first four are always in, and each of the rest joins three finds after the one before.
  spec is_met = @record(technique).finds > 0 or not @record(technique).recent.is_empty()
  spec has_joined = is_met or @total_finds() >= 3 * (Int(technique) - 3)
  claim result == if has_joined { @record(technique).tickets() } else { 0 }

  // No technique that a player has met is ever dropped, and there's always something to draw.
  claim if technique == :pointing or is_met { result >= 1 }

  if @finds_to_join(technique) > 0 { 0 } else { @record(technique).tickets() }
}

pub fn Progress.total_tickets(self) -> Int {
  claim result >= 1

  Technique.all.sum(technique => @tickets(technique))
}

// The tickets are numbered from 0, and each technique holds a run of them.
pub fn Progress.holder_of(self, ticket: Int) -> Technique {
  require 0 <= ticket < @total_tickets()
  spec earlier = Technique.all[..Int(result)].sum(technique => @tickets(technique))
  claim earlier <= ticket < earlier + @tickets(result)

  var rest = ticket
  for at, technique in Technique.all {
    invariant rest >= 0 and rest == ticket - Technique.all[..at].sum(other => @tickets(other))

    if rest < @tickets(technique) { return technique }
    rest -= @tickets(technique)
  }

  panic("every ticket has a holder")
}

// A technique's chance of being drawn, to the nearest percent.
pub fn Progress.percent(self, technique: Technique) -> Int {
  spec error = result * @total_tickets() - 100 * @tickets(technique)
  claim -@total_tickets() < 2 * error <= @total_tickets()

  (@tickets(technique) * 200 + @total_tickets()) / (@total_tickets() * 2)
}

pub fn Progress.add_miss(edit self, intended: Technique) {
  claim @record(intended) == (old @record(intended)).after(:missed)
  claim every other: Technique { other == intended or @record(other) == old @record(other) }

  // So a miss never makes its technique less likely to be drawn.
  claim @tickets(intended) >= old @tickets(intended)
  claim every other: Technique { other == intended or @tickets(other) == old @tickets(other) }

  @records[intended] = @record(intended).after(:missed)
}

// The technique that was used gets the credit, whichever was intended. A drill names its technique,
// so a quick find of that one doesn't show that the player would have spotted it, and leaves no
// outcome.
pub fn Progress.add_find(
  edit self,
  intended: Technique,
  used: Technique,
  effort: Effort,
  drilled: Technique?,
) {
  spec is_quick_in_drill =
    drilled == used and not effort.has_struggled() and effort.seconds <= used.par_seconds
  claim if is_quick_in_drill {
    @record(used) == (old @record(used)).with_find(effort)
      and (used == intended or @record(intended) == old @record(intended))
  } else {
    @record(used) == (old @record(used)).after_finding(used, effort)
      and (used == intended or @record(intended) == (old @record(intended)).after(:overlooked))
  }

  claim every other: Technique {
    other == used or other == intended or @record(other) == old @record(other)
  }

  // A quick find of the technique that's being drilled never takes a ticket from any technique.
  claim if is_quick_in_drill {
    every technique: Technique { @tickets(technique) >= old @tickets(technique) }
  }

  // Getting one right brings its technique into the mix, and never puts another out of reach.
  claim @tickets(used) > 0
  claim every technique: Technique {
    if old @tickets(technique) > 0 { @tickets(technique) > 0 }
  }

  if drilled == used and effort.outcome_of_finding(used) == :quick {
    @records[used] = @record(used).with_find(effort)
    return
  }

  @records[used] = @record(used).after_finding(used, effort)
  if used != intended { @records[intended] = @record(intended).after(:overlooked) }
}

// Nobody chose a studied position for its technique, so it may call for one that the player hasn't
// come to yet.
pub fn Progress.add_studied_miss(edit self, intended: Technique) {
  claim if old @tickets(intended) == 0 {
    identical(self, old self)
  } else {
    @record(intended) == (old @record(intended)).after(:missed)
  }

  claim every other: Technique { other == intended or @record(other) == old @record(other) }

  // So a hard puzzle never brings a technique into the mix by being too hard.
  claim every technique: Technique { (@tickets(technique) == 0) == (old @tickets(technique) == 0) }

  if @finds_to_join(intended) == 0 { @add_miss(intended) }
}

pub fn Progress.add_studied_find(edit self, used: Technique, effort: Effort) {
  spec is_quick = not effort.has_struggled() and effort.seconds <= used.par_seconds
  spec earlier = old @record(used)
  claim @record(used).finds == min(earlier.finds + 1, u32.max_value())
  claim @record(used).best_seconds == earlier.best_seconds
  claim @record(used).recent
    == if is_quick { earlier.recent } else { earlier.after_finding(used, effort).recent }

  // Nothing is overlooked.
  claim every other: Technique { other == used or @record(other) == old @record(other) }

  // Replaying a puzzle by heart never takes a ticket from any technique.
  claim if is_quick {
    every technique: Technique { @tickets(technique) >= old @tickets(technique) }
  }

  claim @tickets(used) > 0

  @records[used] = @record(used).after_studied_finding(used, effort)
}

// Only the lemma below uses this, since a claim can't call a method that edits.
fn Progress.after_find(self, technique: Technique, effort: Effort) -> Progress {
  var progress = copy self
  progress.add_find(technique, technique, effort, none)
  progress
}

// Whatever came before, a technique is likelier to be drawn after a slow find in the mix than after
// a quick one: it holds more tickets, and each of the others holds the same.
pub proof fn a_slow_find_comes_back_sooner(
  progress: Progress,
  technique: Technique,
  fast: Effort,
  slow: Effort,
) {
  require not fast.has_struggled() and fast.seconds <= technique.par_seconds < slow.seconds

  spec after_fast = progress.after_find(technique, fast)
  spec after_slow = progress.after_find(technique, slow)
  claim after_slow.tickets(technique) > after_fast.tickets(technique)
  claim every other: Technique {
    other == technique or after_slow.tickets(other) == after_fast.tickets(other)
  }

  // Both count as one find, so they bring in the same techniques.
  prove every other: Technique {
    after_slow.record(other).finds == after_fast.record(other).finds
  }

  prove after_slow.total_finds() == after_fast.total_finds()
}
