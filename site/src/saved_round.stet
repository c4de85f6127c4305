// A tab's round is its stage, and how the play there stands. A drill, an unfinished exercise and
// any studied position outlast a reload. Each tab has its own.
import json { Json }
import storage
import ./dealer
import ./rules/play { Ending, Play }
import ./rules/position { Position }
import ./rules/record { Effort }
import ./rules/stage as stages { Stage }
import ./rules/step { SavedStep }
import ./rules/technique { Technique }
import ./slots

// `has_free_hint` is none if an earlier version of the page saved the round.
data SavedRound {
  drilled: Technique? = none,
  position: Text = "",
  effort: Effort = Effort {},
  has_free_hint: Bool? = none,
  is_studied: Bool = false,
  ending: SavedEnding? = none,
}

data SavedEnding { was_found: Bool, answer: SavedStep, shown: SavedStep }

SavedRound is Json
SavedEnding is Json

live slot = storage.slot("round", SavedRound {}, area: :session)

pub fn save(stage: Stage, play: Play) {
  earlier = copy @slot.value
  round = SavedRound.of(stage, play)
  outlasts_reload = play.ending is none or play.is_studied
  @slot.set(if outlasts_reload { round } else { SavedRound { drilled: play.drilled } })

  // If storage is full, a reload mustn't go back to a step that's been recorded or left behind.
  has_moved_on = round.position != earlier.position or round.ending != earlier.ending
  if @slot.has_failed and has_moved_on { erase() }
}

// If there's no saved position that can be used, this deals one.
pub fn resume_stage() -> Stage {
  @slot.value.usable_stage() else Stage.exercise(dealer.deal(@slot.value.drilled))
}

pub fn resume_play(stage: Stage) -> Play {
  drilled = @slot.value.drilled

  // If the saved position was replaced, only the drill carries over to the new one.
  is_same = stage.position().text() == @slot.value.position
  round = if is_same { @slot.value } else { SavedRound {} }
  Play {
    drilled,
    effort: round.effort,
    is_studied: round.is_studied,
    has_free_hint: round.has_free_hint else dealer.gives_free_hint(drilled),
    ending: round.ending_at(stage),
  }
}

pub fn erase() { slots.erase_with_copies(:session, "round") }

fn SavedRound.of(stage: Stage, play: Play) -> SavedRound {
  SavedRound {
    drilled: play.drilled,
    position: stage.position().text(),
    effort: play.effort,
    has_free_hint: play.has_free_hint,
    is_studied: play.is_studied,
    ending: SavedEnding.of(stage, play),
  }
}

fn SavedEnding.of(stage: Stage, play: Play) -> SavedEnding? {
  ending = try play.ending
  :exercise(exercise) = stage else return none
  SavedEnding {
    was_found: ending.was_found,
    answer: ending.answer.saved(exercise),
    shown: ending.shown.saved(exercise),
  }
}

fn SavedRound.usable_stage(self) -> Stage? {
  stage = try Stage.of(try Position.parse(@position))

  // Opening a finished position again would record it twice.
  if @ending is not none and @ending_at(stage) is none { return none }
  if stage is :exercise(_) or @is_studied { stage } else { none }
}

fn SavedRound.ending_at(self, stage: Stage) -> Ending? {
  ending = try @ending
  :exercise(exercise) = stage else return none
  Ending {
    was_found: ending.was_found,
    answer: try ending.answer.restored(exercise),
    shown: try ending.shown.restored(exercise),
  }
}
