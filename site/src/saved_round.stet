// A drill, an unfinished exercise and any studied position outlast a reload. Each tab has its own.
import json { Json }
import storage
import ./dealer
import ./rules/position { Position }
import ./rules/record { Effort }
import ./rules/round { Ending, Round }
import ./rules/stage as stages { Stage }
import ./rules/step { SavedStep }
import ./rules/technique { Technique }
import ./slots

// `has_free_hint` is none if an earlier version of the page saved the round.
data SavedRound {
  drilled: Technique? = none,
  position: Text = "",
  effort: Effort = Effort {},
  has_free_hint: Bool? = none,
  is_studied: Bool = false,
  ending: SavedEnding? = none,
}

data SavedEnding { was_found: Bool, answer: SavedStep, shown: SavedStep }

SavedRound is Json
SavedEnding is Json

live slot = storage.slot("round", SavedRound {}, area: :session)

pub fn save(round: Round) {
  earlier = copy @slot.value
  whole = SavedRound.of(round)
  outlasts_reload = round.ending is none or round.is_studied
  @slot.set(if outlasts_reload { whole } else { SavedRound { drilled: round.drilled } })

  // If storage is full, a reload mustn't go back to a step that's been recorded or left behind.
  has_moved_on = whole.position != earlier.position or whole.ending != earlier.ending
  if @slot.has_failed and has_moved_on { erase() }
}

// If there's no saved position that can be used, this deals one.
pub fn resume() -> Round {
  saved = @slot.value
  stage = saved.usable_stage() else Stage.exercise(dealer.deal(saved.drilled))

  // Only the drill goes for a position other than the one that was saved.
  play = if stage.position().text() == saved.position { saved } else { SavedRound {} }
  Round {
    drilled: saved.drilled,
    stage,
    effort: play.effort,
    is_studied: play.is_studied,
    has_free_hint: play.has_free_hint else dealer.gives_free_hint(saved.drilled),
    ending: play.ending_at(stage),
  }
}

pub fn erase() { slots.erase_with_copies(:session, "round") }

fn SavedRound.of(round: Round) -> SavedRound {
  SavedRound {
    drilled: round.drilled,
    position: round.stage.position().text(),
    effort: round.effort,
    has_free_hint: round.has_free_hint,
    is_studied: round.is_studied,
    ending: SavedEnding.of(round),
  }
}

fn SavedEnding.of(round: Round) -> SavedEnding? {
  ending = try round.ending
  :exercise(exercise) = round.stage else return none
  SavedEnding {
    was_found: ending.was_found,
    answer: ending.answer.saved(exercise),
    shown: ending.shown.saved(exercise),
  }
}

fn SavedRound.usable_stage(self) -> Stage? {
  stage = try Stage.of(try Position.parse(@position))

  // Opening a finished position again would record it twice.
  if @ending is not none and @ending_at(stage) is none { return none }
  if stage is :exercise(_) or @is_studied { stage } else { none }
}

fn SavedRound.ending_at(self, stage: Stage) -> Ending? {
  ending = try @ending
  :exercise(exercise) = stage else return none
  Ending {
    was_found: ending.was_found,
    answer: try ending.answer.restored(exercise),
    shown: try ending.shown.restored(exercise),
  }
}
