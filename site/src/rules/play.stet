import ./record { Effort }
import ./step { Step }
import ./technique { Technique }

// How the play of a position stands. The position itself is kept apart, since no claim can be
// proved of a page's var that holds an Exercise.
pub data Play {
  drilled: Technique?,
  effort: Effort,

  // The position was entered or reached by Keep going, so the player may have seen it before.
  is_studied: Bool,

  // This is settled by the deal, since the progress can change while a position is open.
  has_free_hint: Bool,
  ending: Ending?,
}

// There's no drill, time, hint or slip, and no puzzle that the player has seen.
pub spec fn Play.is_fresh_start(self) -> Bool {
  @drilled is none and @effort == Effort {} and @ending is none and not @is_studied
}

// `answer` is the player's step, or the intended one if they gave up. `shown` is the step that's
// drawn, since they can look through the others.
pub data Ending { was_found: Bool, answer: Step, shown: Step }
